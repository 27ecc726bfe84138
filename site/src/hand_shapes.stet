// The drawings of the tools, in the scene's coordinates.
import ./hand { Hand, Tool, tooth_spacing }

pub view HandShape(hand: Hand, is_down: Bool) {
  <g
    class="hand {hand.tool.name}"
    class.down={is_down}
    transform="translate({hand.at.x} {hand.at.y})"
  >
    match hand.tool {
      :finger => <circle r={Tool.finger.pad_radius - 0.8}/>
      :comb => <Comb degrees={hand.axis.y.atan2(hand.axis.x).to_degrees()}/>
      :palm => <path d={palm_outline}/>
      :pen => <path d={pen_outline}/>
      :eraser => <rect x="-4.2" y="-4.2" width="8.4" height="8.4" rx="2.8"/>
    }
  </g>
}

// The tips of the teeth are where the comb touches.
view Comb(degrees: F64) {
  half = Tool.comb.half_span()

  <g transform="rotate({degrees})">
    for tooth in 0..Tool.comb.pads {
      <path d="M{F64(tooth) * tooth_spacing - half - 1.2} 7l.7 -7.4a.5 .5 0 0 1 1 0l.7 7.4z"/>
    }
    <path d="M{-half - 1.8} 6.4H{half + 1.8}q.6 3.6 -3 4.2Q0 12.6 {1.2 - half} 10.6q-3.6 -.6 -3 -4.2z"/>
    <path class="shine" d="M{1.0 - half} 7.6H{half - 1.0}"/>
  </g>
}

// Its tip is where it touches.
const pen_outline = "M0 0l1 -3.6l7.4 -7.4a1.84 1.84 0 0 1 2.6 2.6l-7.4 7.4zM1 -3.6l2.6 2.6"

const palm_outline = """
  M-5.6 1.4L-6.9 -10.2a1.8 1.8 0 0 1 3.6 -.4L-2.3 -3.2L-2 -12.4a1.8 1.8 0 0 1 3.6 0L1.7 -3.2
  L3.1 -11a1.75 1.75 0 0 1 3.5 .5L5.6 -2.2L7.7 -7.2a1.55 1.55 0 0 1 3 1L8.4 2.4
  C8 9 5.6 12.6 .8 12.6C-3.4 12.6 -5.4 10.6 -7.6 7.4L-11.6 1.6a1.9 1.9 0 0 1 3 -2.3L-5.8 2.6z
  """
