// What a hand does to the sequins that it's put on or dragged over.
import ./hand { Hand, Tool }
import ./sequin { Face }
import ./surface { Surface }
import ./vector { Vector }

pub fn press(edit surface: Surface, tool: Tool, at: Vector) -> Hand {
  hand = Hand { tool, at }
  if tool.draws is some(face) { draw(edit surface, hand, at, face) }
  hand
}

// Takes the hand there in short strides, so that a quick stroke misses nothing on its way.
pub fn drag(edit surface: Surface, take hand: Hand, to: Vector) -> Hand {
  if hand.tool.draws is some(face) {
    draw(edit surface, hand, to, face)
    return Hand { ..hand, at: to }
  }

  surface.disturb_wave()
  strides = (to - hand.at).length().ceil().to_int_clamped(1, 300)
  stride = (to - hand.at) / F64(strides)
  beneath = if hand.toward is some(side) { side.opposite() } else { surface.face_near(hand.at) }
  for _ in 0..strides {
    hand.slide(stride, beneath)
    toward = hand.toward else continue
    degrees = hand.tool.grip * stride.length()
    for index, seat in surface.seats {
      if (seat.position.y - hand.at.y).abs() > hand.tool.reach() { continue }
      firmness = hand.touch_at(seat.position.flat())
      if firmness > 0.0 { surface.motion.push(index, toward, degrees * firmness) }
    }
  }

  hand
}

// The line is worked out whole, so it's the same at any speed and in either direction.
fn draw(edit surface: Surface, hand: Hand, to: Vector, face: Face) {
  for index, seat in surface.seats {
    if hand.passes_over(seat.position.flat(), to) { surface.motion.aim(index, face) }
  }
}
