// The cushion as it's drawn on the page.
import ./frames
import ./hand_shapes { HandShape }
import ./keys
import ./pillow { scene }
import ./play
import ./vector { Vector }

// An event gives pixels on the screen, and the scene may be drawn at any size.
fn on_scene(event: PointerEvent) -> Vector {
  Vector { x: event.x, y: event.y } * (scene.x / event.width)
}

// The arrow keys go on from wherever the pointer is, so their stroke ends if anything else moves
// it.
fn point_at(at: Vector?) {
  keys.release()
  play.point_at(at)
}

// The cushion has no context menu, which a long press would open and which swallows the release.
pub view Stage() {
  seam = pillow.seam().map(point => "{point.x.to_fixed(2)},{point.y.to_fixed(2)}").join(" ")

  <div class="stage">
    <svg class="velvet" viewBox="0 0 {scene.x} {scene.y}" aria-hidden="true">
      <polygon points={seam}/>
    </svg>
    <canvas
      id="sequins"
      role="application"
      aria-label="The cushion"
      aria-describedby="key-hint"
      tabindex="0"
      on.pointerdown={if event.button == 0 { play.press(event.id, on_scene(event)) }}
      on.pointermove={
        point_at(on_scene(event))
        play.drag(event.id, on_scene(event))
      }
      on.pointerup={play.release(event.id)}
      on.pointercancel={play.release(event.id)}
      on.pointerleave={point_at(none)}
      on.contextmenu={event.prevent_default()}
      on.keydown={keys.press(event)}
      on.blur={point_at(none)}
    ></canvas>
    <p id="key-hint">"The arrow keys stroke. Shift lifts, and moves without touching."</p>
    <svg class="cord" viewBox="0 0 {scene.x} {scene.y}" aria-hidden="true">
      <polygon class="core" points={seam}/>
      <polygon class="beads" points={seam}/>
      <polygon class="shine" points={seam}/>
    </svg>
    <Hands/>
    <canvas id="sparks" aria-hidden="true"></canvas>
  </div>
}

view Hands() {
  <svg viewBox="0 0 {scene.x} {scene.y}" aria-hidden="true">
    for i, hand in frames.hands key i { <HandShape hand={hand} is_down={true}/> }
    if play.hovering is some(hand) { <HandShape hand={hand} is_down={false}/> }
  </svg>
}
