// Strokes the cushion with the arrow keys.
import ./pillow { scene }
import ./play { keyboard_id }
import ./vector { Vector }

const step = 4.0

table direction(key: Str) -> Vector? {
  "ArrowUp"    => Vector { y: -1.0 }
  "ArrowDown"  => Vector { y: 1.0 }
  "ArrowLeft"  => Vector { x: -1.0 }
  "ArrowRight" => Vector { x: 1.0 }
  else         => none
}

// The tool stays down from one key to the next, so that taps add up to a stroke. Shift lifts it,
// and then it moves without touching.
pub fn press(event: KeyEvent) {
  if event.shift { release() }
  if event.ctrl or event.alt or event.meta { return }
  heading = direction(event.key) else return
  event.prevent_default()

  from = within_scene(play.pointer else scene / 2.0)
  to = within_scene(from + heading * step)
  if not event.shift and not play.is_held(keyboard_id) { play.press(keyboard_id, from) }

  play.drag(keyboard_id, to)
  play.point_at(to)
}

pub fn release() { play.release(keyboard_id) }

fn within_scene(at: Vector) -> Vector {
  Vector { x: at.x.clamp(0.0, scene.x), y: at.y.clamp(0.0, scene.y) }
}
