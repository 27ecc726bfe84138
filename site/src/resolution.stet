// Chooses how wide a picture to paint while the cushion is moving, so that a slow device gets a
// softer picture and not a jerky one.

const narrowest = 800
const widest = 2400
const step = 80
const frames_to_judge = 8

// Painting should take between these many milliseconds.
const too_quick = 8.0
const too_slow = 14.0

pub type Resolution { limit: Int = 1280, times: List<F64> = [] }

pub fn Resolution.new() -> Resolution { Resolution {} }

// `sharp` is the width that would match the screen, which a cushion at rest always gets.
pub fn Resolution.width(self, sharp: Int, is_moving: Bool) -> Int {
  sharp.clamp(step, if is_moving { @limit } else { widest })
}

pub fn Resolution.record(edit self, width: Int, milliseconds: F64) {
  @times.push(milliseconds)
  if @times.size < frames_to_judge { return }

  // Going by most of the frames means that one long pause changes nothing.
  if @times.count(time => time > too_slow) > frames_to_judge / 2 {
    @limit = max(width - step, narrowest)
  } else if width == @limit and @times.all(time => time < too_quick) {
    @limit = min(width + step, widest)
  }

  @times.clear()
}
