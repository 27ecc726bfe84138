// Works out the drawing, which is where the sequins are going to rest.
import ./drawing { Drawing }
import ./motion { Stir }
import ./sequin { Face }
import ./stitches { Index, count }
import ./surface { Surface, tick }

// Brings the drawing up to date after a frame. An outcome that's in doubt may take many ticks to
// foresee. So that's put off while a hand is down, and then only done again after a touch.
pub fn revise(edit drawn: Drawing, surface: Surface, is_hand_down: Bool, was_touched: Bool) {
  if is_hand_down {
    drawn = heading(surface)
  } else if was_touched or not is_in_doubt(surface) {
    drawn = outcome(surface)
  }
}

// Where the sequins would rest if every hand were lifted now. Doubts are settled on a copy.
pub fn outcome(surface: Surface) -> Drawing {
  claim if is_idle(surface) {
    every i, each in surface.fabric.sequins { result[i] == each.face }
  }

  // The harm to rule out is a showing that's saved, sent or redone, and so gives the message away.
  claim if surface.is_smoothing_due {
    every i in 0..count { result[i] == :front or surface.motion.aim_of(i) == :back }
  }

  if not is_in_doubt(surface) { return heading(surface) }

  var later = copy surface, stir = Stir {}
  later.hold_under([])
  while is_in_doubt(later) {
    invariant later.is_smoothing_due == surface.is_smoothing_due
    invariant every i in 0..count { later.motion.aim_of(i) == surface.motion.aim_of(i) }

    tick(edit later, edit stir)
  }

  heading(later)
}

// Whether nothing is turning any sequin away from the side that it shows.
spec fn is_idle(surface: Surface) -> Bool {
  surface.wave is none
    and not surface.is_smoothing_due
    and every i, each in surface.fabric.sequins {
      not surface.motion.is_pushed_from(i, each.face)
        and surface.motion.aim_of(i) != each.face.opposite()
    }
}

// Where the sequins will rest, if none that's in doubt goes over.
fn heading(surface: Surface) -> Drawing {
  List.filled_by(count, index => fate_of(surface, index) else surface.fabric.sequins[index].face)
}

// Whether a stroke has left any sequin with a push that may or may not get it over.
fn is_in_doubt(surface: Surface) -> Bool {
  if surface.wave is some(wave) and wave.may_miss_some() { return true }
  for index, each in surface.fabric.sequins {
    is_pushed = surface.motion.is_pushed_from(index, each.face)
    if is_pushed and fate_of(surface, index) is none { return true }
  }

  false
}

// The side that a sequin is sure to end on, if it has been aimed or a wave is coming.
fn fate_of(surface: Surface, index: Index) -> Face? {
  if surface.motion.aim_of(index) is some(aim) { return aim }
  if surface.is_smoothing_due { return :front }
  wave = try surface.wave
  if wave.has_passed(surface.place_of(index)) { none } else { wave.toward }
}
