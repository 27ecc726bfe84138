// The sequins at their seats, and all that's turning them. Once the hands have lifted, nothing else
// has a say in where they come to rest.
import ./drawing { Drawing }
import ./fabric { Fabric }
import ./hand { Hand }
import ./motion { Motion, Stir, ticks_per_second }
import ./pillow { Seat }
import ./sequin { Face }
import ./stitches { Index, count }
import ./vector { Vector }
import ./wave { Wave, wave_push }

pub type Surface {
  pub readonly fabric: Fabric,
  pub readonly seats: List<Seat>,
  pub motion: Motion,
  pub readonly wave: Wave? = none,
  // Whether a showing's second wave is still to come, and smooth away what its first one turns up.
  // Until that sets off, this is what keeps the message out of the drawing.
  pub readonly is_smoothing_due: Bool = false,
}
  // Hands and waves only push. They leave the moving to `Motion.tick`.
  claim every method { @fabric.sequins == old @fabric.sequins }

pub fn Surface.new(take fabric: Fabric, take motion: Motion) -> Surface {
  Surface { fabric, seats: pillow.seats(), motion }
}

// Whether these are the same sequins as `earlier`, and they have only moved by the rules. A sequin
// is drawn at its seat, so keeping its stitch means keeping that too.
pub spec fn Surface.follows_from(self, earlier: Surface) -> Bool {
  @fabric.follows_from(earlier.fabric) and identical(@seats, earlier.seats)
}

pub fn Surface.place_of(self, index: Index) -> Vector { @seats[index].position.flat() }

pub fn Surface.face_near(self, point: Vector) -> Face {
  var nearest = 0, least = F64.infinity()
  for index, seat in @seats {
    distance = (seat.position.flat() - point).length()
    if distance < least { (nearest, least) = (index, distance) }
  }

  @fabric.sequins[nearest].face
}

// Whether a wave is running, or is due.
pub fn Surface.has_waves(self) -> Bool { @wave is not none or @is_smoothing_due }

// This takes the place of any wave that's running or due.
pub fn Surface.start_wave(edit self, toward: Face) {
  @motion.forget_aims()
  @wave = Wave { toward }
  @is_smoothing_due = false
}

pub fn Surface.start_showing(edit self) {
  @start_wave(:back)
  @is_smoothing_due = true
}

// Unlike a new wave, this one leaves what has been drawn during the showing.
pub fn Surface.end_showing(edit self) {
  if replace(edit @is_smoothing_due, false) { @wave = Wave { toward: :front } }
}

// Call this when a hand pushes any sequins, since it may be holding them back from a wave.
pub fn Surface.disturb_wave(edit self) {
  if edit @wave is some(wave) { wave.disturbed_at = wave.traveled }
}

// Calls off the waves, and has every sequin swing to its side of the drawing.
pub fn Surface.swing_to(edit self, drawn: Drawing) {
  claim every i in 0..count { @motion.aim_of(i) == drawn[i] }

  @wave = none
  @is_smoothing_due = false
  for index, face in drawn { @motion.aim(index, face) }
}

// Holds the sequins that are under these hands, and lets go of the rest.
pub fn Surface.hold_under(edit self, hands: [Hand]) {
  claim every i in 0..count { @motion.aim_of(i) == old @motion.aim_of(i) }

  for index, seat in @seats {
    @motion.hold(index, hands.any(hand => hand.touch_at(seat.position.flat()) > 0.0))
  }
}

// Lets one tick pass. It isn't a method, since those never move a sequin.
pub fn tick(edit surface: Surface, edit stir: Stir) {
  surface.advance_wave()
  surface.motion.tick(edit surface.fabric, edit stir)
}

// A wave leaves alone what has been drawn since it began.
fn Surface.advance_wave(edit self) {
  claim @is_smoothing_due == old @is_smoothing_due
  claim every i in 0..count { @motion.aim_of(i) == old @motion.aim_of(i) }

  wave = @wave else return
  for index, seat in @seats {
    if wave.covers(seat.position.flat()) and @motion.aim_of(index) is none {
      @motion.push(index, wave.toward, wave_push)
    }
  }

  @wave = wave.advanced(1.0 / ticks_per_second)
}
