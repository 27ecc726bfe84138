// The whole cushion. The page runs this module as Wasm, and holds the cushion by a handle.
import random
import ./color { Color }
import ./drawing { Drawing }
import ./fabric { Fabric, Tally }
import ./hand { Hand, Tool }
import ./motion { Motion, Stir, Thread, ticks_per_second }
import ./painting { Picture }
import ./pillow { Seat }
import ./pose { Quirk }
import ./sequin { Colors, Face }
import ./steps { Steps }
import ./stitches { Index, count }
import ./stuffing { Stuffing }
import ./wave { Wave, wave_push }
import ./vector { Vector }

pub unique type Cushion {
  fabric: Fabric,
  motion: Motion,
  stuffing: Stuffing,
  seats: List<Seat>,
  quirks: List<Quirk>,
  hands: Map<Int, Hand> = Map(),
  wave: Wave? = none,
  // Whether the backs are on show, and a wave is still to come and hide them.
  is_showing: Bool = false,
  // The drawing that the last frame reported.
  drawn: Drawing,
  steps: Steps = Steps(),
  under_way: Activity? = none,
  // Time that has passed, but is less than a whole tick.
  spare_ticks: F64 = 0.0,
}
  // Hands and waves only push. They leave the moving to `Motion.tick`.
  claim every method { @fabric.sequins == old @fabric.sequins }

// What the latest step is, until it's over.
type Activity = stroke | wave | showing

// Whether this is the same cushion as `earlier`, and its sequins have only moved by the rules. A
// sequin is drawn at its seat, so keeping its stitch means keeping that too.
pub spec fn Cushion.follows_from(self, earlier: Cushion) -> Bool {
  @fabric.follows_from(earlier.fabric) and identical(@seats, earlier.seats)
}

// Each hand has an id, since several fingers can be down at once.
pub type Touch =
  | press(id: Int, tool: Tool, at: Vector)
  | drag(id: Int, to: Vector)
  | release(id: Int)
  | wave(toward: Face)
  // These two waves give the person a look at a message.
  | start_showing
  | end_showing
  | undo
  | redo

// A sequin that has just gone over, and the side that it now shows.
pub data Flip { at: Vector, face: Face, color: Color }

// How things stand after a frame. `drawn` has the sides that the sequins are going to rest on.
pub data Report {
  is_moving: Bool,
  tally: Tally,
  hands: List<Hand>,
  flips: List<Flip>,
  drawn: Drawing,
  can_undo: Bool,
  can_redo: Bool,
}

export fn sew(colors: [Colors], drawn: Drawing) -> Cushion {
  claim every i, each in result.fabric.sequins {
    each.colors == colors[i] and each.face == drawn[i] and each.lift == 0
  }

  var rng = random.new(2)
  Cushion {
    fabric: Fabric(colors, drawn),
    motion: Motion(List.filled_by(count, _ => Thread.random(edit rng))),
    stuffing: Stuffing(count),
    seats: pillow.seats(),
    quirks: List.filled_by(count, _ => Quirk.random(edit rng)),
    drawn,
  }
}

// Sews a cushion in other colors, with this one's steps and the drawing that it would rest in.
export fn sew_again(cushion: Cushion, colors: [Colors]) -> Cushion {
  claim every i, each in result.fabric.sequins {
    each.colors == colors[i] and each.face == cushion.outcome()[i] and each.lift == 0
  }

  var sewn = sew(colors, cushion.outcome())
  sewn.steps = cushion.steps
  sewn
}

// So swapping the colors twice gives back the drawing, whatever was going on at the first swap.
pub proof fn twice_sewn_keeps_the_drawing(cushion: Cushion, first: [Colors], second: [Colors]) {
  claim if sew_again(cushion, first) returns once {
    if sew_again(once, second) returns twice {
      every i, each in twice.fabric.sequins {
        each.colors == second[i] and each.face == cushion.outcome()[i]
      }
    }
  }
}

// Applies the touches since the last frame, and then lets some time pass.
export fn advance(edit cushion: Cushion, touches: [Touch], seconds: F64) -> Report {
  claim cushion.follows_from(old cushion)
  claim result.tally == cushion.fabric.tally()

  // Sequins move only as time passes, so no touch can turn them all in an instant.
  claim never uses Fabric.tilt except [Motion.tick]
  claim never uses Fabric.flip except [Motion.tick]

  for touch in touches { cushion.feel(touch) }
  hands = cushion.hands.values()
  for index, seat in cushion.seats {
    cushion.motion.hold(index, hands.any(hand => hand.touch_at(seat.position.flat()) > 0.0))
  }

  cushion.spare_ticks += seconds * ticks_per_second
  var stir = Stir { is_moving: cushion.spare_ticks < 1.0 }
  while cushion.spare_ticks >= 1.0 {
    cushion.advance_wave()
    cushion.motion.tick(edit cushion.fabric, edit stir)
    cushion.spare_ticks -= 1.0
  }

  // An outcome may take many ticks to foresee, so that's done once, when the hands have lifted.
  if not hands.is_empty() {
    cushion.drawn = cushion.heading()
  } else if not touches.is_empty() or not cushion.is_in_doubt() {
    cushion.drawn = cushion.outcome()
  }

  is_springing = cushion.stuffing.advance(cushion.seats, hands, seconds)
  Report {
    is_moving: stir.is_moving or is_springing or cushion.wave is not none,
    tally: cushion.fabric.tally(),
    hands,
    flips: stir.flipped.map(index => cushion.flip_of(index)),
    drawn: cushion.drawn,
    can_undo: cushion.under_way == :showing or cushion.steps.can_undo(cushion.drawn),
    can_redo: cushion.steps.can_redo(cushion.drawn),
  }
}

// The side that a sequin is sure to end on, if it has been aimed or a wave is coming.
fn Cushion.fate_of(self, index: Index) -> Face? {
  if @motion.aim_of(index) is some(aim) { return aim }
  if @is_showing { return :front }
  wave = try @wave
  if wave.has_passed(@seats[index].position.flat()) { none } else { wave.toward }
}

// Whether a stroke has left any sequin with a push that may or may not get it over.
fn Cushion.is_in_doubt(self) -> Bool {
  if @wave is some(wave) and wave.may_miss_some() { return true }
  for index, each in @fabric.sequins {
    if @motion.is_pushed_from(index, each.face) and @fate_of(index) is none { return true }
  }

  false
}

// Where the sequins will rest, if none that's in doubt goes over.
fn Cushion.heading(self) -> Drawing {
  List.filled_by(count, index => @fate_of(index) else @fabric.sequins[index].face)
}

// Whether nothing is turning any sequin away from the side that it shows.
spec fn Cushion.is_idle(self) -> Bool {
  @wave is none and not @is_showing and every i, each in @fabric.sequins {
    not @motion.is_pushed_from(i, each.face) and @motion.aim_of(i) != each.face.opposite()
  }
}

// Where the sequins would rest if every hand were lifted now. Doubts are settled on a copy.
fn Cushion.outcome(self) -> Drawing {
  claim if @is_idle() {
    every i, each in @fabric.sequins { result[i] == each.face }
  }

  // The harm to rule out is a showing that's saved, sent or redone, and so gives the message away.
  claim if @is_showing {
    every i in 0..count { result[i] == :front or @motion.aim_of(i) == :back }
  }

  if not @is_in_doubt() { return @heading() }

  var later = Cushion {
    fabric: @fabric,
    motion: @motion,
    stuffing: @stuffing,
    seats: @seats,
    quirks: @quirks,
    wave: @wave,
    is_showing: @is_showing,
    drawn: @drawn,
  }

  var stir = Stir {}
  for index in 0..count {
    invariant later.is_showing == @is_showing
    invariant every i in 0..count { later.motion.aim_of(i) == @motion.aim_of(i) }

    later.motion.hold(index, false)
  }

  while later.is_in_doubt() {
    invariant later.is_showing == @is_showing
    invariant every i in 0..count { later.motion.aim_of(i) == @motion.aim_of(i) }

    later.advance_wave()
    later.motion.tick(edit later.fabric, edit stir)
  }

  later.heading()
}

// A wave leaves alone what has been drawn since it began.
fn Cushion.advance_wave(edit self) {
  claim @is_showing == old @is_showing
  claim every i in 0..count { @motion.aim_of(i) == old @motion.aim_of(i) }

  wave = @wave else return
  for index, seat in @seats {
    if wave.covers(seat.position.flat()) and @motion.aim_of(index) is none {
      @motion.push(index, wave.toward, wave_push)
    }
  }

  @wave = wave.advanced(1.0 / ticks_per_second)
  if @wave is none and not @is_showing and @under_way != :stroke { @under_way = none }
}

fn Cushion.flip_of(self, index: Index) -> Flip {
  flipped = @fabric.sequins[index]
  Flip { at: @seats[index].position.flat(), face: flipped.face, color: flipped.color() }
}

fn Cushion.feel(edit self, touch: Touch) {
  match touch {
    :press(id, tool, at) => {
      @join_stroke()
      hand = Hand { tool, at }
      if tool.draws is some(face) { @draw(hand, at, face) }
      @hands[id] = hand
    }
    :drag(id, to) => {
      hand = @hands.get(id) else return
      @join_stroke()
      @hands[id] = @dragged(hand, to)
    }
    :release(id) => {
      _ = @hands.swap_remove(id)
      if @hands.is_empty() and @under_way == :stroke { @under_way = none }
    }
    :wave(toward) => @start_wave(toward, :wave)
    :start_showing => @start_wave(:back, :showing)
    :end_showing => if replace(edit @is_showing, false) { @wave = Wave { toward: :front } }
    :undo => @undo()
    :redo => if @steps.redo(@outcome()) is some(drawn) { @swing_to(drawn) }
  }
}

fn Cushion.begin(edit self, activity: Activity) {
  @steps.begin(@outcome())
  @under_way = activity
}

fn Cushion.join_stroke(edit self) {
  if @under_way != :stroke { @begin(:stroke) }
}

fn Cushion.undo(edit self) {
  now = @outcome()

  // A showing that began on a smooth cushion won't count as a step, but can still be cut short.
  if @under_way == :showing and not @steps.has_changed(now) {
    @swing_to(now)
  } else if @steps.undo(now) is some(drawn) {
    @swing_to(drawn)
  }
}

// Ends whatever is going on, and has every sequin swing to its side of the drawing.
fn Cushion.swing_to(edit self, drawn: Drawing) {
  claim every i in 0..count { @motion.aim_of(i) == drawn[i] }

  @hands.clear()
  @wave = none
  @is_showing = false
  @under_way = none
  for index, face in drawn { @motion.aim(index, face) }
}

fn Cushion.start_wave(edit self, toward: Face, activity: Activity) {
  @begin(activity)
  @motion.forget_aims()
  @wave = Wave { toward }
  @is_showing = activity == :showing
}

// The line is worked out whole, so it's the same at any speed and in either direction.
fn Cushion.draw(edit self, hand: Hand, to: Vector, face: Face) {
  for index, seat in @seats {
    if hand.passes_over(seat.position.flat(), to) { @motion.aim(index, face) }
  }
}

// Takes the hand there in short steps, so that a quick stroke misses nothing on its way.
fn Cushion.dragged(edit self, take hand: Hand, to: Vector) -> Hand {
  if hand.tool.draws is some(face) {
    @draw(hand, to, face)
    return Hand { ..hand, at: to }
  }

  if edit @wave is some(wave) { wave.disturbed_at = wave.traveled }
  steps = (to - hand.at).length().ceil().to_int_clamped(1, 300)
  step = (to - hand.at) / F64(steps)
  beneath = if hand.toward is some(toward) { toward.opposite() } else { @face_near(hand.at) }
  for _ in 0..steps {
    hand.slide(step, beneath)
    toward = hand.toward else continue
    degrees = hand.tool.grip * step.length()
    for index, seat in @seats {
      if (seat.position.y - hand.at.y).abs() > hand.tool.reach() { continue }
      firmness = hand.touch_at(seat.position.flat())
      if firmness > 0.0 { @motion.push(index, toward, degrees * firmness) }
    }
  }

  hand
}

fn Cushion.face_near(self, point: Vector) -> Face {
  var nearest = 0, least = F64.infinity()
  for index, seat in @seats {
    distance = (seat.position.flat() - point).length()
    if distance < least { (nearest, least) = (index, distance) }
  }

  @fabric.sequins[nearest].face
}

export fn picture(cushion: Cushion, lamp: Vector, width: Int) -> Picture {
  sequins = cushion.fabric.sequins
  disks = List.filled_by(count, index => {
    (seat, dent) = (cushion.seats[index], cushion.stuffing.dent(index))
    pose.disk(sequins[index], seat, dent, cushion.quirks[index], lamp)
  })

  painting.paint(sequins, disks, width)
}
