// The whole cushion. The page runs this module as Wasm, and holds the cushion by a handle.
import random
import ./color { Color }
import ./drawing { Drawing }
import ./fabric { Fabric, Tally }
import ./foresight { outcome }
import ./hand { Hand, Tool }
import ./motion { Motion, Stir, Thread, ticks_per_second }
import ./painting { Picture }
import ./pose { Quirk }
import ./sequin { Colors, Face }
import ./steps { Steps }
import ./stitches { Index, count }
import ./stuffing { Stuffing }
import ./surface { Surface, tick }
import ./vector { Vector }

pub unique type Cushion {
  surface: Surface,
  stuffing: Stuffing,
  quirks: List<Quirk>,
  hands: Map<Int, Hand> = Map(),
  // The drawing that the last frame reported.
  drawn: Drawing,
  steps: Steps = Steps(),
  under_way: Activity? = none,
  // Time that has passed, but is less than a whole tick.
  spare_ticks: F64 = 0.0,
}
  // Hands and waves only push. They leave the moving to `Motion.tick`.
  claim every method { @surface.fabric.sequins == old @surface.fabric.sequins }

// What the latest step is, until it's over.
type Activity = stroke | wave | showing

// Whether this is the same cushion as `earlier`, and its sequins have only moved by the rules.
pub spec fn Cushion.follows_from(self, earlier: Cushion) -> Bool {
  @surface.follows_from(earlier.surface)
}

// Each hand has an id, since several fingers can be down at once.
pub type Touch =
  | press(id: Int, tool: Tool, at: Vector)
  | drag(id: Int, to: Vector)
  | release(id: Int)
  | wave(toward: Face)
  // These two waves give the person a look at a message.
  | start_showing
  | end_showing
  | undo
  | redo

// A sequin that has just gone over, and the side that it now shows.
pub data Flip { at: Vector, face: Face, color: Color }

// How things stand after a frame. `drawn` has the sides that the sequins are going to rest on.
pub data Report {
  is_moving: Bool,
  tally: Tally,
  hands: List<Hand>,
  flips: List<Flip>,
  drawn: Drawing,
  can_undo: Bool,
  can_redo: Bool,
}

export fn sew(colors: [Colors], drawn: Drawing) -> Cushion {
  claim every i, each in result.surface.fabric.sequins {
    each.colors == colors[i] and each.face == drawn[i] and each.lift == 0
  }

  var rng = random.new(2)
  motion = Motion(List.filled_by(count, _ => Thread.random(edit rng)))
  Cushion {
    surface: Surface(Fabric(colors, drawn), motion),
    stuffing: Stuffing(count),
    quirks: List.filled_by(count, _ => Quirk.random(edit rng)),
    drawn,
  }
}

// Sews a cushion in other colors, with this one's steps and the drawing that it would rest in.
export fn sew_again(cushion: Cushion, colors: [Colors]) -> Cushion {
  claim every i, each in result.surface.fabric.sequins {
    each.colors == colors[i] and each.face == outcome(cushion.surface)[i] and each.lift == 0
  }

  var sewn = sew(colors, outcome(cushion.surface))
  sewn.steps = cushion.steps
  sewn
}

// So swapping the colors twice gives back the drawing, whatever was going on at the first swap.
pub proof fn twice_sewn_keeps_the_drawing(cushion: Cushion, first: [Colors], second: [Colors]) {
  claim if sew_again(cushion, first) returns once {
    if sew_again(once, second) returns twice {
      every i, each in twice.surface.fabric.sequins {
        each.colors == second[i] and each.face == outcome(cushion.surface)[i]
      }
    }
  }
}

// Applies the touches since the last frame, and then lets some time pass.
export fn advance(edit cushion: Cushion, touches: [Touch], seconds: F64) -> Report {
  claim cushion.follows_from(old cushion)
  claim result.tally == cushion.surface.fabric.tally()

  // Sequins move only as time passes, so no touch can turn them all in an instant.
  claim never uses Fabric.tilt except [Motion.tick]
  claim never uses Fabric.flip except [Motion.tick]

  for touch in touches { cushion.feel(touch) }
  hands = cushion.hands.values()
  stir = pass_time(edit cushion, hands, seconds)
  if not cushion.surface.has_waves() and cushion.under_way != :stroke { cushion.under_way = none }
  foresight.revise(
    edit cushion.drawn,
    cushion.surface,
    not hands.is_empty(),
    not touches.is_empty(),
  )

  is_springing = cushion.stuffing.advance(cushion.surface.seats, hands, seconds)
  Report {
    is_moving: stir.is_moving or is_springing or cushion.surface.wave is not none,
    tally: cushion.surface.fabric.tally(),
    hands,
    flips: stir.flipped.map(index => cushion.flip_of(index)),
    drawn: cushion.drawn,
    can_undo: cushion.under_way == :showing or cushion.steps.can_undo(cushion.drawn),
    can_redo: cushion.steps.can_redo(cushion.drawn),
  }
}

fn pass_time(edit cushion: Cushion, hands: [Hand], seconds: F64) -> Stir {
  cushion.surface.hold_under(hands)
  cushion.spare_ticks += seconds * ticks_per_second
  var stir = Stir { is_moving: cushion.spare_ticks < 1.0 }
  while cushion.spare_ticks >= 1.0 {
    tick(edit cushion.surface, edit stir)
    cushion.spare_ticks -= 1.0
  }

  stir
}

fn Cushion.flip_of(self, index: Index) -> Flip {
  flipped = @surface.fabric.sequins[index]
  Flip { at: @surface.place_of(index), face: flipped.face, color: flipped.color() }
}

fn Cushion.feel(edit self, touch: Touch) {
  match touch {
    :press(id, tool, at) => {
      @join_stroke()
      hand = Hand { tool, at }
      if tool.draws is some(face) { @draw(hand, at, face) }
      @hands[id] = hand
    }
    :drag(id, to) => {
      hand = @hands.get(id) else return
      @join_stroke()
      @hands[id] = @dragged(hand, to)
    }
    :release(id) => {
      _ = @hands.swap_remove(id)
      if @hands.is_empty() and @under_way == :stroke { @under_way = none }
    }
    :wave(toward) => {
      @begin(:wave)
      @surface.start_wave(toward)
    }
    :start_showing => {
      @begin(:showing)
      @surface.start_showing()
    }
    :end_showing => @surface.end_showing()
    :undo => @undo()
    :redo => if @steps.redo(outcome(@surface)) is some(drawn) { @swing_to(drawn) }
  }
}

fn Cushion.begin(edit self, activity: Activity) {
  @steps.begin(outcome(@surface))
  @under_way = activity
}

fn Cushion.join_stroke(edit self) {
  if @under_way != :stroke { @begin(:stroke) }
}

fn Cushion.undo(edit self) {
  now = outcome(@surface)

  // A showing that began on a smooth cushion won't count as a step, but can still be cut short.
  if @under_way == :showing and not @steps.has_changed(now) {
    @swing_to(now)
  } else if @steps.undo(now) is some(drawn) {
    @swing_to(drawn)
  }
}

// Ends whatever is going on, and has every sequin swing to its side of the drawing.
fn Cushion.swing_to(edit self, drawn: Drawing) {
  @hands.clear()
  @under_way = none
  @surface.swing_to(drawn)
}

// The line is worked out whole, so it's the same at any speed and in either direction.
fn Cushion.draw(edit self, hand: Hand, to: Vector, face: Face) {
  for index, seat in @surface.seats {
    if hand.passes_over(seat.position.flat(), to) { @surface.motion.aim(index, face) }
  }
}

// Takes the hand there in short steps, so that a quick stroke misses nothing on its way.
fn Cushion.dragged(edit self, take hand: Hand, to: Vector) -> Hand {
  if hand.tool.draws is some(face) {
    @draw(hand, to, face)
    return Hand { ..hand, at: to }
  }

  @surface.disturb_wave()
  steps = (to - hand.at).length().ceil().to_int_clamped(1, 300)
  step = (to - hand.at) / F64(steps)
  beneath = if hand.toward is some(toward) { toward.opposite() } else { @face_near(hand.at) }
  for _ in 0..steps {
    hand.slide(step, beneath)
    toward = hand.toward else continue
    degrees = hand.tool.grip * step.length()
    for index, seat in @surface.seats {
      if (seat.position.y - hand.at.y).abs() > hand.tool.reach() { continue }
      firmness = hand.touch_at(seat.position.flat())
      if firmness > 0.0 { @surface.motion.push(index, toward, degrees * firmness) }
    }
  }

  hand
}

fn Cushion.face_near(self, point: Vector) -> Face {
  var nearest = 0, least = F64.infinity()
  for index, seat in @surface.seats {
    distance = (seat.position.flat() - point).length()
    if distance < least { (nearest, least) = (index, distance) }
  }

  @surface.fabric.sequins[nearest].face
}

export fn picture(cushion: Cushion, lamp: Vector, width: Int) -> Picture {
  sequins = cushion.surface.fabric.sequins
  disks = List.filled_by(count, index => {
    (seat, dent) = (cushion.surface.seats[index], cushion.stuffing.dent(index))
    pose.disk(sequins[index], seat, dent, cushion.quirks[index], lamp)
  })

  painting.paint(sequins, disks, width)
}
