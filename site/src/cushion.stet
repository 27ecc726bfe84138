// The whole cushion, which hands each touch to the part that it's for. The page runs this module as
// Wasm, and holds the cushion by a handle.
import random
import ./color { Color }
import ./drawing { Drawing }
import ./fabric { Fabric, Tally }
import ./foresight { outcome }
import ./hand { Hand, Tool }
import ./motion { Motion, Stir, Thread, ticks_per_second }
import ./painting { Picture }
import ./pose { Quirk }
import ./sequin { Colors, Face }
import ./steps { Activity, Steps }
import ./stitches { Index, count }
import ./strokes
import ./stuffing { Stuffing }
import ./surface { Surface, tick }
import ./vector { Vector }

pub unique type Cushion {
  pub readonly surface: Surface,
  stuffing: Stuffing,
  pub readonly quirks: List<Quirk>,
  hands: Map<Int, Hand> = Map(),
  // The drawing that the last frame reported.
  drawn: Drawing,
  steps: Steps = Steps(),
  // Time that has passed, but is less than a whole tick.
  spare_ticks: F64 = 0.0,
}
  // Hands and waves only push. They leave the moving to `Motion.tick`.
  claim every method { @surface.fabric.sequins == old @surface.fabric.sequins }

// Whether this is the same cushion as `earlier`, and its sequins have only moved by the rules.
pub spec fn Cushion.follows_from(self, earlier: Cushion) -> Bool {
  @surface.follows_from(earlier.surface)
}

// Each hand has an id, since several fingers can be down at once.
pub type Touch =
  | press(id: Int, tool: Tool, at: Vector)
  | drag(id: Int, to: Vector)
  | release(id: Int)
  | wave(toward: Face)
  // Each of these starts a wave, and between them the person gets a look at the message.
  | start_showing
  | end_showing
  | undo
  | redo

// A sequin that has just gone over, and the side that it now shows.
pub data Flip { at: Vector, face: Face, color: Color }

// How things stand after a frame. `drawn` has the sides that the sequins are going to rest on.
pub data Report {
  is_moving: Bool,
  tally: Tally,
  hands: List<Hand>,
  flips: List<Flip>,
  drawn: Drawing,
  can_undo: Bool,
  can_redo: Bool,
}

export fn sew(colors: [Colors], drawn: Drawing) -> Cushion {
  claim every i, each in result.surface.fabric.sequins {
    each.colors == colors[i] and each.face == drawn[i] and each.lift == 0
  }

  var rng = random.new(2)
  motion = Motion(List.filled_by(count, _ => Thread.random(edit rng)))
  Cushion {
    surface: Surface(Fabric(colors, drawn), motion),
    stuffing: Stuffing(count),
    quirks: List.filled_by(count, _ => Quirk.random(edit rng)),
    drawn,
  }
}

// Sews a cushion in other colors, with this one's steps and the drawing that it would rest in.
export fn sew_again(cushion: Cushion, colors: [Colors]) -> Cushion {
  claim every i, each in result.surface.fabric.sequins {
    each.colors == colors[i] and each.face == outcome(cushion.surface)[i] and each.lift == 0
  }

  var sewn = sew(colors, outcome(cushion.surface))
  sewn.steps = cushion.steps

  // The new cushion has no hands or waves, so nothing is under way.
  sewn.steps.finish()
  sewn
}

// So swapping the colors twice gives back the drawing, whatever was going on at the first swap.
pub proof fn twice_sewn_keeps_the_drawing(cushion: Cushion, first: [Colors], second: [Colors]) {
  claim if sew_again(cushion, first) returns once {
    if sew_again(once, second) returns twice {
      every i, each in twice.surface.fabric.sequins {
        each.colors == second[i] and each.face == outcome(cushion.surface)[i]
      }
    }
  }
}

// Applies the touches since the last frame, and then lets some time pass.
export fn advance(edit cushion: Cushion, touches: [Touch], seconds: F64) -> Report {
  claim cushion.follows_from(old cushion)
  claim result.tally == cushion.surface.fabric.tally()

  // Sequins move only as time passes, so no touch can turn them all in an instant.
  claim never uses Fabric.tilt except [Motion.tick]
  claim never uses Fabric.flip except [Motion.tick]

  for touch in touches { cushion.feel(touch) }
  hands = cushion.hands.values()
  stir = pass_time(edit cushion, hands, seconds)
  (is_hand_down, was_touched) = (not hands.is_empty(), not touches.is_empty())
  foresight.revise(edit cushion.drawn, cushion.surface, is_hand_down, was_touched)

  is_springing = cushion.stuffing.advance(cushion.surface.seats, hands, seconds)
  Report {
    is_moving: stir.is_moving or is_springing or cushion.surface.wave is not none,
    tally: cushion.surface.fabric.tally(),
    hands,
    flips: stir.flipped.map(index => cushion.flip_of(index)),
    drawn: cushion.drawn,
    can_undo: cushion.steps.can_undo(cushion.drawn),
    can_redo: cushion.steps.can_redo(cushion.drawn),
  }
}

fn pass_time(edit cushion: Cushion, hands: [Hand], seconds: F64) -> Stir {
  cushion.surface.hold_under(hands)
  cushion.spare_ticks += seconds * ticks_per_second
  var stir = Stir { is_moving: cushion.spare_ticks < 1.0 }
  while cushion.spare_ticks >= 1.0 {
    tick(edit cushion.surface, edit stir)
    cushion.spare_ticks -= 1.0
  }

  // A wave or a showing is over once its waves have passed.
  if not cushion.surface.has_waves() and not cushion.steps.is_stroking() { cushion.steps.finish() }
  stir
}

fn Cushion.flip_of(self, index: Index) -> Flip {
  flipped = @surface.fabric.sequins[index]
  Flip { at: @surface.place_of(index), face: flipped.face, color: flipped.color() }
}

fn Cushion.feel(edit self, touch: Touch) {
  // A stroke takes over from a showing as the step that's under way. The message is still on show
  // then, so it has to stay out of the drawing.
  claim if touch is :press(_, _, _) | :drag(_, _) | :release(_) {
    @surface.is_smoothing_due == old @surface.is_smoothing_due
  }

  match touch {
    :press(id, tool, at) => {
      @join_stroke()
      @hands[id] = strokes.press(edit @surface, tool, at)
    }
    :drag(id, to) => {
      hand = @hands.get(id) else return
      @join_stroke()
      @hands[id] = strokes.drag(edit @surface, hand, to)
    }
    :release(id) => {
      _ = @hands.swap_remove(id)
      if @hands.is_empty() and @steps.is_stroking() { @steps.finish() }
    }
    :wave(toward) => {
      @begin(:wave)
      @surface.start_wave(toward)
    }
    :start_showing => {
      @begin(:showing)
      @surface.start_showing()
    }
    :end_showing => @surface.end_showing()
    :undo => if @steps.undo(outcome(@surface)) is some(drawn) { @swing_to(drawn) }
    :redo => if @steps.redo(outcome(@surface)) is some(drawn) { @swing_to(drawn) }
  }
}

fn Cushion.begin(edit self, activity: Activity) { @steps.begin(activity, outcome(@surface)) }

fn Cushion.join_stroke(edit self) {
  if not @steps.is_stroking() { @begin(:stroke) }
}

fn Cushion.swing_to(edit self, drawn: Drawing) {
  @hands.clear()
  @surface.swing_to(drawn)
}

export fn picture(cushion: Cushion, lamp: Vector, width: Int) -> Picture {
  painting.paint(cushion.surface, cushion.stuffing, cushion.quirks, lamp, width)
}
