// How the sequins swing on their threads. This decides where each one tries to go, and the fabric
// decides how far it gets.
import random { Rng }
import ./fabric { Fabric }
import ./sequin { Face, Lift, clear, on_edge, resting_on, upright }
import ./stitches { Index, count, neighbors }

pub const ticks_per_second = 240.0

// These are in degrees, or degrees a tick.
const most_push = 260.0
const push_lost_waiting = 1.0
const shove_speed = 6
const gravity = 0.12

// A snug thread holds its sequin on edge, and takes `stiffness` degrees of push to get it over. A
// loose one has a stiffness of 0.
pub data Thread { speed: Int, stiffness: F64 }

pub fn Thread.random(edit rng: Rng) -> Thread {
  stiffness = if rng.chance(0.3) { 12.0 + 180.0 * rng.float().powi(4) } else { 0.0 }
  Thread { speed: 3 + rng.below(3), stiffness }
}

data Swing {
  thread: Thread,
  // How many more degrees a hand has turned the sequin than it has had time or room to go.
  push: F64 = 0.0,
  toward: Face = :front,
  // The side that it has to end on. It's pushed for as long as that takes.
  aim: Face? = none,
  // The lift that the sequins beneath need it to have, so that they can rise.
  asked: Lift = 0,
  is_held: Bool = false,
  fall_speed: F64 = 0.0,
}

// What happened during some ticks. `is_moving` is false once more ticks would change nothing.
pub data Stir { is_moving: Bool = false, flipped: List<Index> = [] }

pub type Motion { swings: List<Swing> }
  claim every swing in @swings { swing.aim is none or swing.aim == swing.toward }

pub fn Motion.new(threads: [Thread]) -> Motion {
  require threads.size == count

  Motion { swings: threads.map(thread => Swing { thread }) }
}

pub fn Motion.push(edit self, index: Index, toward: Face, degrees: F64) {
  edit swing = @swings[index]
  if swing.toward != toward { (swing.push, swing.aim) = (0.0, none) }
  swing.toward = toward
  swing.push = min(swing.push + degrees, most_push)
}

// Has a sequin end up lying on this side, unless it's later pushed the other way.
pub fn Motion.aim(edit self, index: Index, face: Face) {
  @push(index, face, 0.0)
  @swings[index].aim = face
}

pub fn Motion.aim_of(self, index: Index) -> Face? { @swings[index].aim }

pub fn Motion.is_pushed_from(self, index: Index, face: Face) -> Bool {
  @swings[index].push >= 1.0 and @swings[index].toward != face
}

pub fn Motion.forget_aims(edit self) {
  for edit swing in @swings { swing.aim = none }
}

// A sequin that's under a hand doesn't fall back, so a slow stroke can raise it little by little.
pub fn Motion.hold(edit self, index: Index, is_held: Bool) { @swings[index].is_held = is_held }

pub fn Motion.tick(edit self, edit fabric: Fabric, edit stir: Stir) {
  claim fabric.follows_from(old fabric)

  // Going over takes a tick of its own, so a sequin can't rise, flip and fall between two ticks.
  claim every i, each in fabric.sequins {
    was = old fabric.sequins[i]
    if each.face != was.face { was.lift == upright and each.lift == upright }
  }

  // Nothing is at rest until every sequin that has an aim shows that side.
  claim if not stir.is_moving {
    every i, each in fabric.sequins {
      if @aim_of(i) is some(aim) { each.face == aim and each.lift < on_edge }
    }
  }

  claim every i in 0..count { @aim_of(i) == old @aim_of(i) }

  for index in 0..count {
    (face, lift) = (fabric.sequins[index].face, fabric.sequins[index].lift)
    asked = replace(edit @swings[index].asked, 0)
    @swings[index].keep_to_aim(face, lift)
    is_pushed = @swings[index].push >= 1.0
    if lift == 0 and asked == 0 and not is_pushed { continue }

    if is_pushed and @swings[index].toward != face {
      if lift == upright {
        @go_over(edit fabric, index, edit stir)
      } else {
        @rise(edit fabric, index, asked)
      }

      stir.is_moving = true
    } else if asked > lift {
      @make_room(edit fabric, index, asked)
    } else {
      @swings[index].sink(edit fabric, index, asked, edit stir)
    }

    // One that was asked to stay up may fall as soon as it isn't.
    if fabric.sequins[index].lift != lift or asked > 0 { stir.is_moving = true }
  }
}

// Turns a pushed sequin toward upright, as fast as those that lie on it get out of its way.
fn Motion.rise(edit self, edit fabric: Fabric, index: Index, asked: Lift) {
  lift = fabric.sequins[index].lift
  goal = max(min(lift + @swings[index].push.to_int_clamped(0, upright), upright), asked)
  @ask_for_room(fabric, index, goal)

  edit swing = @swings[index]
  risen = fabric.tilt(index, min(lift + swing.thread.speed, goal)) - lift
  swing.spend(if risen > 0 { F64(risen) } else { push_lost_waiting })
  swing.fall_speed = 0.0
}

fn Motion.make_room(edit self, edit fabric: Fabric, index: Index, asked: Lift) {
  @ask_for_room(fabric, index, asked)
  _ = fabric.tilt(index, min(fabric.sequins[index].lift + shove_speed, asked))
  @swings[index].fall_speed = 0.0
}

fn Motion.ask_for_room(edit self, fabric: Fabric, index: Index, goal: Lift) {
  for at in neighbors(index) {
    if fabric.sequins[at].lies_on(fabric.sequins[index]) { @swings[at].ask(resting_on(goal)) }
  }
}

fn Motion.go_over(edit self, edit fabric: Fabric, index: Index, edit stir: Stir) {
  // Those that are clear already are asked too, or each would drop back while the other rose.
  turned = fabric.sequins[index].turned_over()
  for at in neighbors(index) {
    if fabric.sequins[at].lies_on(turned) { @swings[at].ask(clear) }
  }

  edit swing = @swings[index]
  if swing.push > swing.thread.stiffness and fabric.flip(index) {
    swing.spend(swing.thread.stiffness)
    stir.flipped.push(index)
  } else {
    swing.spend(push_lost_waiting)
  }
}

// Lets a sequin down on the side that it leans to, unless a hand or its thread is holding it up.
fn Swing.sink(edit self, edit fabric: Fabric, index: Index, asked: Lift, edit stir: Stir) {
  lift = fabric.sequins[index].lift
  is_caught = @thread.stiffness > 0.0 and lift >= on_edge
  var drop = 0
  if @push >= 1.0 {
    drop = min(@thread.speed, @push.to_int_clamped(0, upright))
    @spend(if lift == 0 { @push } else { F64(drop) })
    stir.is_moving = true
  } else if not @is_held and not is_caught {
    @fall_speed += gravity
    drop = 1 + @fall_speed.to_int_clamped(0, upright)
  }

  if fabric.tilt(index, max(lift - drop, asked)) == lift { @fall_speed = 0.0 }
}

// The most push overcomes any thread.
fn Swing.keep_to_aim(edit self, face: Face, lift: Lift) {
  if @aim is some(aim) and (face != aim or lift >= on_edge) { @push = most_push }
}

fn Swing.ask(edit self, lift: Lift) { @asked = max(@asked, lift) }
fn Swing.spend(edit self, degrees: F64) { @push = max(@push - degrees, 0.0) }
