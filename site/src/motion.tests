import random
import ./fixtures { plain_fabric }
import ./stitches { columns }

// This one is in row 40. The two that lie on it are 54 and 55 before it.
const middle = 40 * columns + 20

data Patch { fabric: Fabric, motion: Motion }

fn patch(stiffness: F64 = 0.0) -> Patch {
  Patch {
    fabric: plain_fabric(),
    motion: Motion(List.filled(count, Thread { speed: 4, stiffness })),
  }
}

fn Patch.tick(edit self) -> Stir {
  var stir = Stir {}
  @motion.tick(edit @fabric, edit stir)
  stir
}

// Returns the sequins that flipped on the way.
fn Patch.settle(edit self) -> List<Index> {
  var flipped = List<Index>()
  for _ in 0..1000 {
    stir = @tick()
    flipped.extend(stir.flipped)
    if not stir.is_moving { return flipped }
  }

  panic("the sequins never came to rest")
}

fn Patch.pose(self, index: Index) -> (Face, Lift) {
  (@fabric.sequins[index].face, @fabric.sequins[index].lift)
}

test "a pushed sequin flips alone, and its neighbors drop back" {
  var it = patch()
  it.motion.push(middle, :back, 200.0)
  expect it.settle() == [middle]
  expect it.pose(middle) == (:back, 0)
  expect it.fabric.sequins.all(each => each.lift == 0)

  it.motion.push(middle, :front, 200.0)
  expect it.settle() == [middle]
  expect it.fabric.sequins.all(each => each.face == :front and each.lift == 0)
}

test "a sequin waits for those on top, and has lifted them clear when it goes over" {
  var it = patch()
  it.motion.push(middle, :back, 200.0)
  it.motion.push(0, :back, 200.0)
  for _ in 0..3 { _ = it.tick() }

  // Nothing lies on the top row, so it goes at its full speed.
  expect (it.pose(0), it.pose(middle)) == ((:front, 12), (:front, 6))

  while it.pose(middle).0 == :front { expect it.tick().is_moving }
  expect [it.pose(middle - 54), it.pose(middle - 55)] == [(:front, 54), (:front, 54)]
  expect it.pose(middle - 2 * 54) == (:front, 32)
  expect it.pose(middle + 54) == (:front, 0)
}

test "a sequin that's smoothed toward one that's back up lifts it, and goes under" {
  var it = patch()
  beyond = middle + 2 * columns
  for index in [middle, beyond] { it.motion.push(index, :back, 200.0) }
  expect it.settle().sorted() == [middle, beyond]

  it.motion.push(middle, :front, 200.0)
  while it.pose(middle).0 == :back { expect it.tick().is_moving }
  expect it.pose(beyond) == (:back, 54)
  expect it.settle() == [] and it.fabric.sequins.all(each => each.lift == 0)
  expect it.fabric.sequins[beyond].lies_on(it.fabric.sequins[middle])
}

test "a sequin that isn't pushed past upright falls back" {
  var it = patch()
  it.motion.push(middle, :back, 85.0)
  expect it.settle() == []
  expect it.pose(middle) == (:front, 0)
}

test "a snug thread leaves its sequin standing, until another push knocks it over" {
  var it = patch(stiffness: 100.0)
  it.motion.push(middle, :back, 150.0)
  expect it.settle() == []
  expect (it.pose(middle), it.pose(middle - 54)) == ((:front, 90), (:front, 54))

  it.motion.push(middle, :back, 150.0)
  expect it.settle() == [middle]
  expect (it.pose(middle), it.pose(middle - 54)) == ((:back, 0), (:front, 0))
}

test "a snug thread catches its sequin just when that's counted as on edge" {
  for (push, rests_at) in [(77.0, 0), (78.0, 78), (85.0, 85)] {
    var it = patch(stiffness: 100.0)
    it.motion.push(0, :back, push)
    expect it.settle() == [] and it.pose(0) == (:front, rests_at)
  }
}

test "a sequin stays raised only while it's held" {
  var it = patch()
  it.motion.hold(0, true)
  it.motion.push(0, :back, 40.0)
  _ = it.settle()
  expect it.pose(0) == (:front, 40)
  it.motion.hold(0, false)
  _ = it.settle()
  expect it.pose(0) == (:front, 0)
}

// Pushes a corner about at random, and expects it to rest with nothing raised for no reason.
fn jostle(seed: u8) {
  var rng = random.new(seed)
  threads = List.filled_by(count, _ => Thread.random(edit rng))
  var it = Patch { fabric: plain_fabric(), motion: Motion(threads) }
  for _ in 0..100 {
    index = rng.below(6) * columns + rng.below(4)
    it.motion.push(index, if rng.chance(0.5) { :front } else { :back }, 300.0 * rng.float())
    if rng.chance(0.3) { _ = it.tick() }
  }

  _ = it.settle()
  sequins = copy it.fabric.sequins
  for _ in 0..5 { expect not it.tick().is_moving }
  for index, each in sequins {
    if each.lift == 0 or (threads[index].stiffness > 0.0 and each.lift >= on_edge) { continue }
    expect sequins.any(other => each.lies_on(other) and each.lift == resting_on(other.lift))
  }
}

test "however a patch is pushed about, it comes to rest" (seed: u8) { jostle(seed) }

test "a patch isn't at rest while a sequin is only up because it was asked" { jostle(141) }
