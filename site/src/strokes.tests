// The finger, the comb and the palm. The Pen and the Eraser are in pen.tests.
import ./cushion { Cushion, advance }
import ./fabric { Tally }
import ./fixtures { plain_cushion, settle, stroke }
import ./sequin { on_edge }
import ./stitches { count }

// The share of the sequins that lie back up, of those that are sewn between two lines down the
// middle of the cushion.
fn share_flipped(cushion: Cushion, left: F64, right: F64) -> F64 {
  var sewn = 0, flipped = 0
  for index, each in cushion.surface.fabric.sequins {
    at = cushion.surface.seats[index].position
    if not (left < at.x < right and 25.0 < at.y < 65.0) { continue }
    sewn += 1
    if each.face == :back and each.lift < on_edge { flipped += 1 }
  }

  F64(flipped) / F64(sewn)
}

test "a finger stroked up flips its own track, and leaves some standing" {
  var cushion = plain_cushion()
  tally = stroke(edit cushion, :finger, (55.0, 70.0), (55.0, 20.0))
  expect share_flipped(cushion, 52.0, 58.0) > 0.95
  expect share_flipped(cushion, 0.0, 50.4) == 0.0 and share_flipped(cushion, 59.6, 110.0) == 0.0
  expect 0 < tally.on_edge < tally.backs / 5
}

test "a stroke with the grain flips nothing" {
  var cushion = plain_cushion()
  expect stroke(edit cushion, :palm, (55.0, 20.0), (55.0, 70.0)) == Tally { fronts: count }
}

test "a palm smooths away what a finger did" {
  var cushion = plain_cushion()
  _ = stroke(edit cushion, :finger, (55.0, 70.0), (55.0, 20.0))
  expect stroke(edit cushion, :palm, (55.0, 0.0), (55.0, 88.0), frames: 60)
    == Tally { fronts: count }
}

test "a flick that takes one frame misses nothing on its way" {
  var cushion = plain_cushion()
  _ = stroke(edit cushion, :finger, (55.0, 70.0), (55.0, 20.0), frames: 1)
  expect share_flipped(cushion, 52.0, 58.0) > 0.9
}

test "a finger that creeps holds up what it has raised, so it flips its track too" {
  var cushion = plain_cushion()
  _ = advance(edit cushion, [:press(1, :finger, Vector { x: 55.0, y: 50.0 })], 0.0)
  for step in 1..=40 {
    _ = advance(edit cushion, [:drag(1, Vector { x: 55.0, y: 50.0 - 0.4 * F64(step) })], 0.1)
  }

  _ = advance(edit cushion, [:release(1)], 0.0)
  expect settle(edit cushion).backs > 40
}

test "a comb leaves stripes" {
  var cushion = plain_cushion()
  _ = stroke(edit cushion, :comb, (55.0, 70.0), (55.0, 20.0))
  expect share_flipped(cushion, 57.5, 59.5) > 0.9 and share_flipped(cushion, 64.5, 66.5) > 0.9
  expect share_flipped(cushion, 60.4, 63.6) == 0.0
}

test "a sideways stroke flips green to red, and then red to green" {
  var cushion = plain_cushion()
  flipped = stroke(edit cushion, :finger, (30.0, 44.0), (80.0, 44.0)).backs
  expect flipped > 150
  expect stroke(edit cushion, :finger, (31.0, 44.0), (80.0, 44.0)).backs < flipped / 10
}
