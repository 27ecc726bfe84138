import ./fixtures { plain_fabric }

// The first sequin of the second row lies under the first two of the top row.
const under = 54

test "a sequin can't rise until both that lie on it have" {
  var fabric = plain_fabric()
  expect fabric.tilt(under, upright) == 1
  expect fabric.tilt(0, 30) == 30
  expect fabric.tilt(under, upright) == 1
  expect fabric.tilt(1, 54) == 54
  expect fabric.tilt(under, upright) == 51
}

fn with_one_standing() -> Fabric {
  var fabric = plain_fabric()
  for index in [0, 1, under] { _ = fabric.tilt(index, upright) }
  fabric
}

test "a sequin can't fall through the one that it rests on" {
  var fabric = with_one_standing()
  expect fabric.tilt(0, 0) == 54
}

test "a sequin goes over only from upright" {
  var fabric = plain_fabric()
  _ = fabric.tilt(0, 89)
  expect not fabric.flip(0)
  _ = fabric.tilt(0, 90)
  expect fabric.flip(0)
  expect (fabric.sequins[0].face, fabric.sequins[0].lift) == (:back, 90)
}

test "a sequin that has gone over lies on top, and waits for room to go back" {
  var fabric = with_one_standing()
  expect fabric.flip(under)
  for index in [0, 1, under] { expect fabric.tilt(index, 0) == 0 }
  expect fabric.tilt(0, upright) == 1

  expect fabric.tilt(under, upright) == upright
  expect not fabric.flip(under)
  for index in [0, 1] { expect fabric.tilt(index, clear) == clear }
  expect fabric.flip(under)
}

test "a sequin on edge is counted as neither color" {
  var fabric = with_one_standing()
  expect fabric.tally() == Tally { fronts: 4425, backs: 0, on_edge: 3 }
  expect fabric.flip(under) and fabric.tilt(under, 77) == 77
  expect fabric.tally() == Tally { fronts: 4425, backs: 1, on_edge: 2 }
}
