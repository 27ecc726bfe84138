import ./fixtures { plain_fabric }
import ./sequin { upright }

test "a sequin that has gone over comes before those that it landed on" {
  var fabric = plain_fabric()
  for index in [0, 1, 54] { _ = fabric.tilt(index, upright) }
  expect from_the_top(fabric.sequins)[..3] == [0, 1, 2]

  expect fabric.flip(54)
  order = from_the_top(fabric.sequins)
  expect order[..3] == [54, 0, 1]
  expect order.sorted() == List.filled_by(count, index => index)
}
