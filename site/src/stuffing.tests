import ./hand { Tool }
import ./pillow

// These are the stitch at the middle of the cushion, and one that's four columns to its right.
const middle = 40 * 54 + 27
const beside = middle + 4

fn hand_on(tool: Tool, index: Int) -> Hand {
  Hand { tool, at: pillow.seats()[index].position.flat() }
}

fn come_to_rest(edit stuffing: Stuffing, hands: [Hand], seconds: F64 = 1.0 / 30.0) {
  seats = pillow.seats()
  expect any _ in 0..200 { not stuffing.advance(seats, hands, seconds) }
}

test "a finger makes a dent that slopes toward it, and that fills out afterward" {
  var stuffing = Stuffing(4428)
  come_to_rest(edit stuffing, [hand_on(:finger, middle)])
  expect stuffing.dent(middle).depth.is_near(Tool.finger.dent_depth, 0.05)
  expect 0.0 < stuffing.dent(beside).depth < stuffing.dent(middle).depth
  expect stuffing.dent(beside).slope.x < -0.1
  expect stuffing.dent(0) == Dent {}

  come_to_rest(edit stuffing, [])
  expect stuffing.dent(middle).depth.abs() <= 0.02
}

test "ten fingers in one place press no deeper than one, even at ten frames a second" {
  var stuffing = Stuffing(4428)
  come_to_rest(edit stuffing, List.filled(10, hand_on(:finger, middle)), seconds: 0.1)
  expect stuffing.dent(middle).depth.is_near(Tool.finger.dent_depth, 0.05)
}

test "the seam doesn't give" {
  var stuffing = Stuffing(4428)
  come_to_rest(edit stuffing, [hand_on(:palm, 27)])
  expect stuffing.dent(27).depth < 0.1 and stuffing.dent(27 + 10 * 54).depth > 1.0
}
