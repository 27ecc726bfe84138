fn stroked(tool: Tool, steps: [(F64, F64)], beneath: Face = :front) -> Hand {
  var hand = Hand { tool, at: Vector {} }
  for (x, y) in steps {
    for _ in 0..30 { hand.slide(Vector { x, y }, beneath) }
  }

  hand
}

const up = (0.0, -0.5)
const down = (0.0, 0.5)
const right = (0.5, 0.0)

expect stroked(:finger, []).toward is none
expect stroked(:finger, [(0.0, 0.0)]).toward is none
expect stroked(:finger, [up], beneath: :back).toward == :back
expect stroked(:finger, [up, down]).toward == :front

test "a sideways stroke turns over what it began on, or carries on as it was going" {
  expect stroked(:finger, [right], beneath: :front).toward == :back
  expect stroked(:finger, [right], beneath: :back).toward == :front
  expect stroked(:finger, [up, right, (-0.5, 0.1)], beneath: :back).toward == :back
}

test "a slip of one pixel doesn't reverse a stroke" {
  var hand = stroked(:finger, [up, right])
  hand.slide(Vector { y: 0.3 }, :front)
  expect hand.toward == :back
}

test "a comb touches with its six teeth, and not between or beyond them" {
  comb = stroked(:comb, [])
  for x in [-17.5, -10.5, -3.5, 3.5, 10.5, 17.5] { expect comb.touch_at(Vector { x }) == 1.0 }
  for x in [-24.5, 0.0, 7.0, 24.5] { expect comb.touch_at(Vector { x }) == 0.0 }
  expect comb.touch_at(Vector { x: 3.5, y: 2.0 }) == 0.0
}

test "a comb turns square to its stroke" {
  expect stroked(:comb, [right, right, right]).axis.x.abs() < 0.05
  expect stroked(:comb, [up, down]).axis == Vector { x: 1.0 }
}
