import ./cushion { Touch, advance, sew, sew_again }
import ./fabric { Tally }
import ./fixtures {
  Gesture, along, blue_and_white, green_and_red, left_by, perform, plain_cushion, random_drawing,
  settle, sides, spot,
}

test "the drawing is known as soon as the hands lift, and a new cushion gets just that" (
  gestures: [Gesture; 6],
) {
  set_time_limit(120s)
  var cushion = plain_cushion()
  _ = advance(edit cushion, [:press(0, :palm, spot(110, 180))], 0.0)
  for gesture in gestures { _ = advance(edit cushion, gesture.touches(), 0.03) }

  resewn = sew_again(cushion, List.filled(count, blue_and_white))
  foreseen = advance(edit cushion, [:release(0), :release(1)], 0.0).drawn
  _ = settle(edit cushion)
  expect sides(cushion) == foreseen and sides(resewn) == foreseen
}

test "the drawing is known even if a comb has been holding sequins back from a wave" {
  set_time_limit(120s)
  var cushion = plain_cushion()
  _ = advance(edit cushion, [:wave(:back)], 0.0)
  for _ in 0..each(35..50) {
    _ = advance(edit cushion, along(:comb, [(55.0, 42.0), (55.0, 46.0)]), 1.0 / 60.0)
  }

  foreseen = advance(edit cushion, [], 0.0).drawn
  _ = settle(edit cushion)
  expect sides(cushion) == foreseen
}

test "a showing is never a part of the drawing, and leaves only what a pen drew meanwhile" {
  line = each(List<Touch>(), along(:pen, [(20.0, 70.0), (90.0, 70.0)]))
  wanted = left_by(line)
  var cushion = sew(List.filled(count, green_and_red), random_drawing(1))
  expect advance(edit cushion, [:start_showing], 0.0).drawn == drawing.smooth()
  perform(edit cushion, line)
  for _ in 0..20 { expect advance(edit cushion, [], 0.1).drawn == wanted }
  expect settle(edit cushion) == Tally { backs: count }

  _ = advance(edit cushion, [:end_showing], 0.0)
  for _ in 0..20 { expect advance(edit cushion, [], 0.1).drawn == wanted }
  expect sides(cushion) == wanted
}

expect left_by([:start_showing, :wave(:back), :end_showing]).all(face => face == :back)
