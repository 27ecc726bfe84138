import ./fixtures {
  Gesture, along, green_and_red, plain_cushion, random_drawing, ring, settle, sides, spot,
}

test "a cushion that's sewn with a drawing is at rest in it" {
  var cushion = sew(List.filled(count, green_and_red), random_drawing(1))
  report = advance(edit cushion, [], 1.0 / 60.0)
  expect not report.is_moving and report.drawn == random_drawing(1)
  expect sides(cushion) == random_drawing(1)
}

test "the sequins swing just as fast at any frame rate, even when frames are shorter than ticks" {
  set_time_limit(120s)
  after_a_while = [16, 128, 512].map(rate => {
    var cushion = plain_cushion()
    _ = advance(edit cushion, [:wave(:back)], 0.0)
    for _ in 0..rate / 4 { expect advance(edit cushion, [], 1.0 / F64(rate)).is_moving }
    copy cushion.surface.fabric.sequins
  })

  expect after_a_while[0].any(each => each.face == :back)
  expect after_a_while.all(sequins => sequins == after_a_while[0])
}

test "whatever two hands do at once, it settles, and a wave turns every sequin" (
  gestures: [Gesture; 12],
  last: Face,
) {
  set_time_limit(120s)
  var cushion = plain_cushion()
  for gesture in gestures { _ = advance(edit cushion, gesture.touches(), 0.03) }

  expect advance(edit cushion, [:release(0), :release(1)], 0.0).hands.is_empty()
  _ = settle(edit cushion)
  _ = advance(edit cushion, [:wave(last)], 0.0)
  expect settle(edit cushion)
    == if last == :front { Tally { fronts: count } } else { Tally { backs: count } }
}

test "a wave turns every sequin even if others are still swinging, and hands rest on them" (
  gestures: [Gesture; 8],
  last: Face,
) {
  set_time_limit(120s)
  var cushion = plain_cushion()
  _ = advance(edit cushion, [:press(0, :palm, spot(110, 180)), :press(1, :comb, spot(60, 60))], 0.0)
  for gesture in gestures { _ = advance(edit cushion, gesture.touches(), 0.05) }

  _ = advance(edit cushion, [:wave(last)], 2.0)
  _ = advance(edit cushion, [:release(0), :release(1)], 0.0)
  _ = settle(edit cushion)
  expect cushion.surface.fabric.sequins.all(each => each.face == last and each.lift == 0)
}

// Lets one tick pass, and checks what each sequin did in it. Returns how many went over.
fn watch_tick(edit cushion: Cushion, touches: [Touch]) -> Int {
  before = copy cushion.surface.fabric.sequins
  report = advance(edit cushion, touches, 1.0 / ticks_per_second)
  var flips = List<Flip>()
  for index, now in cushion.surface.fabric.sequins {
    was = before[index]
    if now == was { continue }
    expect (now.colors, now.stitch) == (was.colors, was.stitch)
    expect (now.lift - was.lift).abs() <= 6
    if now.face == was.face { continue }

    expect (was.lift, now.lift) == (90, 90)
    color = if now.face == :back { green_and_red.back } else { green_and_red.front }
    flips.push(Flip { at: cushion.surface.seats[index].position.flat(), face: now.face, color })
  }

  expect report.flips == flips
  flips.size
}

test "tick by tick, under hands and waves at once, each sequin swings and reports its flips" {
  set_time_limit(120s)
  var cushion = plain_cushion()
  (left, right) = (spot(60, 110), spot(160, 110))
  turns: List<List<Touch>> = [
    [:press(0, :palm, left), :drag(0, spot(80, 10)), :press(1, :comb, right)],
    [:wave(:back), :drag(1, spot(100, 20))],
    [:wave(:front), :drag(0, left), :release(1)],
    [:drag(0, right), :release(0)],
    along(:pen, ring()) + along(:eraser, [(55.0, 10.0), (55.0, 80.0)]),
    [:undo, :undo, :undo],
    [:redo, :redo],
  ]

  for touches in turns {
    var flipped = watch_tick(edit cushion, touches)
    for _ in 0..60 { flipped += watch_tick(edit cushion, []) }
    expect flipped > 100
  }
}
