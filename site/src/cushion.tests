import ./color { hex }
import ./dyes { dye }
import ./fixtures {
  Gesture, along, blue_and_white, every_palette, green_and_red, left_by, perform, plain_cushion,
  random_drawing, ring, settle, sides, spot, stroke,
}
import ./layers
import ./lighting
import ./sequin { Sequin, on_edge }

// The share of the sequins that lie back up, of those that are sewn between two lines down the
// middle of the cushion.
fn share_flipped(cushion: Cushion, left: F64, right: F64) -> F64 {
  var sewn = 0, flipped = 0
  for index, each in cushion.surface.fabric.sequins {
    at = cushion.surface.seats[index].position
    if not (left < at.x < right and 25.0 < at.y < 65.0) { continue }
    sewn += 1
    if each.face == :back and each.lift < on_edge { flipped += 1 }
  }

  F64(flipped) / F64(sewn)
}

test "a finger stroked up flips its own track, and leaves some standing" {
  var cushion = plain_cushion()
  tally = stroke(edit cushion, :finger, (55.0, 70.0), (55.0, 20.0))
  expect share_flipped(cushion, 52.0, 58.0) > 0.95
  expect share_flipped(cushion, 0.0, 50.4) == 0.0 and share_flipped(cushion, 59.6, 110.0) == 0.0
  expect 0 < tally.on_edge < tally.backs / 5
}

test "a stroke with the grain flips nothing" {
  var cushion = plain_cushion()
  expect stroke(edit cushion, :palm, (55.0, 20.0), (55.0, 70.0)) == Tally { fronts: count }
}

test "a palm smooths away what a finger did" {
  var cushion = plain_cushion()
  _ = stroke(edit cushion, :finger, (55.0, 70.0), (55.0, 20.0))
  expect stroke(edit cushion, :palm, (55.0, 0.0), (55.0, 88.0), frames: 60)
    == Tally { fronts: count }
}

test "a flick that takes one frame misses nothing on its way" {
  var cushion = plain_cushion()
  _ = stroke(edit cushion, :finger, (55.0, 70.0), (55.0, 20.0), frames: 1)
  expect share_flipped(cushion, 52.0, 58.0) > 0.9
}

test "a finger that creeps holds up what it has raised, so it flips its track too" {
  var cushion = plain_cushion()
  _ = advance(edit cushion, [:press(1, :finger, Vector { x: 55.0, y: 50.0 })], 0.0)
  for step in 1..=40 {
    _ = advance(edit cushion, [:drag(1, Vector { x: 55.0, y: 50.0 - 0.4 * F64(step) })], 0.1)
  }

  _ = advance(edit cushion, [:release(1)], 0.0)
  expect settle(edit cushion).backs > 40
}

test "the sequins swing just as fast at any frame rate, even when frames are shorter than ticks" {
  set_time_limit(120s)
  after_a_while = [16, 128, 512].map(rate => {
    var cushion = plain_cushion()
    _ = advance(edit cushion, [:wave(:back)], 0.0)
    for _ in 0..rate / 4 { expect advance(edit cushion, [], 1.0 / F64(rate)).is_moving }
    copy cushion.surface.fabric.sequins
  })

  expect after_a_while[0].any(each => each.face == :back)
  expect after_a_while.all(sequins => sequins == after_a_while[0])
}

test "a comb leaves stripes" {
  var cushion = plain_cushion()
  _ = stroke(edit cushion, :comb, (55.0, 70.0), (55.0, 20.0))
  expect share_flipped(cushion, 57.5, 59.5) > 0.9 and share_flipped(cushion, 64.5, 66.5) > 0.9
  expect share_flipped(cushion, 60.4, 63.6) == 0.0
}

test "a sideways stroke flips green to red, and then red to green" {
  var cushion = plain_cushion()
  flipped = stroke(edit cushion, :finger, (30.0, 44.0), (80.0, 44.0)).backs
  expect flipped > 150
  expect stroke(edit cushion, :finger, (31.0, 44.0), (80.0, 44.0)).backs < flipped / 10
}

test "whatever two hands do at once, it settles, and a wave turns every sequin" (
  gestures: [Gesture; 12],
  last: Face,
) {
  set_time_limit(120s)
  var cushion = plain_cushion()
  for gesture in gestures { _ = advance(edit cushion, gesture.touches(), 0.03) }

  expect advance(edit cushion, [:release(0), :release(1)], 0.0).hands.is_empty()
  _ = settle(edit cushion)
  _ = advance(edit cushion, [:wave(last)], 0.0)
  expect settle(edit cushion)
    == if last == :front { Tally { fronts: count } } else { Tally { backs: count } }
}

test "a wave turns every sequin even if others are still swinging, and hands rest on them" (
  gestures: [Gesture; 8],
  last: Face,
) {
  set_time_limit(120s)
  var cushion = plain_cushion()
  _ = advance(edit cushion, [:press(0, :palm, spot(110, 180)), :press(1, :comb, spot(60, 60))], 0.0)
  for gesture in gestures { _ = advance(edit cushion, gesture.touches(), 0.05) }

  _ = advance(edit cushion, [:wave(last)], 2.0)
  _ = advance(edit cushion, [:release(0), :release(1)], 0.0)
  _ = settle(edit cushion)
  expect cushion.surface.fabric.sequins.all(each => each.face == last and each.lift == 0)
}

// Lets one tick pass, and checks what each sequin did in it. Returns how many went over.
fn watch_tick(edit cushion: Cushion, touches: [Touch]) -> Int {
  before = copy cushion.surface.fabric.sequins
  report = advance(edit cushion, touches, 1.0 / ticks_per_second)
  var flips = List<Flip>()
  for index, now in cushion.surface.fabric.sequins {
    was = before[index]
    if now == was { continue }
    expect (now.colors, now.stitch) == (was.colors, was.stitch)
    expect (now.lift - was.lift).abs() <= 6
    if now.face == was.face { continue }

    expect (was.lift, now.lift) == (90, 90)
    color = if now.face == :back { green_and_red.back } else { green_and_red.front }
    flips.push(Flip { at: cushion.surface.seats[index].position.flat(), face: now.face, color })
  }

  expect report.flips == flips
  flips.size
}

test "tick by tick, under hands and waves at once, each sequin swings and reports its flips" {
  set_time_limit(120s)
  var cushion = plain_cushion()
  (left, right) = (spot(60, 110), spot(160, 110))
  turns: List<List<Touch>> = [
    [:press(0, :palm, left), :drag(0, spot(80, 10)), :press(1, :comb, right)],
    [:wave(:back), :drag(1, spot(100, 20))],
    [:wave(:front), :drag(0, left), :release(1)],
    [:drag(0, right), :release(0)],
    along(:pen, ring()) + along(:eraser, [(55.0, 10.0), (55.0, 80.0)]),
    [:undo, :undo, :undo],
    [:redo, :redo],
  ]

  for touches in turns {
    var flipped = watch_tick(edit cushion, touches)
    for _ in 0..60 { flipped += watch_tick(edit cushion, []) }
    expect flipped > 100
  }
}

fn Cushion.side_near(self, x: F64, y: F64) -> Face { @surface.face_near(Vector { x, y }) }

// The number of separate patches that show this side.
fn patches(faces: [Face], face: Face) -> Int {
  var is_seen = faces.map(each => each != face), found = 0
  for start in 0..count {
    if is_seen[start] { continue }
    found += 1
    var waiting: List<Index> = [start]
    while waiting.pop() is some(index) {
      for at in stitches.neighbors(index) {
        is_adjacent = stitches.are_adjacent(stitches.stitch_at(index), stitches.stitch_at(at))
        if is_adjacent and not replace(edit is_seen[at], true) { waiting.push(at) }
      }
    }
  }

  found
}

test "the pen draws a closed ring, an A and a dot, and the eraser cuts the ring in two" {
  var cushion = plain_cushion()
  perform(edit cushion, along(:pen, ring()))
  _ = settle(edit cushion)

  // The fronts inside the ring are cut off from the rest.
  expect (patches(sides(cushion), :back), patches(sides(cushion), :front)) == (1, 2)

  perform(edit cushion, along(:pen, [(62.0, 66.0), (78.0, 20.0), (94.0, 66.0)]))
  perform(edit cushion, along(:pen, [(68.0, 50.0), (88.0, 50.0)]))
  perform(edit cushion, along(:pen, [(55.0, 75.0)]))
  expect settle(edit cushion).on_edge == 0
  on_the_rest = [(63.0, 63.0), (93.0, 63.0), (78.0, 21.0), (78.0, 50.0), (55.0, 75.0)]
  expect (ring() + on_the_rest).all(((x, y)) => cushion.side_near(x, y) == :back)

  drawn = sides(cushion)
  expect patches(drawn, :back) == 3

  perform(edit cushion, along(:eraser, [(30.0, 70.0), (30.0, 18.0)]))
  expect settle(edit cushion).on_edge == 0
  expect patches(sides(cushion), :back) == 4
  expect (cushion.side_near(30.0, 27.0), cushion.side_near(30.0, 61.0)) == (:front, :front)
  expect every index, face in sides(cushion) { face == :front or drawn[index] == :back }
}

expect left_by(along(:pen, ring())) == left_by(along(:pen, ring().reversed()))

test "a pen's line is unbroken, and the same in one jump as in many the other way" (
  from: (u8, u8),
  to: (u8, u8),
) {
  set_time_limit(120s)

  // These are all on the cloth.
  place = [from, to].map(((x, y)) => Vector { x: 9.0 + 0.36 * F64(x), y: 9.0 + 0.27 * F64(y) })
  path = List.filled_by(9, step => place[0] + (place[1] - place[0]) * (F64(step) / 8.0))
  line = left_by(along(:pen, [path[8], path[0]].map(at => (at.x, at.y))))
  expect patches(line, :back) == 1
  expect line == left_by(along(:pen, path.map(at => (at.x, at.y))))
}

fn backs_left_by(tool: Tool, path: [(F64, F64)]) -> Int {
  left_by(along(tool, path)).count(face => face == :back)
}

test "the pen is about as wide as a tooth's track, and the eraser just covers a finger's" {
  path = [(52.0, 70.0), (58.0, 20.0)]
  tooth = F64(backs_left_by(:comb, path)) / 6.0
  expect F64(backs_left_by(:pen, path)).is_near(tooth, 0.2 * tooth)

  var cushion = plain_cushion()
  perform(edit cushion, along(:finger, path))
  expect settle(edit cushion).on_edge > 0
  perform(edit cushion, along(:eraser, path))
  expect settle(edit cushion) == Tally { fronts: count }

  // The track is 9.2 by 50 with round ends, and there's a sequin to every 2.2 square units.
  perform(edit cushion, [:wave(:back)])
  _ = settle(edit cushion)
  perform(edit cushion, along(:eraser, path))
  expect 230 < settle(edit cushion).fronts < 250
}

test "the pen and the eraser lay flat all that they touch, even if it's swinging or on edge" {
  (tool, face) = each((Tool.pen, Face.back), (Tool.eraser, Face.front))
  var cushion = plain_cushion()
  perform(edit cushion, along(:palm, [(55.0, 70.0), (55.0, 20.0)]))
  if each(false, true) { expect settle(edit cushion).on_edge > 10 }

  perform(edit cushion, along(tool, [(44.0, 15.0), (44.0, 75.0)]))
  _ = settle(edit cushion)
  for index, seat in cushion.surface.seats {
    if (seat.position.x - 44.0).abs() < 1.6 and 15.0 < seat.position.y < 75.0 {
      expect cushion.surface.fabric.sequins[index].face == face
      expect cushion.surface.fabric.sequins[index].lift < on_edge
    }
  }
}

test "a wave leaves a line that's drawn ahead of it, and the next wave doesn't" {
  line = along(:pen, [(20.0, 70.0), (90.0, 70.0)])
  expect left_by([:wave(:front)] + line) == left_by(line)
  expect left_by(line + [:wave(:front)]) == left_by([])
}

test "a finger smooths a pen's line as it would its own" {
  line = along(:pen, [(55.0, 30.0), (55.0, 60.0)])
  expect left_by(line + along(:finger, [(55.0, 15.0), (55.0, 75.0)])) == left_by([])
}

// The strongest of a picture's red and green at a point of the scene.
fn face_seen(seen: Picture, at: Vector) -> Face {
  pixel = seen.pixels[(at.y * 10.0).to_int_clamped() * seen.width + (at.x * 10.0).to_int_clamped()]
  if (pixel & 0xff) > ((pixel >> 8) & 0xff) { :back } else { :front }
}

test "a flipped sequin is painted above its stitch, over the neighbors that it landed on" {
  var cushion = plain_cushion()
  index = 50 * 54 + 27
  stitch = cushion.surface.seats[index].position.flat()
  cushion.surface.motion.push(index, :back, 260.0)
  expect settle(edit cushion).backs == 1

  seen = picture(cushion, Vector { x: -0.3, y: -0.3 }, 1100)
  expect (seen.width, seen.height, seen.pixels.size) == (1100, 880, 1100 * 880)
  for (x, y) in [(-0.6, -0.8), (0.6, -0.8), (0.0, -1.4)] {
    expect face_seen(seen, stitch + Vector { x, y }) == :back
  }

  expect face_seen(seen, stitch + Vector { y: 2.2 }) == :front
}

test "every sequin is painted at its own stitch in its own color, on either side" {
  set_time_limit(120s)
  var rng = random.new(5)
  channels = List.filled_by(count, _ => rng.below(3))
  primaries = [hex(0xff0000), hex(0x00ff00), hex(0x0000ff)]
  var cushion = sew(
    channels.map(at => Colors { front: primaries[at], back: primaries[(at + 1) % 3] }),
    drawing.smooth(),
  )
  for face in Face.all {
    _ = advance(edit cushion, [:wave(face)], 0.0)
    _ = settle(edit cushion)

    // This lamp is too far off to whiten any of them.
    seen = picture(cushion, Vector { x: 9.0 }, 1100)
    for index, seat in cushion.surface.seats {
      at = (seat.position + seat.down * if face == :front { 1.1 } else { -1.1 }).flat() * 10.0
      pixel = seen.pixels[at.y.to_int_clamped() * seen.width + at.x.to_int_clamped()]
      strongest = [0, 1, 2].max_by(channel => (pixel >> (8 * channel)) & 0xff)
      expect strongest == (channels[index] + Int(face)) % 3
    }
  }
}

// How far below a stitch the blue in a picture reaches, or how far above, which is negative.
fn reach_of_blue(seen: Picture, stitch: Vector) -> F64 {
  (column, row) = ((stitch.x * 10.0).to_int_clamped(), (stitch.y * 10.0).to_int_clamped())
  var reach = 0.0
  for y in row - 30..row + 30 {
    pixel = seen.pixels[y * seen.width + column]
    offset = (F64(y) + 0.5) / 10.0 - stitch.y
    is_blue = ((pixel >> 16) & 0xff) > ((pixel >> 8) & 0xff)
    if is_blue and offset.abs() > reach.abs() { reach = offset }
  }

  reach
}

test "frame by frame, a sequin is painted rising, standing on edge and falling on its other side" {
  set_time_limit(120s)
  index = 40 * 54 + 27
  var colors = List.filled(count, green_and_red)
  colors[index] = Colors { front: hex(0x0000ff), back: hex(0x0000ff) }
  var cushion = sew(colors, drawing.smooth()), reaches = List<F64>()
  cushion.surface.motion.push(index, :back, 260.0)
  for _ in 0..20 {
    seen = picture(cushion, Vector { x: -0.3, y: -0.3 }, 1100)
    reach = reach_of_blue(seen, cushion.surface.seats[index].position.flat())
    Sequin { face, lift, .. } = cushion.surface.fabric.sequins[index]
    side = if face == :front { 1.0 } else { -1.0 }
    expect reach.is_near(side * 1.7 * F64(lift).to_radians().cos(), 0.35)
    reaches.push(reach)
    _ = advance(edit cushion, [], 1.0 / 60.0)
  }

  expect reaches[0] > 1.6 and reaches[19] < -1.6
  expect reaches.any(reach => 0.0 < reach.abs() < 0.4)
}

fn look_alike(one: Cushion, other: Cushion) -> Bool {
  picture(one, lighting.usual_lamp, 330) == picture(other, lighting.usual_lamp, 330)
}

test "no pixel or glint gives a message away, even from raised sequins, until they go over" {
  set_time_limit(120s)
  for palette in every_palette() {
    // These are letters, an emoji's own color, one that's like the backs', and no ink.
    inks: List<Color?> = [palette.lettering, hex(0x004080), palette.back.from, none]
    var lettered =
      sew(dye(palette, List.filled_by(count, index => inks[index / 9 % 4])), drawing.smooth())
    var blank = sew(dye(palette, List.filled(count, none)), drawing.smooth())
    expect look_alike(lettered, blank)

    nudge: List<Touch> = [:press(1, :palm, spot(110, 110)), :drag(1, spot(110, 105))]
    expect advance(edit lettered, nudge, 0.1) == advance(edit blank, nudge, 0.1)
    expect lettered.surface.fabric.sequins.count(each => each.lift > 30) > 50
    expect look_alike(lettered, blank)

    onward: List<Touch> = [:drag(1, spot(110, 80))]
    expect advance(edit lettered, onward, 0.1).tally == advance(edit blank, onward, 0.1).tally
    expect not look_alike(lettered, blank)
  }
}

test "a star is only put on a sequin that's dazzling in the picture" {
  seen = picture(plain_cushion(), lighting.usual_lamp, 1100)
  expect seen.glints.size > 10
  for glint in seen.glints {
    at = glint.at * 10.0
    pixel = seen.pixels[at.y.to_int_clamped() * seen.width + at.x.to_int_clamped()]

    // These sequins have no blue of their own, so any that's there is glare.
    expect ((pixel >> 16) & 0xff) > 40
  }
}

test "after strokes that cross, no sequin is painted over one that lies on it" {
  var cushion = plain_cushion()
  _ = stroke(edit cushion, :comb, (30.0, 75.0), (70.0, 15.0))
  _ = stroke(edit cushion, :comb, (30.0, 15.0), (80.0, 70.0))
  _ = stroke(edit cushion, :finger, (15.0, 50.0), (95.0, 40.0))

  sequins = cushion.surface.fabric.sequins
  var is_painted = List.filled(count, false)
  for index in layers.from_the_top(sequins) {
    is_painted[index] = true
    for at in stitches.neighbors(index) {
      expect is_painted[at] or not sequins[at].lies_on(sequins[index])
    }
  }
}

// Each pair of sequins that overlap and lie flat, with the one that's painted on top first.
fn flat_overlaps_as_painted(sequins: [Sequin]) -> Set<(Index, Index)> {
  var pairs = Set<(Index, Index)>(), is_painted = List.filled(count, false)
  for index in layers.from_the_top(sequins) {
    is_painted[index] = true
    for at in stitches.neighbors(index) {
      (one, other) = (sequins[index], sequins[at])
      if is_painted[at] or one.lift > 0 or other.lift > 0 { continue }
      if one.lies_on(other) or other.lies_on(one) { pairs.add((index, at)) }
    }
  }

  pairs
}

test "sequins that lie flat don't trade places in the picture as a palm crosses other strokes" {
  set_time_limit(120s)
  var cushion = plain_cushion()
  _ = stroke(edit cushion, :comb, (30.0, 75.0), (70.0, 15.0))
  _ = stroke(edit cushion, :palm, (15.0, 50.0), (95.0, 40.0))
  _ = advance(edit cushion, [:press(1, :palm, Vector { x: 20.0, y: 25.0 })], 0.0)
  for frame in 1..=40 {
    before = flat_overlaps_as_painted(cushion.surface.fabric.sequins)
    to = Vector { x: 20.0 + 2.0 * F64(frame), y: 25.0 + 1.3 * F64(frame) }
    _ = advance(edit cushion, [:drag(1, to)], 1.0 / 60.0)
    after = flat_overlaps_as_painted(cushion.surface.fabric.sequins)
    expect before.count(((upper, lower)) => after.has((lower, upper))) == 0
  }
}

test "a cushion that's sewn with a drawing is at rest in it" {
  var cushion = sew(List.filled(count, green_and_red), random_drawing(1))
  report = advance(edit cushion, [], 1.0 / 60.0)
  expect not report.is_moving and report.drawn == random_drawing(1)
  expect sides(cushion) == random_drawing(1)
}

test "the drawing is known as soon as the hands lift, and a new cushion gets just that" (
  gestures: [Gesture; 6],
) {
  set_time_limit(120s)
  var cushion = plain_cushion()
  _ = advance(edit cushion, [:press(0, :palm, spot(110, 180))], 0.0)
  for gesture in gestures { _ = advance(edit cushion, gesture.touches(), 0.03) }

  resewn = sew_again(cushion, List.filled(count, blue_and_white))
  foreseen = advance(edit cushion, [:release(0), :release(1)], 0.0).drawn
  _ = settle(edit cushion)
  expect sides(cushion) == foreseen and sides(resewn) == foreseen
}

test "a showing is never a part of the drawing, and leaves only what a pen drew meanwhile" {
  line = each(List<Touch>(), along(:pen, [(20.0, 70.0), (90.0, 70.0)]))
  wanted = left_by(line)
  var cushion = sew(List.filled(count, green_and_red), random_drawing(1))
  expect advance(edit cushion, [:start_showing], 0.0).drawn == drawing.smooth()
  perform(edit cushion, line)
  for _ in 0..20 { expect advance(edit cushion, [], 0.1).drawn == wanted }
  expect settle(edit cushion) == Tally { backs: count }

  _ = advance(edit cushion, [:end_showing], 0.0)
  for _ in 0..20 { expect advance(edit cushion, [], 0.1).drawn == wanted }
  expect sides(cushion) == wanted
}

expect left_by([:start_showing, :wave(:back), :end_showing]).all(face => face == :back)

test "the drawing is known even if a comb has been holding sequins back from a wave" {
  set_time_limit(120s)
  var cushion = plain_cushion()
  _ = advance(edit cushion, [:wave(:back)], 0.0)
  for _ in 0..each(35..50) {
    _ = advance(edit cushion, along(:comb, [(55.0, 42.0), (55.0, 46.0)]), 1.0 / 60.0)
  }

  foreseen = advance(edit cushion, [], 0.0).drawn
  _ = settle(edit cushion)
  expect sides(cushion) == foreseen
}
