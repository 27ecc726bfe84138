import random
import ./color { Color, hex }
import ./cushion { Cushion, Touch, advance, picture, sew }
import ./drawing
import ./dyes { dye }
import ./fixtures { every_palette, green_and_red, plain_cushion, settle, spot, stroke }
import ./lighting
import ./motion { Stir }
import ./sequin { Colors, Face, Sequin }
import ./stitches { Index }
import ./surface { tick }

// The strongest of a picture's red and green at a point of the scene.
fn face_seen(seen: Picture, at: Vector) -> Face {
  pixel = seen.pixels[(at.y * 10.0).to_int_clamped() * seen.width + (at.x * 10.0).to_int_clamped()]
  if (pixel & 0xff) > ((pixel >> 8) & 0xff) { :back } else { :front }
}

// No hand can push a single sequin, so two tests do that to a copy of the cushion's surface.
fn painted(surface: Surface, cushion: Cushion) -> Picture {
  paint(surface, Stuffing(count), cushion.quirks, Vector { x: -0.3, y: -0.3 }, 1100)
}

// Lets a sixtieth of a second pass, and returns whether anything is still moving.
fn pass_frame(edit surface: Surface) -> Bool {
  var stir = Stir {}
  for _ in 0..4 { tick(edit surface, edit stir) }
  stir.is_moving
}

test "a flipped sequin is painted above its stitch, over the neighbors that it landed on" {
  cushion = plain_cushion()
  var surface = copy cushion.surface
  index = 50 * 54 + 27
  stitch = surface.place_of(index)
  surface.motion.push(index, :back, 260.0)
  expect any _ in 0..600 { not pass_frame(edit surface) }
  expect surface.fabric.tally().backs == 1

  seen = painted(surface, cushion)
  expect (seen.width, seen.height, seen.pixels.size) == (1100, 880, 1100 * 880)
  for (x, y) in [(-0.6, -0.8), (0.6, -0.8), (0.0, -1.4)] {
    expect face_seen(seen, stitch + Vector { x, y }) == :back
  }

  expect face_seen(seen, stitch + Vector { y: 2.2 }) == :front
}

test "every sequin is painted at its own stitch in its own color, on either side" {
  set_time_limit(120s)
  var rng = random.new(5)
  channels = List.filled_by(count, _ => rng.below(3))
  primaries = [hex(0xff0000), hex(0x00ff00), hex(0x0000ff)]
  var cushion = sew(
    channels.map(at => Colors { front: primaries[at], back: primaries[(at + 1) % 3] }),
    drawing.smooth(),
  )
  for face in Face.all {
    _ = advance(edit cushion, [:wave(face)], 0.0)
    _ = settle(edit cushion)

    // This lamp is too far off to whiten any of them.
    seen = picture(cushion, Vector { x: 9.0 }, 1100)
    for index, seat in cushion.surface.seats {
      at = (seat.position + seat.down * if face == :front { 1.1 } else { -1.1 }).flat() * 10.0
      pixel = seen.pixels[at.y.to_int_clamped() * seen.width + at.x.to_int_clamped()]
      strongest = [0, 1, 2].max_by(channel => (pixel >> (8 * channel)) & 0xff)
      expect strongest == (channels[index] + Int(face)) % 3
    }
  }
}

// How far below a stitch the blue in a picture reaches, or how far above, which is negative.
fn reach_of_blue(seen: Picture, stitch: Vector) -> F64 {
  (column, row) = ((stitch.x * 10.0).to_int_clamped(), (stitch.y * 10.0).to_int_clamped())
  var reach = 0.0
  for y in row - 30..row + 30 {
    pixel = seen.pixels[y * seen.width + column]
    offset = (F64(y) + 0.5) / 10.0 - stitch.y
    is_blue = ((pixel >> 16) & 0xff) > ((pixel >> 8) & 0xff)
    if is_blue and offset.abs() > reach.abs() { reach = offset }
  }

  reach
}

test "frame by frame, a sequin is painted rising, standing on edge and falling on its other side" {
  set_time_limit(120s)
  index = 40 * 54 + 27
  var colors = List.filled(count, green_and_red)
  colors[index] = Colors { front: hex(0x0000ff), back: hex(0x0000ff) }
  cushion = sew(colors, drawing.smooth())
  var surface = copy cushion.surface, reaches = List<F64>()
  surface.motion.push(index, :back, 260.0)
  for _ in 0..20 {
    reach = reach_of_blue(painted(surface, cushion), surface.place_of(index))
    Sequin { face, lift, .. } = surface.fabric.sequins[index]
    side = if face == :front { 1.0 } else { -1.0 }
    expect reach.is_near(side * 1.7 * F64(lift).to_radians().cos(), 0.35)
    reaches.push(reach)
    _ = pass_frame(edit surface)
  }

  expect reaches[0] > 1.6 and reaches[19] < -1.6
  expect reaches.any(reach => 0.0 < reach.abs() < 0.4)
}

fn look_alike(one: Cushion, other: Cushion) -> Bool {
  picture(one, lighting.usual_lamp, 330) == picture(other, lighting.usual_lamp, 330)
}

test "no pixel or glint gives a message away, even from raised sequins, until they go over" {
  set_time_limit(120s)
  for palette in every_palette() {
    // These are letters, an emoji's own color, one that's like the backs', and no ink.
    inks: List<Color?> = [palette.lettering, hex(0x004080), palette.back.from, none]
    var lettered =
      sew(dye(palette, List.filled_by(count, index => inks[index / 9 % 4])), drawing.smooth())
    var blank = sew(dye(palette, List.filled(count, none)), drawing.smooth())
    expect look_alike(lettered, blank)

    nudge: List<Touch> = [:press(1, :palm, spot(110, 110)), :drag(1, spot(110, 105))]
    expect advance(edit lettered, nudge, 0.1) == advance(edit blank, nudge, 0.1)
    expect lettered.surface.fabric.sequins.count(each => each.lift > 30) > 50
    expect look_alike(lettered, blank)

    onward: List<Touch> = [:drag(1, spot(110, 80))]
    expect advance(edit lettered, onward, 0.1).tally == advance(edit blank, onward, 0.1).tally
    expect not look_alike(lettered, blank)
  }
}

test "a star is only put on a sequin that's dazzling in the picture" {
  seen = picture(plain_cushion(), lighting.usual_lamp, 1100)
  expect seen.glints.size > 10
  for glint in seen.glints {
    at = glint.at * 10.0
    pixel = seen.pixels[at.y.to_int_clamped() * seen.width + at.x.to_int_clamped()]

    // These sequins have no blue of their own, so any that's there is glare.
    expect ((pixel >> 16) & 0xff) > 40
  }
}

test "after strokes that cross, no sequin is painted over one that lies on it" {
  var cushion = plain_cushion()
  _ = stroke(edit cushion, :comb, (30.0, 75.0), (70.0, 15.0))
  _ = stroke(edit cushion, :comb, (30.0, 15.0), (80.0, 70.0))
  _ = stroke(edit cushion, :finger, (15.0, 50.0), (95.0, 40.0))

  sequins = cushion.surface.fabric.sequins
  var is_painted = List.filled(count, false)
  for index in layers.from_the_top(sequins) {
    is_painted[index] = true
    for at in stitches.neighbors(index) {
      expect is_painted[at] or not sequins[at].lies_on(sequins[index])
    }
  }
}

// Each pair of sequins that overlap and lie flat, with the one that's painted on top first.
fn flat_overlaps_as_painted(sequins: [Sequin]) -> Set<(Index, Index)> {
  var pairs = Set<(Index, Index)>(), is_painted = List.filled(count, false)
  for index in layers.from_the_top(sequins) {
    is_painted[index] = true
    for at in stitches.neighbors(index) {
      (one, other) = (sequins[index], sequins[at])
      if is_painted[at] or one.lift > 0 or other.lift > 0 { continue }
      if one.lies_on(other) or other.lies_on(one) { pairs.add((index, at)) }
    }
  }

  pairs
}

test "sequins that lie flat don't trade places in the picture as a palm crosses other strokes" {
  set_time_limit(120s)
  var cushion = plain_cushion()
  _ = stroke(edit cushion, :comb, (30.0, 75.0), (70.0, 15.0))
  _ = stroke(edit cushion, :palm, (15.0, 50.0), (95.0, 40.0))
  _ = advance(edit cushion, [:press(1, :palm, Vector { x: 20.0, y: 25.0 })], 0.0)
  for frame in 1..=40 {
    before = flat_overlaps_as_painted(cushion.surface.fabric.sequins)
    to = Vector { x: 20.0 + 2.0 * F64(frame), y: 25.0 + 1.3 * F64(frame) }
    _ = advance(edit cushion, [:drag(1, to)], 1.0 / 60.0)
    after = flat_overlaps_as_painted(cushion.surface.fabric.sequins)
    expect before.count(((upper, lower)) => after.has((lower, upper))) == 0
  }
}
