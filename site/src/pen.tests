// The Pen and the Eraser.
import ./cushion { Cushion }
import ./fabric { Tally }
import ./fixtures { along, left_by, perform, plain_cushion, ring, settle, sides }
import ./hand { Tool }
import ./sequin { Face, on_edge }
import ./stitches { Index, count }
import ./vector { Vector }

fn side_near(cushion: Cushion, x: F64, y: F64) -> Face {
  cushion.surface.face_near(Vector { x, y })
}

// The number of separate patches that show this side.
fn patches(faces: [Face], face: Face) -> Int {
  var is_seen = faces.map(each => each != face), found = 0
  for start in 0..count {
    if is_seen[start] { continue }
    found += 1
    var waiting: List<Index> = [start]
    while waiting.pop() is some(index) {
      for at in stitches.neighbors(index) {
        is_adjacent = stitches.are_adjacent(stitches.stitch_at(index), stitches.stitch_at(at))
        if is_adjacent and not replace(edit is_seen[at], true) { waiting.push(at) }
      }
    }
  }

  found
}

test "the pen draws a closed ring, an A and a dot, and the eraser cuts the ring in two" {
  var cushion = plain_cushion()
  perform(edit cushion, along(:pen, ring()))
  _ = settle(edit cushion)

  // The fronts inside the ring are cut off from the rest.
  expect (patches(sides(cushion), :back), patches(sides(cushion), :front)) == (1, 2)

  perform(edit cushion, along(:pen, [(62.0, 66.0), (78.0, 20.0), (94.0, 66.0)]))
  perform(edit cushion, along(:pen, [(68.0, 50.0), (88.0, 50.0)]))
  perform(edit cushion, along(:pen, [(55.0, 75.0)]))
  expect settle(edit cushion).on_edge == 0
  on_the_rest = [(63.0, 63.0), (93.0, 63.0), (78.0, 21.0), (78.0, 50.0), (55.0, 75.0)]
  expect (ring() + on_the_rest).all(((x, y)) => side_near(cushion, x, y) == :back)

  drawn = sides(cushion)
  expect patches(drawn, :back) == 3

  perform(edit cushion, along(:eraser, [(30.0, 70.0), (30.0, 18.0)]))
  expect settle(edit cushion).on_edge == 0
  expect patches(sides(cushion), :back) == 4
  expect (side_near(cushion, 30.0, 27.0), side_near(cushion, 30.0, 61.0)) == (:front, :front)
  expect every index, face in sides(cushion) { face == :front or drawn[index] == :back }
}

expect left_by(along(:pen, ring())) == left_by(along(:pen, ring().reversed()))

test "a pen's line is unbroken, and the same in one jump as in many the other way" (
  from: (u8, u8),
  to: (u8, u8),
) {
  set_time_limit(120s)

  // These are all on the cloth.
  place = [from, to].map(((x, y)) => Vector { x: 9.0 + 0.36 * F64(x), y: 9.0 + 0.27 * F64(y) })
  path = List.filled_by(9, step => place[0] + (place[1] - place[0]) * (F64(step) / 8.0))
  line = left_by(along(:pen, [path[8], path[0]].map(at => (at.x, at.y))))
  expect patches(line, :back) == 1
  expect line == left_by(along(:pen, path.map(at => (at.x, at.y))))
}

fn backs_left_by(tool: Tool, path: [(F64, F64)]) -> Int {
  left_by(along(tool, path)).count(face => face == :back)
}

test "the pen is about as wide as a tooth's track, and the eraser just covers a finger's" {
  path = [(52.0, 70.0), (58.0, 20.0)]
  tooth = F64(backs_left_by(:comb, path)) / 6.0
  expect F64(backs_left_by(:pen, path)).is_near(tooth, 0.2 * tooth)

  var cushion = plain_cushion()
  perform(edit cushion, along(:finger, path))
  expect settle(edit cushion).on_edge > 0
  perform(edit cushion, along(:eraser, path))
  expect settle(edit cushion) == Tally { fronts: count }

  // The track is 9.2 by 50 with round ends, and there's a sequin to every 2.2 square units.
  perform(edit cushion, [:wave(:back)])
  _ = settle(edit cushion)
  perform(edit cushion, along(:eraser, path))
  expect 230 < settle(edit cushion).fronts < 250
}

test "the pen and the eraser lay flat all that they touch, even if it's swinging or on edge" {
  (tool, face) = each((Tool.pen, Face.back), (Tool.eraser, Face.front))
  var cushion = plain_cushion()
  perform(edit cushion, along(:palm, [(55.0, 70.0), (55.0, 20.0)]))
  if each(false, true) { expect settle(edit cushion).on_edge > 10 }

  perform(edit cushion, along(tool, [(44.0, 15.0), (44.0, 75.0)]))
  _ = settle(edit cushion)
  for index, seat in cushion.surface.seats {
    if (seat.position.x - 44.0).abs() < 1.6 and 15.0 < seat.position.y < 75.0 {
      expect cushion.surface.fabric.sequins[index].face == face
      expect cushion.surface.fabric.sequins[index].lift < on_edge
    }
  }
}

test "a wave leaves a line that's drawn ahead of it, and the next wave doesn't" {
  line = along(:pen, [(20.0, 70.0), (90.0, 70.0)])
  expect left_by([:wave(:front)] + line) == left_by(line)
  expect left_by(line + [:wave(:front)]) == left_by([])
}

test "a finger smooths a pen's line as it would its own" {
  line = along(:pen, [(55.0, 30.0), (55.0, 60.0)])
  expect left_by(line + along(:finger, [(55.0, 15.0), (55.0, 75.0)])) == left_by([])
}
