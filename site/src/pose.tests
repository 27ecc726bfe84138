import random
import ./fixtures { green_and_red }
import ./lighting { usual_lamp }
import ./pillow
import ./sequin { Face, Lift, on_edge }
import ./stitches { Index, Stitch }

// A stitch at the origin, on cloth that faces the viewer.
const level_seat = Seat {
  position: Vector3 {},
  across: Vector3 { x: 1.0 },
  down: Vector3 { y: 1.0 },
}

fn posed(face: Face, lift: Lift) -> Sequin {
  Sequin { stitch: Stitch { row: 0, across: 0 }, colors: green_and_red, face, lift }
}

fn drawn(face: Face, lift: Lift, seat: Seat = level_seat, quirk: Quirk = Quirk {}) -> Disk {
  disk(posed(face, lift), seat, Dent {}, quirk, usual_lamp)
}

fn tip(seen: Disk) -> Vector { seen.shape.center + seen.shape.along }
fn hole(seen: Disk) -> Vector { seen.shape.center - seen.shape.along * hole_offset }

// A round disk has a roundness of 1, and a line has 0.
fn roundness(seen: Disk) -> F64 { seen.shape.along.length() / seen.shape.across.length() }

test "a sequin is drawn at its lift, as a disk that's hinged at its hole would be seen" {
  for (face, side) in [(Face.front, 1.0), (Face.back, -1.0)] {
    for lift in 0..on_edge {
      (seen, foreshortening) = (drawn(face, lift), F64(lift).to_radians().cos())
      expect roundness(seen).is_near(foreshortening, 0.02)
      expect (tip(seen) - Vector { y: side * 1.7 * foreshortening }).length() < 0.05
      expect seen.shape.across == drawn(face, 0).shape.across
    }
  }
}

test "a sequin that's counted as on edge is drawn as a bright sliver, and doesn't vanish" {
  for face in Face.all {
    for lift in on_edge..=upright {
      expect 0.1 < roundness(drawn(face, lift)) < 0.21
      expect drawn(face, lift).sheen.level > drawn(face, 0).sheen.level
    }
  }
}

test "all over the cushion, a sequin stays at its stitch and swings over without a jump" {
  set_time_limit(120s)
  var rng = random.new(1)
  for index, seat in pillow.seats() {
    quirk = Quirk.random(edit rng)
    stitch = seat.position.flat()
    rising = [0, 30, 60, 90].map(lift => drawn(:front, lift, seat: seat, quirk: quirk))
    falling = [90, 60, 30, 0].map(lift => drawn(:back, lift, seat: seat, quirk: quirk))
    swing = rising + falling

    expect swing.all(seen => (hole(seen) - stitch).length() < 0.1)
    for step in 1..4 {
      expect roundness(rising[step]) < 0.9 * roundness(rising[step - 1])
      expect roundness(falling[step - 1]) < 0.9 * roundness(falling[step])
    }

    expect (rising[3].shape.center - falling[0].shape.center).length() < 0.3
  }
}

// The lift at which a sequin is brightest, short of standing on edge.
fn flashes_at(face: Face, lamp: Vector) -> Int? {
  lifts = List.filled_by(on_edge, lift => lift)
  lifts.max_by(lift => disk(posed(face, lift), level_seat, Dent {}, Quirk {}, lamp).sheen.level)
}

test "a swinging sequin flashes as it turns to face the lamp" {
  // A tilt of 0.5 is 30 degrees, and a sequin at rest is propped up by 3.
  expect flashes_at(:front, Vector { y: -0.5 }) == 28
  expect flashes_at(:back, Vector { y: 0.5 }) == 28
}

test "each side of a dent mirrors a lamp that's beyond the other side" {
  for (x, y) in [(0.3, 0.0), (-0.3, 0.0), (0.0, 0.3), (0.0, -0.3)] {
    downhill = Vector { x, y }
    levels = [downhill, downhill * -1.0].map(lamp => {
      disk(posed(:front, 0), level_seat, Dent { slope: downhill }, Quirk {}, lamp).sheen.level
    })

    expect levels[0] > 1.5 * levels[1]
  }
}

test "a sequin that stands up near the seam is drawn at its stitch" {
  seat = pillow.seats()[27]
  expect (hole(drawn(:front, upright, seat: seat)) - seat.position.flat()).length() < 0.1
}

test "wherever it's sewn and however the cloth is dented, a sequin turns about its hole" (
  index: Index,
  face: Face,
  lift: Lift,
  slope: (i8, i8),
  seed: u8,
) {
  var rng = random.new(seed)
  (seat, quirk) = (pillow.seats()[index], Quirk.random(edit rng))
  dent = Dent {
    depth: 9.0 * rng.float(),
    slope: Vector { x: F64(slope.0), y: F64(slope.1) } / 128.0,
  }

  at_rest = hole(disk(posed(:front, 0), seat, dent, quirk, usual_lamp))
  expect (hole(disk(posed(face, lift), seat, dent, quirk, usual_lamp)) - at_rest).length() < 0.1
}
