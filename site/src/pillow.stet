// The shape of the cushion, and where that puts each stitch. Lengths are in sequin radii, measured
// from the top left corner of the scene.
import math { pi }
import ./stitches { Index, Stitch, columns, count, row_spacing, rows, stitch_at }
import ./vector { Vector, Vector3 }

pub const scene = Vector { x: 110.0, y: 88.0 }

// The size of the cloth if it were laid flat, from its middle to its outermost stitches.
const half_cloth = Vector { x: F64(columns) - 0.5, y: F64(rows - 1) * row_spacing / 2.0 }
const thickness = 15.0

// A stitch's place on the cushion. `across` and `down` are where a unit of cloth runs from there.
pub data Seat { position: Vector3, across: Vector3, down: Vector3 }

// How much the cushion gives here, from 0 at the seam to 1 where it's well stuffed.
pub fn Seat.softness(self) -> F64 { (2.0 * @position.z / thickness - 0.6).clamp(0.0, 1.0) }

pub fn seats() -> List<Seat> { List.filled_by(count, index => seat_of(index)) }

fn seat_of(index: Index) -> Seat {
  place = on_cloth(stitch_at(index))
  (right, below) = (Vector { x: 0.5 / half_cloth.x }, Vector { y: 0.5 / half_cloth.y })
  Seat {
    position: surface(place),
    across: surface(place + right) - surface(place - right),
    down: surface(place + below) - surface(place - below),
  }
}

// A stitch's place on the flat cloth, where each coordinate runs from -1 to 1.
pub fn on_cloth(stitch: Stitch) -> Vector {
  Vector {
    x: F64(stitch.across) / half_cloth.x - 1.0,
    y: F64(stitch.row) * 2.0 / F64(rows - 1) - 1.0,
  }
}

fn surface(place: Vector) -> Vector3 {
  Vector { x, y } = place
  Vector3 {
    x: scene.x / 2.0 + half_cloth.x * foreshortened(x) * spread(x, y),
    y: scene.y / 2.0 + half_cloth.y * foreshortened(y) * spread(y, x),
    z: thickness * (dome(x) * dome(y)).pow(0.7) + puckers(x, y, 7.0) + puckers(y, x, 5.0),
  }
}

// The stuffing draws the sides in, which leaves the corners sticking out.
fn spread(toward_seam: F64, along: F64) -> F64 {
  1.025 + toward_seam.powi(2) * (0.03 * along.powi(2) + 0.04 * along.powi(4))
}

// The cloth slopes away toward the seams, so from above it seems to crowd there.
fn foreshortened(along: F64) -> F64 { along - 0.13 * along.powi(5) }

fn dome(along: F64) -> F64 { max(1.0 - 0.45 * along.powi(2) - 0.42 * along.powi(6), 0.0) }

// The small folds that gather along a seam, and fade toward the middle.
fn puckers(along: F64, toward_seam: F64, folds: F64) -> F64 {
  phase = pi * folds * along + 1.7 * (4.0 * along + 2.0 * toward_seam).sin()
  0.42 * toward_seam.powi(6) * phase.sin()
}

// Points all round the seam, just beyond the outermost stitches.
pub fn seam() -> List<Vector> {
  corners = [(-1.0, -1.0), (1.0, -1.0), (1.0, 1.0), (-1.0, 1.0)].map(((x, y)) => {
    Vector { x: x * (1.0 + 1.5 / half_cloth.x), y: y * (1.0 + 1.5 / half_cloth.y) }
  })

  var points = List<Vector>()
  for side, from in corners {
    to = corners[(side + 1) % 4]
    for step in 0..30 {
      points.push(surface(from + (to - from) * (F64(step) / 30.0)).flat())
    }
  }

  points
}
