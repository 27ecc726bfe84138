// Works out the disk that a sequin appears as.
import random { Rng }
import ./color { Color }
import ./lighting
import ./pillow { Seat }
import ./raster { Disk, Ellipse }
import ./sequin { Colors, Sequin, upright }
import ./stitches { hole_offset }
import ./stuffing { Dent }
import ./vector { Vector, Vector3 }

// No sequin hangs quite true, and that's what makes them glitter one by one. `twist` turns it on
// its thread, and `skew` is added to its tilt.
pub data Quirk { twist: F64 = 0.0, skew: Vector = Vector {} }

pub fn Quirk.random(edit rng: Rng) -> Quirk {
  Quirk { twist: 0.045 * rng.normal(), skew: Vector { x: rng.normal(), y: rng.normal() } * 0.075 }
}

// A sequin that's at rest is still propped up a little by those beneath it.
const resting_degrees = 3.0

// The disks are drawn a little large, to hide the cloth between them.
const radius = 1.05

// The least width that a sequin on edge is drawn with.
const half_thickness = 0.17

pub fn disk(sequin: Sequin, undented: Seat, dent: Dent, quirk: Quirk, lamp: Vector) -> Disk {
  claim result.color == if sequin.face == :front { sequin.colors.front } else { sequin.colors.back }

  seat = dented(undented, dent)
  outward = seat.across.cross(seat.down).unit()
  degrees = resting_degrees + F64(sequin.lift) * (1.0 - resting_degrees / F64(upright))
  (rise, run) = (degrees.to_radians().sin(), degrees.to_radians().cos())
  lean = if sequin.face == :front { 1.0 } else { -1.0 }

  across = (seat.across + seat.down * quirk.twist).flat()
  down = (seat.down - seat.across * quirk.twist).flat()
  along = down * (lean * max(run, half_thickness))
  center = seat.position.flat() + along * hole_offset

  facing = outward * run - seat.down.unit() * (lean * rise)
  tilt = facing.flat() + quirk.skew * lean
  exposure = (0.36 + 0.68 * outward.z * outward.z) * (1.0 - 0.035 * dent.depth)
  var sheen = lighting.sheen(tilt, across, down * lean, lamp, exposure)

  // The cut edge of a sequin that stands up catches the light from any side.
  sheen.level += 1.1 * rise.powi(24)
  Disk {
    shape: Ellipse { center, across: across * radius, along: along * radius },
    color: sequin.color(),
    sheen,
  }
}

// A sequin that's front up is drawn the same whatever is on its back, even in its shape and sheen.
pub proof fn hides_the_back(
  sequin: Sequin,
  other_back: Color,
  seat: Seat,
  dent: Dent,
  quirk: Quirk,
  lamp: Vector,
) {
  require sequin.face == :front

  spec other = Sequin { ..sequin, colors: Colors { ..sequin.colors, back: other_back } }
  claim identical(disk(other, seat, dent, quirk, lamp), disk(sequin, seat, dent, quirk, lamp))
}

// A dent tilts the cloth, and draws it in toward the hand.
fn dented(seat: Seat, dent: Dent) -> Seat {
  pull = dent.slope * 2.2
  Seat {
    position: seat.position + Vector3 { x: pull.x, y: pull.y, z: -dent.depth },
    across: seat.across - Vector3 { z: dent.slope.x },
    down: seat.down - Vector3 { z: dent.slope.y },
  }
}
