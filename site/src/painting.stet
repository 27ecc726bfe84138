// Paints the sequins' disks in their layers, and finds the glints on them.
import ./layers
import ./pillow { scene }
import ./pose { Quirk }
import ./raster { Disk, Raster }
import ./stitches { count }
import ./stuffing { Stuffing }
import ./surface { Surface }
import ./vector { Vector }

const dazzling = 1.8

// A sequin that's dazzling enough to be given a star. Its strength runs from 0 to 1.
pub data Glint { at: Vector, strength: F64 }

pub data Picture { width: Int, height: Int, pixels: List<u32>, glints: List<Glint> }

pub fn paint(
  surface: Surface,
  stuffing: Stuffing,
  quirks: [Quirk],
  lamp: Vector,
  width: Int,
) -> Picture {
  sequins = surface.fabric.sequins
  disks = List.filled_by(count, index => {
    pose.disk(sequins[index], surface.seats[index], stuffing.dent(index), quirks[index], lamp)
  })

  scale = F64(width) / scene.x
  height = (scene.y * scale).round().to_int_clamped()
  var raster = Raster(width, height, scale)
  for index in layers.from_the_top(sequins) { raster.add_beneath(disks[index]) }

  Picture {
    width,
    height,
    pixels: raster.into_pixels(),
    glints: disks.filter_map(disk => glint_on(disk)),
  }
}

fn glint_on(disk: Disk) -> Glint? {
  if disk.sheen.level <= dazzling { return none }

  // The tip is the part that isn't hidden under other sequins.
  at = disk.shape.center + disk.shape.along * 0.4
  Glint { at, strength: min((disk.sheen.level - dazzling) / 1.1, 1.0) }
}
