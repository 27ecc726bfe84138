// The whole cushion. The page runs this module as Wasm, and holds the cushion by a handle.
import random
import ./fabric { Fabric }
import ./layers
import ./pillow { Seat }
import ./pose { Quirk }
import ./raster { Raster }
import ./sequin { Colors }
import ./stitches { count }
import ./vector { Vector }

pub unique type Cushion { fabric: Fabric, seats: List<Seat>, quirks: List<Quirk> }

export fn sew(colors: [Colors]) -> Cushion {
  var rng = random.new(2)
  Cushion {
    fabric: Fabric(colors),
    seats: pillow.seats(),
    quirks: List.filled_by(count, _ => Quirk.random(edit rng)),
  }
}

pub data Picture { width: Int, height: Int, pixels: List<u32> }

export fn picture(cushion: Cushion, lamp: Vector, width: Int) -> Picture {
  scale = F64(width) / pillow.scene.x
  height = (pillow.scene.y * scale).round().to_int_clamped()
  sequins = cushion.fabric.sequins
  var raster = Raster(width, height, scale)
  for index in layers.from_the_top(sequins) {
    raster.add_beneath(pose.disk(sequins[index], cushion.seats[index], cushion.quirks[index], lamp))
  }

  Picture { width, height, pixels: raster.into_pixels() }
}
