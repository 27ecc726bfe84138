// Paints disks into pixels. A canvas can fill a few thousand flat shapes in a frame, but can't
// shade each one, so the sequins are painted here and handed to it as one image.
import ./color { Color }
import ./stitches { hole_offset }
import ./vector { Vector }

// The points `center + across * u + along * v`, where (u, v) is within 1 of the origin.
pub data Ellipse { center: Vector, across: Vector, along: Vector }

// A disk reflects `level` of light at its center, which changes by `slope` toward its edge, and by
// `rim` on the edge itself. At 1 the disk shows its full color, and beyond that it whitens.
pub data Sheen { level: F64, slope: Vector = Vector {}, rim: Vector = Vector {} }

pub data Disk { shape: Ellipse, color: Color, sheen: Sheen }

// A pixel's bytes, from the lowest, are red, green, blue and opacity. `scale` is the number of
// pixels to a unit of the disks' coordinates.
pub type Raster { width: Int, height: Int, scale: F64, pixels: List<u32> }

// Pixels are shaded four at a time, which is what a Wasm vector holds.
const lanes = 4
const opaque: u32 = 0xff000000

// A disk's shadow reaches this many radii from its center.
const shadow_reach = 1.22

pub fn Raster.new(width: Int, height: Int, scale: F64) -> Raster {
  require width >= lanes and height >= 0

  Raster { width, height, scale, pixels: List.filled(width * height, u32(0)) }
}

pub fn Raster.into_pixels(take self) -> List<u32> { take @pixels }

// Paints a disk and its shadow underneath all that's there already. Working from the top down means
// that the hidden half of each sequin needn't be shaded.
pub simd fn Raster.add_beneath(edit self, disk: Disk) {
  center = disk.shape.center * @scale
  (across, along) = (disk.shape.across * @scale, disk.shape.along * @scale)
  area = across.cross(along)
  if area == 0.0 { return }

  // These are how far (u, v) moves from one pixel to the next.
  per_column = Vector { x: along.y, y: -across.y } / area
  per_row = Vector { x: -along.x, y: across.x } / area
  (u_step, v_step) = (F32(per_column.x), F32(per_column.y))

  ink = Ink(disk, area.abs() / across.length())
  (top, bottom) = pixel_range(center.y, Vector { x: across.y, y: along.y }, @height)
  (left, right) = pixel_range(center.x, Vector { x: across.x, y: along.x }, @width - lanes)
  for row in top..bottom {
    start = per_column * (F64(left) + 0.5 - center.x) + per_row * (F64(row) + 0.5 - center.y)
    for column in left..right by lanes {
      at = row * @width + column
      edit block = @pixels[at..at + lanes]
      if (block[0] & block[1] & block[2] & block[3]) >= opaque { continue }

      var shaded = [u32(0); lanes]
      for k in 0..lanes { shaded[k] = block[k] }
      for k in 0..lanes {
        steps = F32(i32.wrap(column - left)) + F32(k)
        (u, v) = (F32(start.x) + steps * u_step, F32(start.y) + steps * v_step)
        shaded[k] = ink.beneath(shaded[k], u, v)
      }

      for k in 0..lanes { block[k] = shaded[k] }
    }
  }
}

// The pixels that a disk and its shadow span in one direction, given its two axes' parts in that
// direction.
fn pixel_range(center: F64, parts: Vector, limit: Int) -> (Int, Int) {
  reach = parts.length() * shadow_reach
  ((center - reach + 0.5).to_int_clamped(0, limit), (center + reach + 0.5).to_int_clamped(0, limit))
}

// A disk's color and sheen, in the narrow floats that its pixels are shaded in.
data Ink {
  red: F32,
  green: F32,
  blue: F32,
  level: F32,
  slope: (F32, F32),
  rim: (F32, F32),
  sharpness: F32,
}

// The edge is smoothed over about a pixel, which takes the disk's narrowest radius in pixels.
fn Ink.new(disk: Disk, narrowest_radius: F64) -> Ink {
  Ink {
    red: F32(disk.color.red) / 255.0,
    green: F32(disk.color.green) / 255.0,
    blue: F32(disk.color.blue) / 255.0,
    level: F32(disk.sheen.level),
    slope: (F32(disk.sheen.slope.x), F32(disk.sheen.slope.y)),
    rim: (F32(disk.sheen.rim.x), F32(disk.sheen.rim.y)),
    sharpness: F32(max(narrowest_radius * 0.5, 2.0)),
  }
}

// Fills what room a pixel has left with the point (u, v) of the disk, or of its shadow.
inline fn Ink.beneath(self, pixel: u32, u: F32, v: F32) -> u32 {
  outward = u * u + v * v
  edge = (outward * outward) * (outward * outward)
  from_hole = u * u + (v + F32(hole_offset)) * (v + F32(hole_offset))
  light = (@level + u * (@slope.0 + edge * @rim.0) + v * (@slope.1 + edge * @rim.1))
    * fraction(from_hole * 32.0 - 0.3)
  glare = fraction((light - 1.0) * 0.4)
  tint = fraction(light / 1.2) * 1.2

  room = F32(i32.wrap(~pixel >> 24))
  cover = fraction((1.0 - outward) * @sharpness) * room
  shadow = fraction((F32(shadow_reach * shadow_reach) - outward) * 1.15) * (room - cover)

  // The colors are rounded down, so that none can add up to more than the opacity and overflow.
  pixel
    +% (byte(fraction(@red * tint + glare) * cover)
      | (byte(fraction(@green * tint + glare) * cover) << 8)
      | (byte(fraction(@blue * tint + glare) * cover) << 16)
      | (byte(cover + shadow + 0.5) << 24))
}

// This is written with `if`, since `clamp` takes several more instructions to deal with NaN.
inline fn fraction(value: F32) -> F32 {
  positive = if value < 0.0 { F32(0) } else { value }
  if 1.0 < positive { F32(1) } else { positive }
}

inline fn byte(value: F32) -> u32 { u32.wrap(value.to_int_clamped(0, 255)) }
