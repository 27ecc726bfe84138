import ./color { hex }

const red = hex(0xff0000)
const blue = hex(0x0000ff)

fn round_disk(x: F64, y: F64, color: Color, level: F64 = 1.0) -> Disk {
  shape = Ellipse { center: Vector { x, y }, across: Vector { x: 1.0 }, along: Vector { y: 1.0 } }
  Disk { shape, color, sheen: Sheen { level } }
}

// Paints disks from the top down, on 40 by 40 pixels at 10 to a unit.
fn painted(disks: [Disk]) -> List<u32> {
  var raster = Raster(40, 40, 10.0)
  for disk in disks { raster.add_beneath(disk) }
  raster.into_pixels()
}

test "a disk is round, and has a dark hole and a shadow" {
  pixels = painted([round_disk(2.0, 2.0, red)])
  expect pixels[20 * 40 + 20] == 0xff0000ff
  expect pixels[20 * 40 + 28] == 0xff0000ff
  expect pixels[13 * 40 + 20] == 0xff000000
  expect 0 < pixels[20 * 40 + 30] < opaque and (pixels[20 * 40 + 30] & 0xffffff) == 0
  expect pixels[29 * 40 + 29] == 0
}

test "the disk that's painted first stays on top" {
  pixels = painted([round_disk(2.0, 1.5, red), round_disk(2.0, 2.5, blue)])
  expect pixels[21 * 40 + 20] == 0xff0000ff
  expect pixels[31 * 40 + 20] == 0xffff0000
}

test "dim light darkens a disk, and strong light whitens it" {
  expect painted([round_disk(2.0, 2.0, red, level: 0.5)])[20 * 40 + 20] == 0xff00007f
  expect painted([round_disk(2.0, 2.0, red, level: 4.0)])[20 * 40 + 20] == 0xffffffff
}

test "white disks pile up without any channel overflowing, even off the edge" (
  centers: List<(i8, i8)>,
) {
  white = hex(0xffffff)
  disks = centers.map(((x, y)) => round_disk(F64(x) / 23.0, F64(y) / 23.0, white, level: 9.0))
  for pixel in painted(disks) {
    gray = pixel & 0xff
    expect (pixel & 0xffffff) == gray * 0x010101 and gray <= pixel >> 24
  }
}
