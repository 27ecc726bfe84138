fn stencil_with(index: Int, ink: Color) -> List<Color?> {
  List.filled_by(count, at => if at == index { some(ink) } else { none })
}

const blank: List<Color?> = List.filled(count, none)
const holly = Colorway.holly.palette(false)

pub fn every_palette() -> List<Palette> {
  Colorway.all.flat_map(colorway => [colorway.palette(false), colorway.palette(true)])
}

test "a message changes only the backs that it covers" {
  (plain, marked) = (dye(holly, blank), dye(holly, stencil_with(2000, hex(0x2040ff))))
  expect marked.map(colors => colors.front) == plain.map(colors => colors.front)
  expect marked[2000].back == hex(0x2040ff)
  expect marked[..2000] == plain[..2000] and marked[2001..] == plain[2001..]
}

test "a red heart is sewn in the letters' color, so that it shows on red" {
  expect dye(holly, stencil_with(2000, hex(0xdd2e44)))[2000].back == holly.lettering
}

test "with the colors swapped, it's a green heart that needs the letters' color" {
  swapped = Colorway.holly.palette(true)
  expect dye(swapped, stencil_with(2000, hex(0xdd2e44)))[2000].back == hex(0xdd2e44)
  expect dye(swapped, stencil_with(2000, hex(0x20b050)))[2000].back == swapped.lettering
}

test "a swap exchanges each sequin's own two colors" {
  for colorway in Colorway.all {
    expect dye(colorway.palette(true), blank)
      == dye(colorway.palette(false), blank)
        .map(usual => Colors { front: usual.back, back: usual.front })
  }
}

test "in every colorway, either way round, the two sides and the letters can be told apart" {
  for palette in every_palette() {
    for colors in dye(palette, blank) {
      expect colors.back.distance_to(colors.front) > 130
      expect colors.back.distance_to(palette.lettering) > 130
    }
  }
}

test "each side shades across the cushion, and few sequins match the next one" {
  for palette in every_palette() {
    dyed = dye(palette, blank)
    for (side, first, last) in [
      (palette.front, dyed[0].front, dyed[count - 1].front),
      (palette.back, dyed[0].back, dyed[count - 1].back),
    ] {
      expect first.distance_to(side.from) < first.distance_to(side.to)
      expect last.distance_to(side.to) < last.distance_to(side.from)
    }

    expect List.filled_by(count - 1, at => dyed[at] == dyed[at + 1]).count(it => it) < count / 10
  }
}
