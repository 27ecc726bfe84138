import ./fixtures { every_palette }

fn stencil_with(index: Int, ink: Color) -> List<Color?> {
  List.filled_by(count, at => if at == index { some(ink) } else { none })
}

fn distance(a: Color, b: Color) -> Int {
  (Int(a.red) - b.red).abs() + (Int(a.green) - b.green).abs() + (Int(a.blue) - b.blue).abs()
}

const blank: List<Color?> = List.filled(count, none)
const holly = Colorway.holly.palette(false)

test "a message changes only the backs that it covers" {
  (plain, marked) = (dye(holly, blank), dye(holly, stencil_with(2000, hex(0x2040ff))))
  expect marked.map(colors => colors.front) == plain.map(colors => colors.front)
  expect marked[2000].back == hex(0x2040ff)
  expect marked[..2000] == plain[..2000] and marked[2001..] == plain[2001..]
}

test "a red heart stays red on red, and a green one green on green" {
  (is_swapped, ink) = each((false, hex(0xdd2e44)), (true, hex(0x20b050)))
  expect dye(Colorway.holly.palette(is_swapped), stencil_with(2000, ink))[2000].back == ink
}

test "a swap exchanges each sequin's own two colors" {
  for colorway in Colorway.all {
    expect dye(colorway.palette(true), blank)
      == dye(colorway.palette(false), blank)
        .map(usual => Colors { front: usual.back, back: usual.front })
  }
}

test "in every colorway, either way round, the two sides and the letters can be told apart" {
  for palette in every_palette() {
    for colors in dye(palette, blank) {
      expect distance(colors.back, colors.front) > 130
      expect distance(colors.back, palette.lettering) > 130
    }
  }
}

test "each side shades across the cushion, and few sequins match the next one" {
  for palette in every_palette() {
    dyed = dye(palette, blank)
    for (side, first, last) in [
      (palette.front, dyed[0].front, dyed[count - 1].front),
      (palette.back, dyed[0].back, dyed[count - 1].back),
    ] {
      expect distance(first, side.from) < distance(first, side.to)
      expect distance(last, side.to) < distance(last, side.from)
    }

    expect List.filled_by(count - 1, at => dyed[at] == dyed[at + 1]).count(it => it) < count / 10
  }
}
