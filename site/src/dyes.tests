fn stencil_with(index: Int, ink: Color) -> List<Color?> {
  List.filled_by(count, at => if at == index { some(ink) } else { none })
}

const blank: List<Color?> = List.filled(count, none)

test "a message changes only the backs that it covers" {
  (plain, marked) = (dye(:holly, blank), dye(:holly, stencil_with(2000, hex(0x2040ff))))
  expect marked.map(colors => colors.front) == plain.map(colors => colors.front)
  expect marked[2000].back == hex(0x2040ff)
  expect marked[..2000] == plain[..2000] and marked[2001..] == plain[2001..]
}

test "a red heart is sewn in the letters' color, so that it shows on red" {
  expect dye(:holly, stencil_with(2000, hex(0xdd2e44)))[2000].back == Colorway.holly.lettering
}

test "in every colorway, the two sides and the letters can be told apart" {
  for colorway in Colorway.all {
    for colors in dye(colorway, blank) {
      expect colors.back.distance_to(colors.front) > 130
      expect colors.back.distance_to(colorway.lettering) > 130
    }
  }
}

test "each side shades across the cushion, and few sequins match the next one" {
  for colorway in Colorway.all {
    dyed = dye(colorway, blank)
    for (side, first, last) in [
      (colorway.front, dyed[0].front, dyed[count - 1].front),
      (colorway.back, dyed[0].back, dyed[count - 1].back),
    ] {
      expect first.distance_to(side.from) < first.distance_to(side.to)
      expect last.distance_to(side.to) < last.distance_to(side.from)
    }

    expect List.filled_by(count - 1, at => dyed[at] == dyed[at + 1]).count(it => it) < count / 10
  }
}
