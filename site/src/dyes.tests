fn stencil_with(index: Int, ink: Color) -> List<Color?> {
  List.filled_by(count, at => if at == index { some(ink) } else { none })
}

const blank: List<Color?> = List.filled(count, none)

test "a message changes only the backs that it covers" {
  (plain, marked) = (dye(blank), dye(stencil_with(2000, hex(0x2040ff))))
  expect marked.map(colors => colors.front) == plain.map(colors => colors.front)
  expect marked[2000].back == hex(0x2040ff)
  expect marked[..2000] == plain[..2000] and marked[2001..] == plain[2001..]
}

test "a red heart is sewn in the thread's color, so that it shows on red" {
  expect dye(stencil_with(2000, hex(0xdd2e44)))[2000].back == thread
}
