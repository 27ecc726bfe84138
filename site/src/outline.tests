import ./color { hex }
import ./stitches { columns }

const gold = hex(0xffd257)
const red = hex(0xdd2e44)

// Reads and writes the top left corner of the cloth, where each row is half a stitch along from the
// last. A digit is that emoji's red, # is gold and a dot is bare.
fn outlined_corner(rows: [Str]) -> List<Text> {
  marks = List.filled_by(count, at => rows.get(at / columns)?.bytes.get(at % columns) else '.')
  emoji = marks.map(mark => mark.to_digit(10).map(digit => Int(digit)))
  colors: List<Color?> = marks.map(mark => match mark {
    '.' => none
    '#' => some(gold)
    else => some(red)
  })

  sewn = outlined(colors, emoji, gold)
  seen = List.filled_by(count, at => match sewn[at] {
    none => "."
    some(color) => if color == gold { "#" } else { "{Char(marks[at])}" }
  })

  List.filled_by(rows.size, row => seen[row * columns..][..rows[row].size].join(""))
}

test "an emoji is kept whole, with one sequin all round it, and a letter gets none" {
  sewn = outlined_corner([
    "........",
    "........",
    "........",
    "..1...#.",
    "........",
    "........",
    "........",
  ])

  expect sewn == [
    "........",
    "..#.....",
    "..##....",
    ".#1#..#.",
    "..##....",
    "..#.....",
    "........",
  ]
}

test "two emoji with no room between them share an outline" {
  expect outlined_corner(["111222..", "111222..", "111222.."])
    == ["11#222#.", "11#222#.", "11#222#."]
}
