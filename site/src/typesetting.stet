// Breaks a message into the lines that let it be sewn largest.
import unicode

// The message has this much of the cloth, in sequin radii.
const room_width = 90.0
const room_height = 68.0
const largest_size = 60.0

// A line that's more ems long than this would be too small to read in sequins.
const longest_line = 7.5

pub const line_height = 1.08

// `size` is the width of an em.
pub data Layout { lines: List<Text> = [], size: F64 = 0.0 }

// Small letters are easier to read if they're drawn tall, where there's room.
pub fn Layout.stretch(self) -> F64 {
  spare = room_height / (F64(@lines.size) * line_height * @size)
  min(spare, 26.0 / @size).clamp(1.0, 1.4)
}

// `measure` gives the width of some text, in ems.
pub fn typeset(message: Str, measure: fn(Str) -> F64) -> Layout {
  words = unicode.words(message).flat_map(word => pieces_of(word, measure))
  var best = Layout {}
  for quarters in 4..=(4.0 * longest_line).to_int_clamped() {
    lines = wrapped(words, F64(quarters) / 4.0, measure)
    widest = lines.map(line => measure(line)).max() else continue
    size =
      min(min(room_width / widest, room_height / (F64(lines.size) * line_height)), largest_size)
    if size >= best.size { best = Layout { lines, size } }
  }

  best
}

// Halves a word until each piece fits on a line.
fn pieces_of(word: Str, measure: fn(Str) -> F64) -> List<Text> {
  letters = unicode.grapheme_count(word)
  if letters < 2 or measure(word) <= longest_line { return [word] }
  first = unicode.first_graphemes(word, letters / 2)
  pieces_of(first, measure) + pieces_of(word[first.size..], measure)
}

fn wrapped(words: [Text], width: F64, measure: fn(Str) -> F64) -> List<Text> {
  var lines = List<Text>()
  for word in words {
    if lines.last() is some(last) and measure("{last} {word}") <= width {
      lines[lines.size - 1] += " {word}"
    } else {
      lines.push(word)
    }
  }

  lines
}
