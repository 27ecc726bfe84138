// Gets a message's emoji drawn in their own colors, and finds the stitches that each one covers.
import unicode
import ./color { hex }
import ./sheet { Print, Sheet, height, pixel_of, width }
import ./stitches { count }

// The first and last of each range of characters that are emoji by themselves, as ♥ isn't.
const emoji_ranges = unicode.property_ranges("Emoji_Presentation") else panic("that's a property")

// A font for letters may have its own plain 😂, which the browser takes unless it's asked for
// color.
pub fn with_colored_emoji(message: Str) -> Text {
  var marked = ""
  for grapheme in unicode.graphemes(message) {
    marked.add(grapheme)
    if grapheme.char_count() == 1 and grapheme.chars.all(is_emoji) { marked.add("\u{fe0f}") }
  }

  marked
}

fn is_emoji(character: Char) -> Bool {
  emoji_ranges.chunks(2).any(range => range[0] <= Int(character) <= range[1])
}

// An emoji takes no notice of the pen's color, so whatever doesn't come out in this is one.
const probe = hex(0xff00ff)

// For each stitch, returns the number of the emoji there, if any. The numbers grow from left to
// right and from line to line, and a column of pixels with no emoji is a gap between two.
pub fn emoji_numbers(sheet: Sheet) -> List<Int?> {
  var numbers: List<Int?> = List.filled(count, none), latest = 0

  // Emoji on different lines may overlap, so each line is drawn by itself.
  for line in 0..sheet.layout.lines.size {
    print = sheet.print_line(line, probe)
    by_column = List.filled_by(width, x => {
      if x == 0 or not (any y in 0..height { shows_emoji(print, x, y) }) { latest += 1 }
      latest
    })

    for index in 0..count {
      (x, y) = pixel_of(index)
      if shows_emoji(print, x, y) { numbers[index] = by_column[x] }
    }
  }

  numbers
}

fn shows_emoji(print: Print, x: Int, y: Int) -> Bool {
  print.color_at(x, y) is some(color) and color != probe
}
