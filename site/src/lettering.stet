// Turns a message into colors for the backs.
import ./color { Color }
import ./direction { runs_from_the_right }
import ./emoji { emoji_numbers, with_colored_emoji }
import ./outline { outlined }
import ./sheet { Sheet, pixel_of }
import ./stitches { count }

// For each stitch, returns the message's color there, if any. Letters and outlines are in `ink`.
pub fn stencil(message: Str, ink: Color) -> List<Color?> {
  sheet = Sheet(with_colored_emoji(message), runs_from_the_right(message))
  whole = sheet.print_all(ink)
  colors = List.filled_by(count, index => {
    (x, y) = pixel_of(index)
    whole.color_at(x, y)
  })

  outlined(colors, emoji_numbers(sheet), ink)
}
