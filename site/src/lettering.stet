// Has the browser draw a message, so that any script or emoji can be sewn, and reads off its color
// at each sequin.
import browser
import ./color { Color, hex }
import ./outline
import ./stitches { Stitch, columns, count, row_spacing, rows, stitch_at }
import ./typesetting { Layout, line_height, runs_from_the_right, typeset, with_colored_emoji }

// The stencil has this many pixels to a sequin's radius.
const scale = 4
const width = 2 * columns * scale
const height = (F64(rows * scale) * row_spacing).to_int_clamped()

// An emoji takes no notice of the pen's color, so whatever doesn't come out in this is one.
const probe = hex(0xff00ff)

// For each stitch, returns the message's color there, if any. Letters and outlines are in `ink`.
pub fn stencil(message: Str, ink: Color) -> List<Color?> {
  pen = OffscreenCanvas(width, height).get_context("2d", will_read_frequently: true)
    else panic("a new canvas has a 2D context")
  pen.direction = if runs_from_the_right(message) { :rtl } else { :ltr }
  pen.font = font(100.0)
  layout = typeset(with_colored_emoji(message), text => pen.measure_text(text).width / 100.0)

  pen.font = font(layout.size * F64(scale))
  pen.text_align = :center
  pen.text_baseline = :middle
  pen.set_transform(1, 0, 0, layout.stretch(), width / 2, height / 2)
  whole = pixels_of(pen, layout, 0, layout.lines.size, ink)

  colors = List.filled_by(count, index => {
    (x, y) = pixel_at(stitch_at(index))
    color_at(whole, x, y)
  })

  // Emoji on different lines may overlap, so they're numbered a line at a time.
  var emoji: List<Int?> = List.filled(count, none)
  for line in 0..layout.lines.size {
    number_emoji(edit emoji, pixels_of(pen, layout, line, line + 1, probe), line * width)
  }

  outline.outlined(colors, emoji, ink)
}

fn font(pixels: F64) -> Text {
  "bold {pixels.to_fixed(1)}px Verdana, 'DejaVu Sans', sans-serif"
}

// Draws just the lines from `first` up to `end`.
fn pixels_of(
  pen: OffscreenCanvasRenderingContext2D,
  layout: Layout,
  first: Int,
  end: Int,
  ink: Color,
) -> List<u8> {
  pen.clear_rect(-width / 2, -height / 2, width, height)
  pen.fill_style = ink.css()
  size = layout.size * F64(scale)
  for number in first..end {
    from_middle = F64(number) - F64(layout.lines.size - 1) / 2.0
    pen.fill_text(layout.lines[number], 0, size * (line_height * from_middle + 0.09))
  }

  pen.get_image_data(0, 0, width, height).data.list()
}

// Numbers the stitches of a line's emoji from the left. A column of pixels with none is a gap
// between two.
fn number_emoji(edit emoji: List<Int?>, pixels: [u8], first_number: Int) {
  var gaps = 0
  numbers = List.filled_by(width, x => {
    if not (any y in 0..height { is_emoji(pixels, x, y) }) { gaps += 1 }
    first_number + gaps
  })

  for index in 0..count {
    (x, y) = pixel_at(stitch_at(index))
    if is_emoji(pixels, x, y) { emoji[index] = numbers[x] }
  }
}

fn is_emoji(pixels: [u8], x: Int, y: Int) -> Bool {
  color_at(pixels, x, y) is some(color) and color != probe
}

fn pixel_at(stitch: Stitch) -> (Int, Int) {
  x = Int(stitch.across) * scale + scale / 2
  (x, ((F64(stitch.row) + 0.5) * row_spacing * F64(scale)).to_int_clamped())
}

fn color_at(pixels: [u8], x: Int, y: Int) -> Color? {
  at = 4 * (y * width + x)
  if pixels[at + 3] < 110 { return none }
  Color { red: pixels[at], green: pixels[at + 1], blue: pixels[at + 2] }
}
