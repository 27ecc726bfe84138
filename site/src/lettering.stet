// Has the browser draw a message, so that any script or emoji can be sewn, and reads off its color
// at each sequin.
import browser
import ./color { Color }
import ./stitches { Stitch, columns, count, row_spacing, rows, stitch_at }
import ./typesetting { line_height, typeset }

// The stencil has this many pixels to a sequin's radius.
const scale = 4
const width = 2 * columns * scale
const height = (F64(rows * scale) * row_spacing).to_int_clamped()

// For each stitch, returns the message's color there, if any. Letters are in `ink`.
pub fn stencil(message: Str, ink: Color) -> List<Color?> {
  pen = OffscreenCanvas(width, height).get_context("2d", will_read_frequently: true)
    else panic("a new canvas has a 2D context")
  pen.font = font(100.0)
  layout = typeset(message, text => pen.measure_text(text).width / 100.0)

  size = layout.size * F64(scale)
  pen.font = font(size)
  pen.fill_style = ink.css()
  pen.text_align = :center
  pen.text_baseline = :middle
  pen.set_transform(1, 0, 0, layout.stretch(), width / 2, height / 2)
  for number, line in layout.lines {
    from_middle = F64(number) - F64(layout.lines.size - 1) / 2.0
    pen.fill_text(line, 0, size * (line_height * from_middle + 0.09))
  }

  pixels = pen.get_image_data(0, 0, width, height).data.list()
  List.filled_by(count, index => color_at(pixels, stitch_at(index)))
}

fn font(pixels: F64) -> Text {
  "bold {pixels.to_fixed(1)}px Verdana, 'DejaVu Sans', sans-serif"
}

fn color_at(pixels: [u8], stitch: Stitch) -> Color? {
  x = Int(stitch.across) * scale + scale / 2
  y = ((F64(stitch.row) + 0.5) * row_spacing * F64(scale)).to_int_clamped()
  at = 4 * (y * width + x)
  if pixels[at + 3] < 110 { return none }
  Color { red: pixels[at], green: pixels[at + 1], blue: pixels[at + 2] }
}
