// Has the browser draw a message on a canvas of the cloth's shape, so that any script or emoji can
// be sewn, and reads its pixels back.
import browser
import ./color { Color }
import ./stitches { Index, columns, row_spacing, rows, stitch_at }
import ./typesetting { Layout, line_height, typeset }

// A sheet has this many pixels to a sequin's radius.
const scale = 4
pub const width = 2 * columns * scale
pub const height = (F64(rows * scale) * row_spacing).to_int_clamped()

// The browser centers a line with room for the tails of letters such as g, so capitals would sit
// high. This many ems lower, they're about in the middle.
const drop = 0.09

// A sequin has a color or hasn't, so a pixel at a letter's soft edge counts as all or nothing. This
// is a little under half of 255, which favors thin strokes.
const least_opacity = 110

pub type Sheet { pen: OffscreenCanvasRenderingContext2D, pub readonly layout: Layout }

// Lays a message out, and readies a pen to draw it round the middle of the sheet.
pub fn Sheet.new(message: Str, is_from_the_right: Bool) -> Sheet {
  pen = OffscreenCanvas(width, height).get_context("2d", will_read_frequently: true)
    else panic("a new canvas has a 2D context")
  pen.direction = if is_from_the_right { :rtl } else { :ltr }
  pen.font = font(100.0)
  layout = typeset(message, text => pen.measure_text(text).width / 100.0)

  pen.font = font(layout.size * F64(scale))
  pen.text_align = :center
  pen.text_baseline = :middle
  pen.set_transform(1, 0, 0, layout.stretch(), width / 2, height / 2)
  Sheet { pen, layout }
}

fn font(pixels: F64) -> Text {
  "bold {pixels.to_fixed(1)}px Verdana, 'DejaVu Sans', sans-serif"
}

pub fn Sheet.print_all(self, ink: Color) -> Print { @print(0, @layout.lines.size, ink) }
pub fn Sheet.print_line(self, line: Int, ink: Color) -> Print { @print(line, line + 1, ink) }

// Draws just the lines from `first` up to `end`, each in its place.
fn Sheet.print(self, first: Int, end: Int, ink: Color) -> Print {
  @pen.clear_rect(-width / 2, -height / 2, width, height)
  @pen.fill_style = "{ink.css()}"
  size = @layout.size * F64(scale)
  for line in first..end {
    from_middle = F64(line) - F64(@layout.lines.size - 1) / 2.0
    @pen.fill_text(@layout.lines[line], 0, size * (line_height * from_middle + drop))
  }

  Print { bytes: @pen.get_image_data(0, 0, width, height).data.list() }
}

// What was drawn on a sheet, with each pixel's red, green, blue and opacity.
pub type Print { bytes: List<u8> }

pub fn Print.color_at(self, x: Int, y: Int) -> Color? {
  at = 4 * (y * width + x)
  if @bytes[at + 3] < least_opacity { return none }
  Color { red: @bytes[at], green: @bytes[at + 1], blue: @bytes[at + 2] }
}

// The pixel that a sequin takes its color from.
pub fn pixel_of(index: Index) -> (Int, Int) {
  stitch = stitch_at(index)
  x = Int(stitch.across) * scale + scale / 2
  (x, ((F64(stitch.row) + 0.5) * row_spacing * F64(scale)).to_int_clamped())
}
