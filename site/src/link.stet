// What a link holds, and how that's written after its #.
import ./design { Design }
import ./drawing { Drawing }
import ./dyes { Colorway }

pub data Link { design: Design = Design {}, drawn: Drawing = drawing.smooth() }

// A link used to be just a design's code. One that has lost its end can't pass for that, since it
// doesn't start with a colorway, nor for a whole link, since it has too few parts or no "end".
pub fn Link.code(self) -> Text {
  claim result.size <= 1000
  claim Link.from_code(result) == self

  "2.{@design.code()}.{drawing.code(@drawn)}.end"
}

// Returns none if the code is damaged.
pub fn Link.from_code(code: Str) -> Link? {
  rest = code.strip_prefix("2.") else return Link { design: try Design.from_code(code) }
  (design_code, some(drawing_code)) = (try rest.strip_suffix(".end")).cut_last('.') else return none
  Link { design: try Design.from_code(design_code), drawn: try drawing.from_code(drawing_code) }
}

// The harm to rule out is a link that has been cut short, and opens with a part of what was sent.
pub proof fn cut_short_is_damaged(link: Link, start: Str) {
  require link.code().starts_with(start), start != link.code()
  claim Link.from_code(start) is none

  // A whole link has four dots, and a start of it that ends in ".end" has too few.
  prove dots(link.design.code()) == 1
  prove dots(drawing.code(link.drawn)) == 0
  prove dots(link.code()) == 4

  if start.ends_with(".end") { earlier_end_has_fewer_dots(link.code(), start) }
  if start.starts_with("2.") { needs_four_dots(start) }
}

spec fn dots(text: [u8]) -> Int { text.count_of('.') }

proof fn earlier_end_has_fewer_dots(whole: [u8], start: [u8]) {
  require whole.starts_with(start), start != whole, whole.ends_with(".end"), start.ends_with(".end")
  claim dots(start) < dots(whole)

  // The whole's last dot is in the part that was cut off.
  prove whole[start.size..][whole.size - 4 - start.size] == '.'
}

proof fn needs_four_dots(code: Str) {
  require code.starts_with("2.")
  claim if Link.from_code(code) is not none { code.ends_with(".end") and dots(code) >= 4 }

  rest = code.strip_prefix("2.") else return
  middle = rest.strip_suffix(".end") else return
  (design_code, some(drawing_code)) = middle.cut_last('.') else return
  prove code == "2.{design_code}.{drawing_code}.end"
  prove dots(code) == 3 + dots(design_code) + dots(drawing_code)
  prove if Design.from_code(design_code) is not none { dots(design_code) >= 1 }
}

// Another harm is a link that was sent before there was a swap, and now opens in other colors.
pub proof fn earlier_links_are_not_swapped(colorway: Colorway, code: Str) {
  require code.starts_with("{colorway.name}.") or code.starts_with("2.{colorway.name}.")
  claim if Link.from_code(code) is some(link) { not link.design.is_swapped }
}
