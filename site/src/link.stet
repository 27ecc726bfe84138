// What a link holds, and how that's written after its #.
import ./design { Design }
import ./drawing { Drawing }

pub data Link { design: Design = Design {}, drawn: Drawing = drawing.smooth() }

// A link used to be just a design's code. One that has lost its end can't pass for that, since it
// doesn't start with a colorway, nor for a whole link, since it has too few parts or no "end".
pub fn Link.code(self) -> Text {
  claim result.size <= 1000
  claim Link.from_code(result) == self

  "2.{@design.code()}.{drawing.code(@drawn)}.end"
}

// Returns none if the code is damaged.
pub fn Link.from_code(code: Str) -> Link? {
  rest = code.strip_prefix("2.") else return Link { design: try Design.from_code(code) }
  (design_code, some(drawing_code)) = (try rest.strip_suffix(".end")).cut_last('.') else return none
  Link { design: try Design.from_code(design_code), drawn: try drawing.from_code(drawing_code) }
}

// The harm to rule out is a link that has been cut short, and opens with a part of what was sent.
pub proof fn cut_short_is_damaged(link: Link, start: Str) {
  require link.code().starts_with(start), start != link.code()
  claim Link.from_code(start) is none
}
