// What a cushion is sewn from, and how that part of a link is written.
import codec
import unicode
import ./dyes { Colorway, Palette }

pub const longest_message = 30

pub type Message = Text where it.char_count() <= longest_message

const greeting: Message = "HELLO YOU ♥"

pub data Design {
  colorway: Colorway = :holly,
  is_swapped: Bool = false,
  message: Message = greeting,
}

pub fn Design.palette(self) -> Palette { @colorway.palette(@is_swapped) }

pub fn Design.has_writing(self) -> Bool { not unicode.trim(@message).is_empty() }

// Whether somebody has hidden a message of their own in it.
pub fn Design.has_secret(self) -> Bool { @message != greeting and not @message.is_empty() }

// This follows the colorway's name. Links from before there was a swap don't have it.
const swap_mark = "-swapped"

// The message is encoded so that whoever gets the link can't read it at a glance.
pub fn Design.code(self) -> Text {
  mark = if @is_swapped { swap_mark } else { "" }
  "{@colorway.name}{mark}.{codec.base64_url(@message)}"
}

pub fn Design.from_code(code: Str) -> Design? {
  (colors, some(encoded)) = code.cut('.') else return none
  bytes = try codec.from_base64_exact(encoded, codec.base64_url_safe)
  Design {
    colorway: try Colorway.from_name(colors.strip_suffix(swap_mark) else colors),
    is_swapped: colors.ends_with(swap_mark),
    message: try Message.of(try bytes.utf8()),
  }
}
