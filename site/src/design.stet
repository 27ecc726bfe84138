// What a cushion is sewn from, and how that part of a link is written.
import codec
import unicode
import ./dyes { Colorway, Palette }

pub const longest_message = 30

pub type Message = Text where it.char_count() <= longest_message

const greeting: Message = "HELLO YOU ♥"

pub data Design {
  colorway: Colorway = :holly,
  is_swapped: Bool = false,
  message: Message = greeting,
}

pub fn Design.palette(self) -> Palette { @colorway.palette(@is_swapped) }

// The page asks three things about a message, and they have different answers. The greeting can be
// read, but is nobody's secret. One that's all spaces can only come in a link. It has nothing to
// read, but is still the sender's own.
pub table MessageKind | can_be_removed: Bool | has_writing: Bool | is_secret: Bool {
  absent              | false                | false             | false
  greeting            | true                 | true              | false
  spaces              | true                 | false             | true
  own                 | true                 | true              | true
}

pub fn Design.message_kind(self) -> MessageKind {
  if @message.is_empty() { return :absent }
  if @message == greeting { return :greeting }
  if unicode.trim(@message).is_empty() { :spaces } else { :own }
}

// This follows the colorway's name. Links from before there was a swap don't have it.
const swap_mark = "-swapped"

// The message is encoded so that whoever gets the link can't read it at a glance.
pub fn Design.code(self) -> Text {
  mark = if @is_swapped { swap_mark } else { "" }
  "{@colorway.name}{mark}.{codec.base64_url(@message)}"
}

pub fn Design.from_code(code: Str) -> Design? {
  (colors, some(encoded)) = code.cut('.') else return none
  bytes = try codec.from_base64_exact(encoded, codec.base64_url_safe)
  Design {
    colorway: try Colorway.from_name(colors.strip_suffix(swap_mark) else colors),
    is_swapped: colors.ends_with(swap_mark),
    message: try Message.of(try bytes.utf8()),
  }
}
