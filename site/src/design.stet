// What a cushion is sewn from, and how that's written in a link.
import codec
import ./dyes { Colorway }

pub const longest_message = 30

pub type Message = Text where it.char_count() <= longest_message

pub data Design { colorway: Colorway = :holly, message: Message = "HELLO YOU ♥" }

// The message is encoded so that whoever gets the link can't read it at a glance.
pub fn Design.code(self) -> Text { "{@colorway.name}.{codec.base64_url(@message)}" }

pub fn Design.from_code(code: Str) -> Design? {
  (name, some(encoded)) = code.cut('.') else return none
  bytes = try codec.from_base64_exact(encoded, codec.base64_url_safe)
  Design { colorway: try Colorway.from_name(name), message: try Message.of(try bytes.utf8()) }
}
