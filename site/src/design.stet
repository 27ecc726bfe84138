// What a cushion is sewn from, and how that part of a link is written.
import codec
import unicode
import ./dyes { Colorway }

pub const longest_message = 30

pub type Message = Text where it.char_count() <= longest_message

const greeting: Message = "HELLO YOU ♥"

pub data Design { colorway: Colorway = :holly, message: Message = greeting }

pub fn Design.has_writing(self) -> Bool { not unicode.trim(@message).is_empty() }

// Whether somebody has hidden a message of their own in it.
pub fn Design.has_secret(self) -> Bool { @message != greeting and not @message.is_empty() }

// The message is encoded so that whoever gets the link can't read it at a glance.
pub fn Design.code(self) -> Text { "{@colorway.name}.{codec.base64_url(@message)}" }

pub fn Design.from_code(code: Str) -> Design? {
  (name, some(encoded)) = code.cut('.') else return none
  bytes = try codec.from_base64_exact(encoded, codec.base64_url_safe)
  Design { colorway: try Colorway.from_name(name), message: try Message.of(try bytes.utf8()) }
}
