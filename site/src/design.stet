// What a cushion is sewn from.
import ./dyes { Colorway }

pub const longest_message = 30

pub type Message = Text where it.char_count() <= longest_message

pub data Design { colorway: Colorway = :holly, message: Message = "" }
