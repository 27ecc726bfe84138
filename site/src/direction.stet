// Which way a message is read.
import unicode

// A message takes its direction from its first letter. Unicode counts the emoji ℹ as one.
pub fn runs_from_the_right(message: Str) -> Bool {
  for character in message.chars {
    if unicode.is_letter(character) and character != 'ℹ' { return is_from_the_right(character) }
  }

  false
}

// Unicode keeps these ranges for scripts that run from the right.
fn is_from_the_right(letter: Char) -> Bool {
  Int(letter) is 0x590..=0x8ff | 0xfb1d..=0xfdff | 0xfe70..=0xfeff | 0x10800..=0x10fff
    | 0x1e800..=0x1efff
}
