import colors

// The standard Color has a private field, so it couldn't be passed to the Wasm that paints.
pub data Color { red: u8, green: u8, blue: u8 }

pub const white = hex(0xffffff)

// Reads a color that's written as in CSS, such as 0xff8800.
pub fn hex(code: u32) -> Color {
  Color { red: u8.wrap(code >> 16), green: u8.wrap(code >> 8), blue: u8.wrap(code) }
}

// Markup takes a standard Color where it would refuse text, and it prints as CSS.
pub fn Color.css(self) -> colors.Color { colors.rgb(@red, @green, @blue) }

// Returns this color for a share of 0, and the other for a share of 1.
pub fn Color.mixed_with(self, other: Color, share: F64) -> Color {
  Color {
    red: mix(@red, other.red, share),
    green: mix(@green, other.green, share),
    blue: mix(@blue, other.blue, share),
  }
}

fn mix(from: u8, to: u8, share: F64) -> u8 {
  u8((F64(from) + (F64(to) - F64(from)) * share).round().to_int_clamped(0, 255))
}

expect hex(0xff8801) == Color { red: 255, green: 136, blue: 1 }
expect hex(0xc80010).mixed_with(hex(0x006410), 0.25) == hex(0x961910)
