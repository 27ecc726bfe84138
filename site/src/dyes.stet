// The colors that a cushion is sewn in.
import random
import ./color { Color, hex }
import ./pillow
import ./sequin { Colors }
import ./stitches { count, stitch_at }

// A side shades from one color to another across the cushion.
pub data Ombre { name: Text, from: Color, to: Color }

fn ombre(name: Str, from: u32, to: u32) -> Ombre { Ombre { name, from: hex(from), to: hex(to) } }

pub fn Ombre.at(self, share: F64) -> Color { @from.mixed_with(@to, share) }

// A message's letters are in the color `lettering`. It has to stand out from the backs, so there's
// another for when the colors are swapped.
pub table Colorway | front: Ombre                       | back: Ombre                         | lettering: Color | swapped_lettering: Color {
  holly            | ombre("green", 0x1cb83c, 0x00a468) | ombre("red", 0xff2a2a, 0xf51450)    | hex(0xffd257)    | hex(0xffd257)
  mermaid          | ombre("teal", 0x00c8b4, 0x1482f0)  | ombre("violet", 0xd228d2, 0x7828f0) | hex(0xe6fff5)    | hex(0xe6fff5)
  midnight         | ombre("blue", 0x2846d2, 0x321e96)  | ombre("gold", 0xffc846, 0xf5961e)   | hex(0x1e1e6e)    | hex(0xfff5c8)
  sugar            | ombre("pink", 0xff6e96, 0xf03c96)  | ombre("silver", 0xdcdce6, 0xb4c3dc) | hex(0xe6146e)    | hex(0x50145a)
  ember            | ombre("black", 0x413c46, 0x2d2d3c) | ombre("orange", 0xff7814, 0xf5370a) | hex(0xfff5c8)    | hex(0xfff5c8)
}

// A colorway, one way round or the other.
pub data Palette { front: Ombre, back: Ombre, lettering: Color }

pub fn Colorway.palette(self, is_swapped: Bool) -> Palette {
  if is_swapped {
    Palette { front: @back, back: @front, lettering: @swapped_lettering }
  } else {
    Palette { front: @front, back: @back, lettering: @lettering }
  }
}

pub fn Palette.label(self) -> Text { "{@front.name} and {@back.name}" }

// How far along its ombres each sequin is, since no two come out of the dye quite alike.
fn shares() -> List<F64> {
  var rng = random.new(1)
  List.filled_by(count, index => {
    place = pillow.on_cloth(stitch_at(index))
    (0.5 + 0.25 * (place.x + place.y) + 0.14 * rng.normal()).clamp(0.0, 1.0)
  })
}

// Gives each sequin its own two colors.
fn unlettered(palette: Palette) -> List<Colors> {
  shares().map(share => Colors { front: palette.front.at(share), back: palette.back.at(share) })
}

// Prints a message on the backs. The stencil has the message's color at each stitch.
pub fn dye(palette: Palette, stencil: [Color?]) -> List<Colors> {
  require stencil.size == count
  spec plain = unlettered(palette)
  claim result.size == count
  claim every i in 0..count { result[i].front == plain[i].front }
  claim every i in 0..count { result[i].back == (stencil[i] else plain[i].back) }

  var dyed = unlettered(palette)
  for index in 0..count {
    if stencil[index] is some(ink) { dyed[index].back = ink }
  }

  dyed
}

// The harm to rule out is a message that can be read without stroking.
pub proof fn fronts_give_nothing_away(palette: Palette, one: [Color?], other: [Color?]) {
  require one.size == count, other.size == count
  claim every i in 0..count { dye(palette, one)[i].front == dye(palette, other)[i].front }
}

// Before any message is printed, each sequin has just the two colors that it would have had.
pub proof fn swap_exchanges_the_colors(colorway: Colorway) {
  spec usual = unlettered(colorway.palette(false))
  spec swapped = unlettered(colorway.palette(true))
  claim every i in 0..count {
    swapped[i].front == usual[i].back and swapped[i].back == usual[i].front
  }
}
