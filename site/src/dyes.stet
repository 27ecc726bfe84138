// The colors that a cushion is sewn in.
import random
import ./color { Color, hex }
import ./pillow
import ./sequin { Colors }
import ./stitches { count, stitch_at }

// A side shades from one color to another across the cushion.
pub data Ombre { name: Text, from: Color, to: Color }

fn ombre(name: Str, from: u32, to: u32) -> Ombre { Ombre { name, from: hex(from), to: hex(to) } }

pub fn Ombre.at(self, share: F64) -> Color { @from.mixed_with(@to, share) }

// A message's letters are in the color `lettering`.
pub table Colorway | front: Ombre                       | back: Ombre                         | lettering: Color {
  holly            | ombre("green", 0x1cb83c, 0x00a468) | ombre("red", 0xff2a2a, 0xf51450)    | hex(0xffd257)
  mermaid          | ombre("teal", 0x00c8b4, 0x1482f0)  | ombre("violet", 0xd228d2, 0x7828f0) | hex(0xe6fff5)
  midnight         | ombre("blue", 0x2846d2, 0x321e96)  | ombre("gold", 0xffc846, 0xf5961e)   | hex(0x1e1e6e)
  sugar            | ombre("pink", 0xff6e96, 0xf03c96)  | ombre("silver", 0xdcdce6, 0xb4c3dc) | hex(0xe6146e)
  ember            | ombre("black", 0x413c46, 0x2d2d3c) | ombre("orange", 0xff7814, 0xf5370a) | hex(0xfff5c8)
}

pub fn Colorway.label(self) -> Text { "{@front.name} and {@back.name}" }

// Gives each sequin its own two colors, since no two come out of the dye quite alike. The stencil
// has the message's color at each stitch, and nothing of it may show on the fronts.
pub fn dye(colorway: Colorway, stencil: [Color?]) -> List<Colors> {
  require stencil.size == count

  var rng = random.new(1), dyed = List<Colors>()
  for index in 0..count {
    place = pillow.on_cloth(stitch_at(index))
    share = (0.5 + 0.25 * (place.x + place.y) + 0.14 * rng.normal()).clamp(0.0, 1.0)
    back = printed(stencil[index], colorway.back.at(share), colorway.lettering)
    dyed.push(Colors { front: colorway.front.at(share), back })
  }

  dyed
}

// An emoji keeps its own colors, unless they'd be lost against the ground, as a red heart's would.
fn printed(ink: Color?, ground: Color, lettering: Color) -> Color {
  color = ink else return ground
  if color.distance_to(ground) < 130 { lettering } else { color }
}
