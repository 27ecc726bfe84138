// The colors that a cushion is sewn in.
import random
import ./color { Color, hex }
import ./pillow
import ./sequin { Colors }
import ./stitches { count, stitch_at }

// Each side shades from one color to another across the cushion.
pub data Ombre { from: Color, to: Color }

const greens = Ombre { from: hex(0x1cb83c), to: hex(0x00a468) }
const reds = Ombre { from: hex(0xff2a2a), to: hex(0xf51450) }

pub const thread = hex(0xffd257)

fn Ombre.at(self, share: F64) -> Color { @from.mixed_with(@to, share) }

// Gives each sequin its own two colors, since no two come out of the dye quite alike. The stencil
// has the message's color at each stitch, and nothing of it may show on the fronts.
pub fn dye(stencil: [Color?]) -> List<Colors> {
  require stencil.size == count

  var rng = random.new(1), dyed = List<Colors>()
  for index in 0..count {
    place = pillow.on_cloth(stitch_at(index))
    share = (0.5 + 0.25 * (place.x + place.y) + 0.14 * rng.normal()).clamp(0.0, 1.0)
    dyed.push(Colors { front: greens.at(share), back: printed(stencil[index], reds.at(share)) })
  }

  dyed
}

// An emoji keeps its own colors, unless they'd be lost against the ground, as a red heart's would.
fn printed(ink: Color?, ground: Color) -> Color {
  color = ink else return ground
  if color.distance_to(ground) < 130 { thread } else { color }
}
