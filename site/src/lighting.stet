// The room that the sequins mirror. A sequin's tilt is the flat part of the direction that it
// faces, and it's brightest at the tilt that reflects a light straight at the viewer.
import ./pillow { scene }
import ./raster { Sheen }
import ./vector { Vector }

// The tilt at which a sequin mirrors the lamp, when nobody has moved that.
pub const usual_lamp = Vector { x: -0.14, y: -0.17 }

// One window is to the right. The others are above and below, where a turning sequin flashes in
// them.
const windows = [Vector { x: 0.5, y: 0.2 }, Vector { x: 0.1, y: -0.8 }, Vector { x: -0.1, y: 0.76 }]

// Small lights hang round the lamp and move with it, so that no part of the cushion is dull.
const bulbs = [
  Vector { x: 0.42, y: -0.02 },
  Vector { x: 0.24, y: 0.27 },
  Vector { x: -0.1, y: 0.4 },
  Vector { x: 0.36, y: 0.55 },
]

// Each sequin is a little domed, so its edge is tilted this much further than its center.
const doming = 0.06

// The lamp drifts after the pointer, so that the glints move even before the cushion is touched.
pub fn lamp_following(lamp: Vector, pointer: Vector?, seconds: F64) -> Vector {
  at = pointer else return lamp
  offset = Vector {
    x: (at.x / scene.x).clamp(0.0, 1.0) - 0.5,
    y: (at.y / scene.y).clamp(0.0, 1.0) - 0.5,
  }

  gap = usual_lamp + offset * 0.16 - lamp
  if gap.length() < 0.001 { lamp } else { lamp + gap * min(6.0 * seconds, 1.0) }
}

fn glow(tilt: Vector, light: Vector, spread: F64) -> F64 {
  falloff = 1.0 / (1.0 + (tilt - light).dot(tilt - light) / (spread * spread))
  falloff * falloff
}

pub fn brightness(tilt: Vector, lamp: Vector) -> F64 {
  soft = 0.66 * glow(tilt, lamp, 0.6)
    + 0.45 * glow(tilt, lamp, 0.15)
    + windows.sum(window => 0.48 * glow(tilt, window, 0.26))
  sharp = 2.4 * glow(tilt, lamp, 0.045) + bulbs.sum(bulb => 2.0 * glow(tilt, lamp + bulb, 0.03))
  0.27 + soft + sharp
}

// `across` and `along` are the disk's own axes, and `exposure` is the share of light that reaches
// it.
pub fn sheen(tilt: Vector, across: Vector, along: Vector, lamp: Vector, exposure: F64) -> Sheen {
  level = brightness(tilt, lamp)
  slope = Vector {
    x: brightness(tilt + across * doming, lamp) - brightness(tilt - across * doming, lamp),
    y: brightness(tilt + along * doming, lamp) - brightness(tilt - along * doming, lamp),
  } / 2.0

  toward_lamp = lamp - tilt
  rim = Vector { x: across.dot(toward_lamp), y: along.dot(toward_lamp) }
    * (0.55 / (toward_lamp.length() + 0.1))
  Sheen {
    level: level * exposure,
    slope: slope.limited_to(0.45 * level) * exposure,
    rim: rim * exposure,
  }
}
