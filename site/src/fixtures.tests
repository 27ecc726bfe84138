// Cushions, drawings and touches for the tests that need no page. helpers.tests is for the others.
import random
import ./color { hex }
import ./cushion { Cushion, Touch, advance, sew }
import ./drawing { Drawing }
import ./dyes { Colorway, Palette }
import ./fabric { Fabric, Tally }
import ./hand { Tool }
import ./sequin { Colors, Face }
import ./stitches { count }
import ./vector { Vector }

pub const green_and_red = Colors { front: hex(0x00ff00), back: hex(0xff0000) }
pub const blue_and_white = Colors { front: hex(0x0000ff), back: hex(0xffffff) }

pub fn every_palette() -> List<Palette> {
  Colorway.all.flat_map(colorway => [colorway.palette(false), colorway.palette(true)])
}

pub fn random_drawing(seed: u8) -> Drawing {
  var rng = random.new(seed)
  List.filled_by(count, _ => if rng.chance(0.5) { Face.back } else { Face.front })
}

pub fn plain_fabric() -> Fabric { Fabric(List.filled(count, green_and_red), drawing.smooth()) }

pub fn plain_cushion() -> Cushion { sew(List.filled(count, green_and_red), drawing.smooth()) }

// Points round a ring of radius 17, which end where they began.
pub fn ring() -> List<(F64, F64)> {
  List.filled_by(25, step => {
    angle = F64(15 * step).to_radians()
    (30.0 + 17.0 * angle.cos(), 44.0 + 17.0 * angle.sin())
  })
}

// Touches that take a tool along a path, with one jump to each point.
pub fn along(tool: Tool, path: [(F64, F64)]) -> List<Touch> {
  var touches = List<Touch>()
  for (x, y) in path {
    at = Vector { x, y }
    touches.push(if touches.is_empty() { :press(1, tool, at) } else { :drag(1, at) })
  }

  touches + [:release(1)]
}

// Gives the cushion a frame for each touch, and doesn't wait for it to settle.
pub fn perform(edit cushion: Cushion, touches: [Touch]) {
  for touch in touches { _ = advance(edit cushion, [touch], 1.0 / 60.0) }
}

pub fn settle(edit cushion: Cushion) -> Tally {
  for _ in 0..600 {
    report = advance(edit cushion, [], 1.0 / 60.0)
    if not report.is_moving { return report.tally }
  }

  panic("the cushion never came to rest")
}

// Strokes in a straight line over some frames, and waits for the sequins to settle.
pub fn stroke(
  edit cushion: Cushion,
  tool: Tool,
  from: (F64, F64),
  to: (F64, F64),
  frames: Int = 30,
) -> Tally {
  (start, end) = (Vector { x: from.0, y: from.1 }, Vector { x: to.0, y: to.1 })
  _ = advance(edit cushion, [:press(1, tool, start)], 1.0 / 60.0)
  for frame in 1..=frames {
    _ = advance(
      edit cushion,
      [:drag(1, start + (end - start) * (F64(frame) / F64(frames)))],
      1.0 / 60.0,
    )
  }

  _ = advance(edit cushion, [:release(1)], 1.0 / 60.0)
  settle(edit cushion)
}

pub fn sides(cushion: Cushion) -> List<Face> {
  cushion.surface.fabric.sequins.map(each => each.face)
}

// The sides that a smooth cushion is left with.
pub fn left_by(touches: [Touch]) -> List<Face> {
  var cushion = plain_cushion()
  perform(edit cushion, touches)
  _ = settle(edit cushion)
  sides(cushion)
}

// Something that one of two hands does in a frame, for tests to generate.
pub type Gesture =
  | press(Bool, Tool, u8, u8)
  | drag(Bool, u8, u8)
  | release(Bool)
  | wave(Face)
  | wait

// Any two bytes give a place on the scene, or a little beyond it.
pub fn spot(x: u8, y: u8) -> Vector { Vector { x: F64(x) / 2.0, y: F64(y) / 2.5 } }

pub fn Gesture.touches(self) -> List<Touch> {
  match self {
    :press(id, tool, x, y) => [:press(Int(id), tool, spot(x, y))]
    :drag(id, x, y) => [:drag(Int(id), spot(x, y))]
    :release(id) => [:release(Int(id))]
    :wave(toward) => [:wave(toward)]
    :wait => []
  }
}
