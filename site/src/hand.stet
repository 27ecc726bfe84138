// What a person strokes the cushion with, and which way that turns the sequins.
import ./sequin { Face }
import ./vector { Vector }

// A tool touches with a row of round pads. `grip` is how many degrees it turns a sequin for each
// unit that it's dragged over it. One that `draws` a side needs no grip, since it turns that side
// up wherever it touches.
pub table Tool | label: Str | pads: Int | pad_radius: F64 | grip: F64 | dent_radius: F64
    | dent_depth: F64 | draws: Face? {
  finger | "Finger" | 1 | 4.6  | 52.0  | 28.0 | 4.6 | none
  comb   | "Comb"   | 6 | 1.8  | 125.0 | 20.0 | 3.2 | none
  palm   | "Palm"   | 1 | 12.5 | 34.0  | 46.0 | 9.0 | none
  pen    | "Pen"    | 1 | 1.7  | 0.0   | 14.0 | 1.8 | :back
  eraser | "Eraser" | 1 | 4.6  | 0.0   | 22.0 | 3.2 | :front
}

pub const tooth_spacing = 7.0

pub data Hand {
  tool: Tool,
  at: Vector,
  // The way that it has lately been going. This is shorter than 1 while it's starting or turning.
  course: Vector = Vector {},
  // The way that its row of pads runs.
  axis: Vector = Vector { x: 1.0 },
  // The side that it's turning up, once it has moved far enough to tell.
  toward: Face? = none,
}

// How far from `at` a tool can touch.
pub fn Tool.reach(self) -> F64 { @half_span() + @pad_radius }
pub fn Tool.half_span(self) -> F64 { F64(@pads - 1) * tooth_spacing / 2.0 }

// How firmly the hand touches a point, from 0 to 1. It's lighter at a pad's edge, which is where
// sequins get left half turned.
pub fn Hand.touch_at(self, point: Vector) -> F64 {
  offset = point - @at
  along = offset.dot(@axis) + @tool.half_span()
  nearest_pad = (along / tooth_spacing).round().clamp(0.0, F64(@tool.pads - 1))
  from_pad =
    Vector { x: along - nearest_pad * tooth_spacing, y: offset.cross(@axis) } / @tool.pad_radius
  (2.5 * (1.0 - from_pad.dot(from_pad))).clamp(0.0, 1.0)
}

// Whether a tool with one pad touches a point on its way straight to `to`.
pub fn Hand.passes_over(self, point: Vector, to: Vector) -> Bool {
  (way, offset) = (to - @at, point - @at)
  share = if way.dot(way) > 0.0 { (offset.dot(way) / way.dot(way)).clamp(0.0, 1.0) } else { 0.0 }
  (offset - way * share).length() < @tool.pad_radius
}

// Moves the hand by a short step. Going up turns the backs up, and going down the fronts. Going
// sideways carries on as before, or else turns over `beneath`, the face that the stroke began on.
pub fn Hand.slide(edit self, step: Vector, beneath: Face) {
  distance = step.length()
  if distance == 0.0 { return }
  @at += step

  // A pointer moves by whole pixels, so one step says little about its direction.
  @course += (step / distance - @course) * min(distance / 1.2, 1.0)
  @turn_across_course(distance)
  if @course.y < -0.5 {
    @toward = :back
  } else if @course.y > 0.5 {
    @toward = :front
  } else if @toward is none and @course.length() > 0.7 {
    @toward = beneath.opposite()
  }
}

// A comb swings round to stay square to its stroke, by the shorter way.
fn Hand.turn_across_course(edit self, distance: F64) {
  square = Vector { x: -@course.y, y: @course.x }
  turned = @axis + square * (distance / 7.0).copysign(square.dot(@axis))
  @axis = turned / turned.length()
}
