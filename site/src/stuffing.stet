// The dents that hands make. The stuffing under each stitch is a spring, so a dent trails behind a
// stroke, and wobbles as it fills out.
import ./hand { Hand }
import ./pillow { Seat }
import ./vector { Vector }

// `slope` is how quickly the depth grows to the right and downward.
pub data Dent { depth: F64 = 0.0, slope: Vector = Vector {} }
pub Dent is vector

const stiffness = 170.0
const damping = 11.0

// A spring is only stable in short steps.
const longest_step = 1.0 / 100.0

data Spring { dent: Dent = Dent {}, speed: Dent = Dent {} }

pub type Stuffing { springs: List<Spring> }

pub fn Stuffing.new(count: Size) -> Stuffing { Stuffing { springs: List.filled(count, Spring {}) } }

pub fn Stuffing.dent(self, index: Int) -> Dent { @springs[index].dent }

// Returns whether any of it is still moving.
pub fn Stuffing.advance(edit self, seats: [Seat], hands: [Hand], seconds: F64) -> Bool {
  steps = (seconds / longest_step).ceil().to_int_clamped(1, 100)
  var is_moving = false
  for index, seat in seats {
    edit spring = @springs[index]
    goal = pressed(hands, seat.position.flat()) * seat.softness()
    for _ in 0..steps { spring.pull(goal, seconds / F64(steps)) }
    if (spring.dent - goal).depth.abs() > 0.02 or spring.speed.depth.abs() > 0.2 {
      is_moving = true
    }
  }

  is_moving
}

fn Spring.pull(edit self, goal: Dent, seconds: F64) {
  @speed += ((goal - @dent) * stiffness - @speed * damping) * seconds
  @dent += @speed * seconds
}

fn pressed(hands: [Hand], point: Vector) -> Dent {
  depth = depth_at(hands, point)
  if depth == 0.0 { return Dent {} }
  right = depth_at(hands, point + Vector { x: 0.1 })
  below = depth_at(hands, point + Vector { y: 0.1 })
  Dent { depth, slope: Vector { x: right - depth, y: below - depth } / 0.1 }
}

// Hands that press in one place don't go any deeper than the deepest would alone.
fn depth_at(hands: [Hand], point: Vector) -> F64 {
  var depth = 0.0
  for hand in hands { depth = max(depth, depth_under(hand, point)) }
  depth
}

fn depth_under(hand: Hand, point: Vector) -> F64 {
  span = hand.tool.half_span()
  offset = point - hand.at - hand.axis * (point - hand.at).dot(hand.axis).clamp(-span, span)
  distance = offset.length() / hand.tool.dent_radius
  if distance >= 1.0 { return 0.0 }

  // The cloth gathers into creases that run toward the hand.
  creases = 0.3 * distance * distance * (7.0 * offset.y.atan2(offset.x)).cos()
  hand.tool.dent_depth * (1.0 - distance * distance).powi(4) * (1.0 + creases)
}
