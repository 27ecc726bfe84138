// A wave that runs over the whole cushion, and turns every sequin to one side.
import ./pillow { scene }
import ./sequin { Face }
import ./vector { Vector }

// These are in units a second, and units. The wave is deep enough that even a sequin that has to
// wait gets over while it passes.
const speed = 105.0
const depth = 34.0

// The middle of the wave runs this far ahead of its ends.
const bow = 16.0

// It turns each sequin this many degrees a tick, which overcomes any thread.
pub const wave_push = 12.0

// `disturbed_at` is how far it had traveled when a hand last pushed any sequins.
pub data Wave { toward: Face, traveled: F64 = 0.0, disturbed_at: F64? = none }

// Whether some sequin that it covers may have been held back for too long to get over.
pub fn Wave.may_miss_some(self) -> Bool { @disturbed_at is some(at) and @traveled - at <= depth }

pub fn Wave.advanced(self, seconds: F64) -> Wave? {
  traveled = @traveled + speed * seconds
  if traveled > scene.y + bow + depth { none } else { Wave { ..self, traveled } }
}

pub fn Wave.covers(self, point: Vector) -> Bool { 0.0 <= @lead_on(point) <= depth }
pub fn Wave.has_passed(self, point: Vector) -> Bool { @lead_on(point) > depth }

// How far the front of the wave has gone beyond a point.
fn Wave.lead_on(self, point: Vector) -> F64 {
  from_start = if @toward == :back { scene.y - point.y } else { point.y }
  from_middle = 2.0 * point.x / scene.x - 1.0
  @traveled - bow * from_middle * from_middle - from_start
}
