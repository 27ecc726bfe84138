// One sequin, and what it means for it to lie on another.
import ./color { Color }
import ./stitches { Stitch, are_adjacent, are_neighbors, hole_offset, row_spacing }

pub const upright = 90

// How far a sequin is raised from the cloth, in degrees.
pub type Lift = Int where 0 <= it <= upright

// A sequin shows its front while it leans toward the bottom of the cushion, and its back while it
// leans toward the top.
pub type Face = front | back

pub fn Face.opposite(self) -> Face {
  if self == :front { :back } else { :front }
}

pub data Colors { front: Color, back: Color }

pub data Sequin { stitch: Stitch, colors: Colors, face: Face = :front, lift: Lift = 0 }

pub fn Sequin.color(self) -> Color {
  if @face == :front { @colors.front } else { @colors.back }
}

pub fn Sequin.turned_over(self) -> Sequin { Sequin { ..self, face: @face.opposite() } }

fn Sequin.leans_toward(self, other: Sequin) -> Bool {
  match @face {
    :front => other.stitch.row > @stitch.row
    :back => other.stitch.row < @stitch.row
  }
}

// Sequins that lean the same way overlap like roof tiles. Where two lean toward each other, the one
// that's back up is on top. If either could be, they could overlap in a ring, which no order of
// painting would show.
pub fn Sequin.lies_on(self, other: Sequin) -> Bool {
  if not @leans_toward(other) { return false }
  if other.face == @face { return are_adjacent(@stitch, other.stitch) }
  @face == :back and are_neighbors(@stitch, other.stitch)
}

// These are in hundredths of a radius, so that a proof can work in whole numbers.
const radius = 100
const row_step = (row_spacing * 100.0).round().to_int_clamped()
const hole_to_center = (hole_offset * 100.0).round().to_int_clamped()

spec fn Sequin.center_down(self) -> Int {
  @stitch.row * row_step + if @face == :front { hole_to_center } else { -hole_to_center }
}

// Whether two disks would overlap if they lay flat. This goes by their sizes and places alone, so
// it's a check on `lies_on`.
pub spec fn Sequin.overlaps(self, other: Sequin) -> Bool {
  across = (Int(@stitch.across) - other.stitch.across) * radius
  down = @center_down() - other.center_down()
  across * across + down * down < (2 * radius) * (2 * radius)
}

pub proof fn overlap_is_noticed(a: Sequin, b: Sequin) {
  require a.stitch != b.stitch
  require (Int(a.stitch.row) + a.stitch.across) % 2 == 0,
    (Int(b.stitch.row) + b.stitch.across) % 2 == 0
  claim a.overlaps(b) == (a.lies_on(b) or b.lies_on(a))

  spec columns = Int(a.stitch.across) - b.stitch.across
  prove if a.overlaps(b) {
    -2 < columns < 2 and -200 < a.center_down() - b.center_down() < 200
  }
}

// The least lift that a sequin can have while it lies on one with this lift. It's less than the
// lift beneath, since the upper one only touches with its tip.
pub fn resting_on(beneath: Lift) -> Lift {
  claim 5 * result <= 3 * beneath < 5 * (result + 1)

  beneath * 3 / 5
}

// The most lift that a sequin can have under one with this lift.
pub fn room_under(above: Lift) -> Lift {
  claim every lift: Lift { (lift <= result) == (resting_on(lift) <= above) }

  min((above * 5 + 4) / 3, upright)
}

// At this lift, a sequin's tip has drawn back behind the next row's stitches.
pub const clear = 54

// From this lift up, a sequin is seen on edge and shows neither color.
pub const on_edge = 78
