// The one cushion that a tab keeps, and which page may have it back.
import ./link { Link }

// How a page came to be loaded. It's `returned` after Back or Forward.
pub type Arrival = opened | reloaded | returned

// `entry` names the place in the tab's history where the cushion was on show. It's empty if the
// browser has no such names, or if an earlier version of the page kept the cushion.
pub data Kept { entry: Text, cushion: Link }

pub fn Kept.code(self) -> Text {
  claim Kept.from_code(result) == self

  "{@entry} {@cushion.code()}"
}

pub fn Kept.from_code(code: Str) -> Kept? {
  (entry, some(cushion_code)) = code.cut_last(' ')
    else return Kept { entry: "", cushion: try Link.from_code(code) }

  Kept { entry, cushion: try Link.from_code(cushion_code) }
}

// The cushion for a page that has been loaded at `entry`, with `linked` in its address.
pub fn Kept.cushion_for(self, linked: Link, entry: Str, arrival: Arrival) -> Link {
  // The person's own work is there when they come back to it.
  spec is_same_place = not entry.is_empty() and entry == @entry and @cushion.design == linked.design
  claim if is_same_place and arrival != :opened { result == @cushion }

  // The harm to rule out is a link that shows a drawing from another.
  claim if arrival == :opened { result == linked }
  claim if not @entry.is_empty() and entry != @entry { result == linked }
  claim if arrival == :returned and @entry.is_empty() { result == linked }

  is_own = if @entry.is_empty() {
    arrival == :reloaded
  } else {
    arrival != :opened and entry == @entry
  }

  if is_own and @cushion.design == linked.design { @cushion } else { linked }
}
