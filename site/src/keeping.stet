// The design and drawing that a tab keeps, as a Link, and which page may have them back.
import ./link { Link }

// How a page came to be loaded. It's `returned` after Back or Forward.
pub type Arrival = opened | reloaded | returned

// `entry` names the place in the tab's history that it was kept for. It's empty if the browser has
// no such names, or if an earlier version of the page kept it.
pub data Kept { entry: Text, link: Link }

pub fn Kept.code(self) -> Text {
  claim Kept.from_code(result) == self

  "{@entry} {@link.code()}"
}

pub fn Kept.from_code(code: Str) -> Kept? {
  (entry, some(link_code)) = code.cut_last(' ')
    else return Kept { entry: "", link: try Link.from_code(code) }

  Kept { entry, link: try Link.from_code(link_code) }
}

// What a page opens with when it has been loaded at `entry`, with `linked` in its address.
pub fn Kept.link_for(self, linked: Link, entry: Str, arrival: Arrival) -> Link {
  // The person's own work is there when they come back to it.
  spec is_same_place = not entry.is_empty() and entry == @entry and @link.design == linked.design
  claim if is_same_place and arrival != :opened { result == @link }

  // The harm to rule out is a link that shows a drawing from another.
  claim if arrival == :opened { result == linked }
  claim if not @entry.is_empty() and entry != @entry { result == linked }
  claim if arrival == :returned and @entry.is_empty() { result == linked }

  is_own = if @entry.is_empty() {
    arrival == :reloaded
  } else {
    arrival != :opened and entry == @entry
  }

  if is_own and @link.design == linked.design { @link } else { linked }
}
