// What the browser holds of the cushion that's on show. The design is in the page's address, where
// it lasts through a reload and can be sent to a friend. The drawing is in the tab's own storage.
import browser
import router
import widgets/toasts
import ./design { Design }
import ./keeping { Arrival, Kept }
import ./link { Link }
import ./workshop

const storage_key = "cushion"

// What the page opens with, which is the tab's own work if the person has come back to it.
pub fn first_link() -> Link {
  kept = Kept.from_code(Storage.get(:session, storage_key) else "") else return linked()
  kept.link_for(linked(), current_entry(), arrival())
}

fn linked() -> Link { Link.from_code(router.fragment()) else Link {} }

// Tells one entry in the tab's history from the others, or is empty if the browser can't. The
// address wouldn't do, since it has no drawing once the design has been changed.
fn current_entry() -> Text {
  if not window.supports("navigation") { return "" }
  window.navigation.current_entry?.key else ""
}

fn arrival() -> Arrival {
  timing = window.performance.get_entries_by_type("navigation").first()
  match timing?.as<PerformanceNavigationTiming>()?.type {
    some(:reload) => :reloaded
    some(:back_forward) => :returned
    else => :opened
  }
}

// The entry that the drawing is stored for.
var entry = current_entry()

task store {
  restart on workshop.current, @entry

  code = Kept { entry: @entry, link: workshop.current }.code()
  loop {
    // If this drawing can't be stored, an older one mustn't come back in its place.
    if not Storage.set(:session, storage_key, code) { _ = Storage.set(:session, storage_key, none) }

    // Back may wake this page as it was, after another link has stored its own drawing.
    await Window.wait_for(["pageshow"])
  }
}

// A link that's pasted into the address bar is opened without loading the page again, and so are
// those that Back and Forward go to. The address may be the one that the page had already.
task follow_address {
  loop {
    if Link.from_code(router.fragment()) is none and not router.fragment().is_empty() {
      toasts.show("That link is damaged, so this is a fresh cushion.", kind: :warning)
    }

    await Window.wait_for(["popstate"])
    @entry = current_entry()
    workshop.open(linked())
  }
}

// The drawing is left out, since it could give a secret away.
pub fn put_in_address(design: Design) { router.replace("#{Link { design }.code()}") }
