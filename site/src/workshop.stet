// Which cushion is on show. A sequin's colors never change, so a new design means a new cushion.
// The design is kept in the page's address, where it lasts through a reload and can be sent to a
// friend. The drawing is kept in the tab's own storage.
import browser
import router
import widgets/toasts
import ./design { Design, Message }
import ./drawing { Drawing }
import ./dyes { Colorway }
import ./keeping { Arrival, Kept }
import ./link { Link }
import ./play

fn linked() -> Link { Link.from_code(router.fragment()) else Link {} }

const storage_key = "cushion"

// Tells one entry in the tab's history from the others, or is empty if the browser can't. The
// address wouldn't do, since it has no drawing once the design has been changed.
fn current_entry() -> Text {
  if not window.supports("navigation") { return "" }
  window.navigation.current_entry?.key else ""
}

fn arrival() -> Arrival {
  timing = window.performance.get_entries_by_type("navigation").first()
  match timing?.as<PerformanceNavigationTiming>()?.type {
    some(:reload) => :reloaded
    some(:back_forward) => :returned
    else => :opened
  }
}

fn first_cushion() -> Link {
  kept = Kept.from_code(Storage.get(:session, storage_key) else "") else return linked()
  kept.cushion_for(linked(), current_entry(), arrival())
}

pub var chosen = first_cushion().design

// The drawing that the cushion came with, or that the frame loop has reported since.
pub var drawn = first_cushion().drawn

// The entry that they belong to.
var entry = current_entry()

task store {
  restart on @chosen, @drawn, @entry

  code = Kept { entry: @entry, cushion: Link { design: @chosen, drawn: @drawn } }.code()
  loop {
    // If this drawing can't be stored, an older one mustn't come back in its place.
    if not Storage.set(:session, storage_key, code) { _ = Storage.set(:session, storage_key, none) }

    // Back may wake this page as it was, after another link has stored its own drawing.
    await Window.wait_for(["pageshow"])
  }
}

// A link gives a cushion that owes nothing to the one before, even if its design is the same.
pub var links_opened = 0

// A link that's pasted into the address bar is opened without loading the page again, and so are
// those that Back and Forward go to. The address may be the one that the page had already.
task follow_address {
  loop {
    if Link.from_code(router.fragment()) is none and not router.fragment().is_empty() {
      toasts.show("That link is damaged, so this is a fresh cushion.", kind: :warning)
    }

    await Window.wait_for(["popstate"])
    opened = linked()
    @chosen = opened.design
    @drawn = opened.drawn
    @entry = current_entry()
    @links_opened += 1
    play.start_afresh()
  }
}

pub fn keep(latest: Drawing) {
  if latest != @drawn { @drawn = latest }
}

pub fn hide(message: Message) {
  change_to(Design { ..@chosen, message })
  play.show_and_hide()
  toasts.show("Your message is sewn in. Stroke up to find it.", kind: :success)
}

pub fn remove_message() { change_to(Design { ..@chosen, message: "" }) }

pub fn choose_colors(colorway: Colorway) { change_to(Design { ..@chosen, colorway }) }

pub fn set_swapped(is_swapped: Bool) { change_to(Design { ..@chosen, is_swapped }) }

fn change_to(design: Design) {
  if design == @chosen { return }
  @chosen = design
  update_address()
  play.start_afresh()
}

// The drawing is left out, since it could give a secret away.
pub fn update_address() { router.replace("#{Link { design: @chosen }.code()}") }
