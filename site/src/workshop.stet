// Which cushion is on show. A sequin's colors never change, so a new design means a new cushion.
// The design is kept in the page's address, where it lasts through a reload and can be sent to a
// friend. The drawing is kept in the tab's own storage.
import browser
import router
import widgets/toasts
import ./design { Design, Message }
import ./drawing { Drawing }
import ./dyes { Colorway }
import ./link { Link }
import ./play

fn linked() -> Link { Link.from_code(router.fragment()) else Link {} }

const storage_key = "cushion"

// What was kept is only for a page that has been reloaded or come back to. A link that's opened
// shows just what it holds.
fn first_cushion() -> Link {
  is_return = window.performance.get_entries_by_type("navigation").any(entry => {
    entry.as<PerformanceNavigationTiming>()?.type is some(:reload | :back_forward)
  })

  kept = Link.from_code(Storage.get(:session, storage_key) else "") else return linked()
  if is_return and kept.design == linked().design { kept } else { linked() }
}

pub var chosen = first_cushion().design

// The drawing that the cushion came with, or that the frame loop has reported since.
pub var drawn = first_cushion().drawn

task store {
  restart on @chosen, @drawn

  // If this drawing can't be stored, an older one mustn't come back in its place.
  if not Storage.set(:session, storage_key, Link { design: @chosen, drawn: @drawn }.code()) {
    _ = Storage.set(:session, storage_key, none)
  }
}

// A link gives a cushion that owes nothing to the one before, even if its design is the same.
pub var links_opened = 0

// A link that's pasted into the address bar is opened without loading the page again, and so are
// those that Back and Forward go to. The address may be the one that the page had already.
task follow_address {
  loop {
    if Link.from_code(router.fragment()) is none and not router.fragment().is_empty() {
      toasts.show("That link is damaged, so this is a fresh cushion.", kind: :warning)
    }

    await Window.wait_for(["popstate"])
    opened = linked()
    @chosen = opened.design
    @drawn = opened.drawn
    @links_opened += 1
    play.start_afresh()
  }
}

pub fn keep(latest: Drawing) {
  if latest != @drawn { @drawn = latest }
}

pub fn hide(message: Message) {
  change_to(Design { ..@chosen, message })
  play.show_and_hide()
  toasts.show("Your message is sewn in. Stroke up to find it.", kind: :success)
}

pub fn remove_message() { change_to(Design { ..@chosen, message: "" }) }

pub fn choose_colors(colorway: Colorway) { change_to(Design { ..@chosen, colorway }) }

pub fn set_swapped(is_swapped: Bool) { change_to(Design { ..@chosen, is_swapped }) }

fn change_to(design: Design) {
  if design == @chosen { return }
  @chosen = design
  update_address()
  play.start_afresh()
}

// The drawing is left out, since it could give a secret away.
fn update_address() { router.replace("#{Link { design: @chosen }.code()}") }

pub action copy_link() {
  skip if running

  update_address()
  if await Clipboard.write(window.location.href) {
    toasts.show("Copied. The link opens this cushion with its message hidden.", kind: :success)
  } else {
    toasts.show("This browser wouldn't copy the link. It's in the address bar.", kind: :warning)
  }
}

// A test can't make the browser refuse to copy, but it can provide this port.
pub port Copier {
  copy_text(text: Str) within forever -> copied | refused
}

pub data BrowserCopier {}

pub BrowserCopier is Copier {
  fn copy_text(self, text: Str) -> Copier.copy_text {
    if await Clipboard.write(text) { :copied } else { :refused }
  }
}

// A link that the browser wouldn't copy, while it's on show to be copied by hand.
pub var uncopied: Text? = none

pub fn put_link_away() { @uncopied = none }

pub action copy_link_with_drawing() {
  skip if running

  address = "{window.location.href.cut('#').0}#{Link { design: @chosen, drawn: @drawn }.code()}"
  if await Copier.copy_text(address) is :copied {
    toasts.show("Copied. The link opens this cushion with your drawing on it.", kind: :success)
  } else {
    @uncopied = address
  }
}
