// Which cushion is on show. A sequin's colors never change, so a new design means a new cushion.
// The design is kept in the page's address, where it lasts through a reload and can be sent to a
// friend.
import browser
import router
import widgets/toasts
import ./design { Design, Message }
import ./dyes { Colorway }
import ./play

pub var chosen = Design.from_code(router.fragment()) else Design {}

// A link gives a cushion that owes nothing to the one before, even if its design is the same.
pub var links_opened = 0

// A link that's pasted into the address bar is opened without loading the page again, and so are
// those that Back and Forward go to. The address may be the one that the page had already.
task follow_address {
  loop {
    if Design.from_code(router.fragment()) is none and not router.fragment().is_empty() {
      toasts.show("That link is damaged, so this is a fresh cushion.", kind: :warning)
    }

    await Window.wait_for(["popstate"])
    @chosen = Design.from_code(router.fragment()) else Design {}
    @links_opened += 1
    play.start_afresh()
  }
}

pub fn hide(message: Message) {
  change_to(Design { ..@chosen, message })
  play.show_and_hide()
  toasts.show("Your message is sewn in. Stroke up to find it.", kind: :success)
}

pub fn choose_colors(colorway: Colorway) { change_to(Design { ..@chosen, colorway }) }

fn change_to(design: Design) {
  if design == @chosen { return }
  @chosen = design
  update_address()
  play.start_afresh()
}

fn update_address() { router.replace("#{@chosen.code()}") }

pub action copy_link() {
  skip if running

  update_address()
  if await Clipboard.write(window.location.href) {
    toasts.show("Copied. The link opens this cushion with its message hidden.", kind: :success)
  } else {
    toasts.show("This browser wouldn't copy the link. It's in the address bar.", kind: :warning)
  }
}
