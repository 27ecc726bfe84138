// Which cushion is on show. A sequin's colors never change, so a new design means a new cushion.
// The design is kept in the page's address, where it lasts through a reload and can be sent to a
// friend.
import browser
import router
import widgets/toasts
import ./design { Design, Message }
import ./dyes { Colorway }
import ./play

live linked = Design.from_code(router.fragment())
pub live chosen = @linked else Design {}

task report_damaged_link {
  run while @linked is none and not router.fragment().is_empty()

  toasts.show("That link is damaged, so this is a fresh cushion.", kind: :warning)
}

// A link that's pasted into the address bar changes the design without loading the page again, and
// so do Back and Forward.
task follow_address {
  restart on @chosen

  if router.arrival == :back_forward { play.start_afresh(@chosen) }
}

pub fn hide(message: Message) {
  change_to(Design { ..@chosen, message })
  play.show_and_hide()
  toasts.show("Your message is sewn in. Stroke up to find it.", kind: :success)
}

pub fn choose_colors(colorway: Colorway) { change_to(Design { ..@chosen, colorway }) }

fn change_to(design: Design) {
  if design == @chosen { return }
  choose(design)
  play.start_afresh(design)
}

fn choose(design: Design) { router.replace("#{design.code()}") }

pub action copy_link() {
  skip if running

  choose(@chosen)
  if await Clipboard.write(window.location.href) {
    toasts.show("Copied. The link opens this cushion with its message hidden.", kind: :success)
  } else {
    toasts.show("This browser wouldn't copy the link. It's in the address bar.", kind: :warning)
  }
}
