// Which cushion is on show. A sequin's colors never change, so a new design means a new cushion.
// The design is kept in the page's address, where it lasts through a reload and can be sent to a
// friend.
import browser
import router
import widgets/toasts
import ./design { Design, Message }
import ./dyes { Colorway }
import ./play

live linked = Design.from_code(router.fragment())
pub live chosen = @linked else Design {}

task report_damaged_link {
  run while @linked is none and not router.fragment().is_empty()

  toasts.show("That link is damaged, so this is a fresh cushion.", kind: :warning)
}

pub fn hide(message: Message) {
  choose(Design { ..@chosen, message })
  play.show_and_hide()
  toasts.show("Your message is sewn in. Stroke up to find it.", kind: :success)
}

pub fn choose_colors(colorway: Colorway) {
  if colorway == @chosen.colorway { return }
  choose(Design { ..@chosen, colorway })
  play.start_afresh()
}

fn choose(design: Design) { router.replace("#{design.code()}") }

pub action copy_link() {
  skip if running

  choose(@chosen)
  if await Clipboard.write(window.location.href) {
    toasts.show("Copied. The link opens this cushion with its message hidden.", kind: :success)
  } else {
    toasts.show("This browser wouldn't copy the link. It's in the address bar.", kind: :warning)
  }
}
