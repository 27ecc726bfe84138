// Which cushion is on show. A sequin's colors never change, so a new design means a new cushion.
import widgets/toasts
import ./design { Design, Message }
import ./dyes { Colorway }
import ./play

pub var chosen = Design {}

pub fn hide(message: Message) {
  @chosen.message = message
  play.show_and_hide()
  toasts.show("Your message is sewn in. Stroke up to find it.", kind: :success)
}

pub fn choose_colors(colorway: Colorway) {
  if colorway == @chosen.colorway { return }
  @chosen.colorway = colorway
  play.start_afresh()
}
