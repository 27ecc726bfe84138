// Steps and questions for the page tests. Places on the cushion are in the scene's coordinates,
// which run to 110 across and 88 down.
import test_tabs { BrowserTab, css, open_blank_tab, wait }
import ./fixtures { ring }

// Unless the address says otherwise, this is a green and red cushion with no message.
pub fn open_cushion(
  address: Str = "/#holly.",
  is_calm: Bool = true,
  browser: Str = "tab",
) -> BrowserTab {
  tab = open_blank_tab(browser: browser)
  tab.resize(900, 640)
  tab.add_touch_screen()
  tab.set_frame_rate(15)
  tab.set_reduced_motion(is_calm)
  tab.visit(address)
  wait(300ms)
  tab
}

pub fn pixels_per_unit(tab: BrowserTab) -> F64 { tab.bounding_box(css("#sequins")).width / 110.0 }

pub fn move_to(tab: BrowserTab, x: F64, y: F64) {
  scale = pixels_per_unit(tab)
  tab.point_at(css("#sequins"), x * scale, y * scale)
}

// Presses and drags, and leaves the button down.
pub fn drag(tab: BrowserTab, from: (F64, F64), to: (F64, F64)) {
  move_to(tab, from.0, from.1)
  tab.pointer_down()
  for step in 1..=4 {
    share = F64(step) / 4.0
    move_to(tab, from.0 + (to.0 - from.0) * share, from.1 + (to.1 - from.1) * share)
    wait(100ms)
  }
}

pub fn stroke(tab: BrowserTab, from: (F64, F64), to: (F64, F64)) {
  drag(tab, from, to)
  tab.pointer_up()
  wait(1s)
}

// Takes the pointer along a path, with one jump to each point, and doesn't wait for the sequins.
pub fn trace_path(tab: BrowserTab, path: [(F64, F64)]) {
  for step, (x, y) in path {
    move_to(tab, x, y)
    if step == 0 { tab.pointer_down() }
  }

  tab.pointer_up()
  wait(100ms)
}

// This leaves the Pen chosen.
pub fn draw_ring(tab: BrowserTab) {
  tab.click("Pen")
  trace_path(tab, ring())
  wait(1s)
}

pub const field = "Hide a message on the backs"

pub const swap = "Swap the colors"

pub fn sew(tab: BrowserTab, message: Str) {
  tab.type(field, message)
  tab.press_in(field, "enter")
}

// The numbers of fronts, sequins on edge and backs that the page shows.
pub fn counts(tab: BrowserTab) -> List<Int> {
  tab.texts(css(".counts dd")).map(text => text.replace(",", "").to_int() else -1)
}

pub fn count_names(tab: BrowserTab) -> List<Text> { tab.texts(css(".counts dt")) }

// The red, green and blue of a few pixels round a place, added up, since any one may be a shadow or
// a glint.
pub fn shade_at(tab: BrowserTab, x: F64, y: F64) -> (Int, Int, Int) {
  scale = pixels_per_unit(tab)
  near = [(0.0, 0.0), (-0.7, 0.4), (0.7, -0.4), (0.3, 1.3), (-0.3, -1.3)].map(((dx, dy)) => {
    tab.color_at(css("#sequins"), (x + dx) * scale, (y + dy) * scale)
  })

  (near.sum(pixel => pixel.r), near.sum(pixel => pixel.g), near.sum(pixel => pixel.b))
}

// The hues on the ring that `draw_ring` draws, and in its middle.
pub fn ring_and_ground(tab: BrowserTab) -> (Hue, Hue) {
  (hue_at(tab, 13.0, 43.3), hue_at(tab, 30.0, 44.0))
}

pub type Hue = green | red | yellow | blue

pub fn hue_at(tab: BrowserTab, x: F64, y: F64) -> Hue {
  (red, green, blue) = shade_at(tab, x, y)
  if blue > max(red, green) { return :blue }
  if green > red { :green } else if 3 * (green - blue) > red - blue { :yellow } else { :red }
}
