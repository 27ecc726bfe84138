// Steps and questions for the page tests. Places on the cushion are in the scene's coordinates,
// which run to 110 across and 88 down.
import test_tabs { BrowserTab, TestColor, css, open_blank_tab, wait }
import ./design { Design }
import ./fixtures { random_drawing, ring }
import ./link { Link }

// What the page says, and what its controls are called.
pub const field = "Hide a message on the backs"
pub const swap = "Swap the colors"
pub const for_a_friend = "Copy a link for a friend"
pub const with_drawing = "Copy a link with my drawing"
pub const damaged = "That link is damaged, so this is a fresh cushion."

// A green and red cushion with no message.
pub const plain_holly = "/#2.holly..smooth.end"

// Unless the address says otherwise, this is a green and red cushion with no message.
pub fn open_cushion(
  address: Str = "/#holly.",
  is_calm: Bool = true,
  browser: Str = "tab",
) -> BrowserTab {
  tab = open_blank_tab(browser: browser)
  tab.resize(900, 640)
  tab.add_touch_screen()
  tab.set_frame_rate(15)
  tab.set_reduced_motion(is_calm)
  tab.visit(address)
  wait(300ms)
  tab
}

pub fn pixels_per_unit(tab: BrowserTab) -> F64 { tab.bounding_box(css("#sequins")).width / 110.0 }

pub fn move_to(tab: BrowserTab, x: F64, y: F64) {
  scale = pixels_per_unit(tab)
  tab.point_at(css("#sequins"), x * scale, y * scale)
}

pub fn between(from: (F64, F64), to: (F64, F64), share: F64) -> (F64, F64) {
  (from.0 + (to.0 - from.0) * share, from.1 + (to.1 - from.1) * share)
}

// Presses and drags, and leaves the button down.
pub fn drag(tab: BrowserTab, from: (F64, F64), to: (F64, F64)) {
  move_to(tab, from.0, from.1)
  tab.pointer_down()
  for step in 1..=4 {
    (x, y) = between(from, to, F64(step) / 4.0)
    move_to(tab, x, y)
    wait(100ms)
  }
}

pub fn stroke(tab: BrowserTab, from: (F64, F64), to: (F64, F64)) {
  drag(tab, from, to)
  tab.pointer_up()
  wait(1s)
}

// Takes the pointer along a path, with one jump to each point, and doesn't wait for the sequins.
pub fn trace_path(tab: BrowserTab, path: [(F64, F64)]) {
  for step, (x, y) in path {
    move_to(tab, x, y)
    if step == 0 { tab.pointer_down() }
  }

  tab.pointer_up()
  wait(100ms)
}

// This leaves the Pen chosen.
pub fn draw_ring(tab: BrowserTab) {
  tab.click("Pen")
  trace_path(tab, ring())
  wait(1s)
}

pub fn sew(tab: BrowserTab, message: Str) {
  tab.type(field, message)
  tab.press_in(field, "enter")
}

// Presses a button, and returns what it copied as an address on this site.
pub fn copied_by(tab: BrowserTab, button: Str) -> Text {
  tab.click(button)
  wait(100ms)
  (start, some(code)) = (tab.copied() else "").cut('#') else panic("no link was copied")
  expect start.starts_with("http") and start.ends_with("/")
  "/#{code}"
}

// Links to a random drawing, with a message of 30 emoji.
pub fn longest_link(is_swapped: Bool = false) -> Text {
  design = Design { colorway: :midnight, is_swapped, message: "😀".repeat(30) }
  "/#{Link { design, drawn: random_drawing(6) }.code()}"
}

// The numbers of fronts, sequins on edge and backs that the page shows.
pub fn counts(tab: BrowserTab) -> List<Int> {
  tab.texts(css(".counts dd")).map(text => text.replace(",", "").to_int() else -1)
}

// The counts of a smooth cushion, of one after Flip all, and of one after `draw_ring`.
pub const untouched: List<Int> = [4428, 0, 0]
pub const all_flipped: List<Int> = [0, 0, 4428]
pub const just_the_ring: List<Int> = [4249, 0, 179]

// The counts are the same every time that they're looked at, for four seconds.
pub fn expect_to_stay(tab: BrowserTab, wanted: [Int]) {
  for _ in 0..10 {
    wait(400ms)
    expect counts(tab) == wanted
  }
}

pub fn count_names(tab: BrowserTab) -> List<Text> { tab.texts(css(".counts dt")) }

// Whether Undo and Redo are enabled.
pub fn buttons(tab: BrowserTab) -> (Bool, Bool) { (tab.is_enabled("Undo"), tab.is_enabled("Redo")) }

pub fn pixels_at(
  tab: BrowserTab,
  places: [(F64, F64)],
  canvas: Str = "#sequins",
) -> List<TestColor> {
  scale = pixels_per_unit(tab)
  places.map(((x, y)) => tab.color_at(css(canvas), x * scale, y * scale))
}

// Pixels from all over the part of the cushion that a message can cover.
pub fn samples(tab: BrowserTab) -> List<TestColor> {
  places = List.filled_by(120, step => (15.0 + 7.0 * F64(step % 12), 14.0 + 0.5 * F64(step)))
  pixels_at(tab, places)
}

// The red, green and blue of a few pixels round a place, added up, since any one may be a shadow or
// a glint.
pub fn shade_at(tab: BrowserTab, x: F64, y: F64) -> (Int, Int, Int) {
  offsets = [(0.0, 0.0), (-0.7, 0.4), (0.7, -0.4), (0.3, 1.3), (-0.3, -1.3)]
  near = pixels_at(tab, offsets.map(((dx, dy)) => (x + dx, y + dy)))
  (near.sum(pixel => pixel.r), near.sum(pixel => pixel.g), near.sum(pixel => pixel.b))
}

// The hues on the ring that `draw_ring` draws, and in its middle.
pub fn ring_and_ground(tab: BrowserTab) -> (Hue, Hue) {
  (hue_at(tab, 13.0, 43.3), hue_at(tab, 30.0, 44.0))
}

pub type Hue = green | red | yellow | blue

pub fn hue_at(tab: BrowserTab, x: F64, y: F64) -> Hue {
  (red, green, blue) = shade_at(tab, x, y)
  if blue > max(red, green) { return :blue }
  if green > red { :green } else if 3 * (green - blue) > red - blue { :yellow } else { :red }
}

// A T has ink at both ends of its bar and at the foot of its stem, and none beside that. An L, a
// mirrored letter or one that's upside down would give another answer.
pub const on_a_t = [(41.0, 27.0), (69.0, 27.0), (55.0, 60.0), (41.0, 60.0), (69.0, 60.0)]

pub fn hues_on_a_t(tab: BrowserTab) -> List<Hue> { on_a_t.map(((x, y)) => hue_at(tab, x, y)) }

// Whether there's gold along a row that a first line of letters crosses.
pub fn has_lettering(tab: BrowserTab) -> Bool {
  any step in 0..20 { hue_at(tab, 25.0 + 3.0 * F64(step), 32.0) == :yellow }
}
