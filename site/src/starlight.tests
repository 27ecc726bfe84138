import test_tabs { BrowserTab, css, wait }
import ./helpers { drag, move_to, open_cushion, pixels_at }

with test_tabs

// The stars' canvas reaches a tenth of the scene past each side.
fn starlight_at(tab: BrowserTab, places: [(F64, F64)]) -> List<Int> {
  pixels_at(tab, places.map(((x, y)) => (11.0 + x, 8.8 + y)), canvas: "#sparks")
    .map(pixel => pixel.a)
}

// How much starlight there is along a line through the upper left, where the lamp is mirrored.
fn starlight_seen(tab: BrowserTab) -> List<Int> {
  starlight_at(tab, List.filled_by(20, step => (18.0 + F64(step), 29.0)))
}

test "the brightest sequins have stars, which move as the lamp follows the pointer" {
  set_time_limit(120s)
  tab = open_cushion()
  before = starlight_seen(tab)
  expect before.sum() > 0
  move_to(tab, 100.0, 80.0)
  wait(1s)
  expect starlight_seen(tab) != before
}

test "the stars twinkle, unless the person asks for less motion" {
  set_time_limit(120s)
  for is_calm in [false, true] {
    tab = open_cushion(is_calm: is_calm)

    // This calls off the demonstration, and then the lamp and the dent come to rest.
    tab.click(css("#sequins"))
    wait(3s)
    before = starlight_seen(tab)
    wait(600ms)
    expect before.sum() > 0 and (starlight_seen(tab) == before) == is_calm
    tab.close()
  }
}

// How many pixels are lit along a line through the lower right of the cushion, where nothing
// glints.
fn sparks_seen(tab: BrowserTab) -> Int {
  places = List.filled_by(30, step => (76.0 + 0.6 * F64(step), 76.0))
  starlight_at(tab, places).count(opacity => opacity > 0)
}

test "flipping throws sparks that soon fade, unless the person asks for less motion" {
  set_time_limit(120s)
  for is_calm in [false, true] {
    tab = open_cushion(is_calm: is_calm)
    tab.click("Palm")
    drag(tab, (70.0, 76.0), (100.0, 76.0))
    expect (sparks_seen(tab) == 0) == is_calm
    tab.pointer_up()
    wait(2s)
    expect sparks_seen(tab) == 0
    tab.close()
  }
}
