import test_tabs { BrowserTab, css, wait }
import ./helpers {
  all_flipped, counts, drag, draw_ring, hue_at, move_to, open_cushion, pixels_at, pixels_per_unit,
  shade_at, stroke, trace_path, untouched,
}

with test_tabs

test "a stroke up turns its track red, and a palm smooths it back" {
  set_time_limit(120s)
  tab = open_cushion()
  expect counts(tab) == untouched and hue_at(tab, 30.0, 35.0) == :green

  stroke(tab, (30.0, 50.0), (30.0, 20.0))
  expect hue_at(tab, 30.0, 35.0) == :red
  expect [(40.0, 35.0), (30.0, 60.0), (80.0, 35.0)].all(((x, y)) => hue_at(tab, x, y) == :green)

  // The track is about 7.5 by 33, and there's a sequin to every 2.25 square units.
  expect 90 < counts(tab)[2] < 130 and counts(tab)[1] > 0 and counts(tab).sum() == 4428

  tab.click("Palm")
  stroke(tab, (30.0, 6.0), (30.0, 70.0))
  expect counts(tab) == untouched and hue_at(tab, 30.0, 35.0) == :green
}

test "the comb leaves stripes" {
  set_time_limit(120s)
  tab = open_cushion()
  tab.click("Comb")
  expect tab.texts(css(".tools [aria-pressed=true]")) == ["Comb"]
  stroke(tab, (55.0, 60.0), (55.0, 25.0))
  expect [51.5, 55.0, 58.5, 62.0, 65.5].map(x => hue_at(tab, x, 42.0))
    == [:red, :green, :red, :green, :red]
}

test "the pen draws a whole ring and a dot, and the eraser cuts through it" {
  set_time_limit(120s)
  tab = open_cushion()
  draw_ring(tab)
  trace_path(tab, [(55.0, 75.0)])
  wait(1s)

  // A sequin that's back up lies a little above its stitch.
  places = [(13.0, 43.3), (47.0, 43.3), (30.0, 26.3), (30.0, 60.3), (55.0, 74.3), (30.0, 44.0)]
  expect places.map(((x, y)) => hue_at(tab, x, y)) == [:red, :red, :red, :red, :red, :green]
  expect counts(tab)[1] == 0 and tab.count(css(".hand.pen")) == 1

  tab.click("Eraser")
  stroke(tab, (30.0, 70.0), (30.0, 18.0))
  expect places.map(((x, y)) => hue_at(tab, x, y)) == [:red, :red, :green, :green, :red, :green]
  expect counts(tab)[1] == 0 and tab.count(css(".hand.eraser")) == 1
}

test "hovering, clicking and the right button flip nothing" {
  set_time_limit(120s)
  tab = open_cushion()
  move_to(tab, 50.0, 60.0)
  tab.click(css("#sequins"))
  tab.right_click(css("#sequins"))
  move_to(tab, 50.0, 20.0)
  wait(1s)
  expect counts(tab) == untouched
}

test "pressing moves the light round the finger, until it's let go" {
  set_time_limit(120s)
  tab = open_cushion()
  move_to(tab, 50.0, 40.0)
  wait(2s)
  (near, far) = (shade_at(tab, 42.0, 32.0), shade_at(tab, 90.0, 70.0))

  // That side of the dent is turned away from the lamp.
  tab.pointer_down()
  wait(2s)
  expect shade_at(tab, 42.0, 32.0).1 < near.1 - 100 and shade_at(tab, 90.0, 70.0) == far

  tab.pointer_up()
  wait(2s)
  expect (shade_at(tab, 42.0, 32.0).1 - near.1).abs() < 10 and counts(tab) == untouched
}

test "the chosen tool is drawn under the pointer, and lifts when the touch is interrupted" {
  set_time_limit(120s)
  tab = open_cushion()
  expect tab.count(css(".hand")) == 0
  tab.click("Comb")
  move_to(tab, 55.0, 44.0)
  expect tab.count(css(".hand.comb:not(.down)")) == 1

  tab.finger_down(css("#sequins"), 100.0, 100.0)
  wait(200ms)
  expect (tab.count(css(".hand")), tab.count(css(".hand.comb.down"))) == (1, 1)
  tab.cancel_touch()
  wait(200ms)
  expect tab.count(css(".hand.down")) == 0
}

test "a stroke ends if the person goes to another tab in the middle of it" {
  set_time_limit(120s)
  tab = open_cushion()
  drag(tab, (30.0, 60.0), (30.0, 40.0))
  expect tab.count(css(".hand.down")) == 1
  tab.hide()
  tab.show()
  wait(300ms)
  expect tab.count(css(".hand.down")) == 0
}

test "a stroke can run off the cushion, and ends when it's let go there" {
  set_time_limit(120s)
  tab = open_cushion()
  stroke(tab, (30.0, 30.0), (-20.0, 5.0))
  flipped = counts(tab)
  expect flipped[2] > 50
  move_to(tab, 80.0, 70.0)
  move_to(tab, 80.0, 20.0)
  wait(1s)
  expect counts(tab) == flipped
}

test "changing tools in the middle of a stroke leaves that stroke as it was" {
  set_time_limit(120s)
  tab = open_cushion()
  drag(tab, (55.0, 70.0), (55.0, 50.0))
  tab.press_in("Palm", "enter")
  move_to(tab, 55.0, 20.0)
  tab.pointer_up()
  wait(1s)
  expect (hue_at(tab, 55.0, 30.0), hue_at(tab, 63.0, 30.0)) == (:red, :green)
}

test "two fingers each leave their own track" {
  set_time_limit(120s)
  tab = open_cushion()
  (canvas, unit) = (css("#sequins"), pixels_per_unit(tab))
  tab.finger_down(canvas, 30.0 * unit, 65.0 * unit, finger: 1)
  tab.finger_down(canvas, 80.0 * unit, 65.0 * unit, finger: 2)
  tab.finger_move(canvas, 30.0 * unit, 45.0 * unit, finger: 1)
  tab.finger_up(finger: 1)
  tab.finger_move(canvas, 80.0 * unit, 20.0 * unit, finger: 2)
  tab.finger_up(finger: 2)
  wait(1s)
  expect [30.0, 55.0, 80.0].map(x => hue_at(tab, x, 55.0)) == [:red, :green, :red]
  expect [30.0, 55.0, 80.0].map(x => hue_at(tab, x, 30.0)) == [:green, :green, :red]
}

test "Flip all and Smooth all turn every sequin, even if one interrupts the other" {
  set_time_limit(120s)
  tab = open_cushion()
  tab.click("Flip all")
  wait(2s)
  expect counts(tab) == all_flipped and hue_at(tab, 15.0, 70.0) == :red

  tab.click("Smooth all")
  wait(600ms)
  expect (hue_at(tab, 55.0, 12.0), hue_at(tab, 55.0, 78.0)) == (:green, :red)
  tab.double_click("Flip all")
  wait(400ms)
  tab.click("Smooth all")
  wait(2s)
  expect counts(tab) == untouched
}

// How many of 120 points show the cloth, in a band 12 deep that's level with `y`.
fn cloth_seen(tab: BrowserTab, y: F64) -> Int {
  places = List.filled_by(120, step => (45.0 + F64(step % 20), y - 6.0 + 0.1 * F64(step)))
  pixels_at(tab, places).count(pixel => pixel.a < 128)
}

test "either wave stands the sequins on edge as it passes, so that the cloth shows between them" {
  set_time_limit(120s)
  tab = open_cushion()
  for (button, crest) in [("Flip all", 37.0), ("Smooth all", 51.0)] {
    tab.click(button)
    wait(600ms)
    expect counts(tab)[1] > 100 and cloth_seen(tab, crest) > 3
    wait(2s)
    expect counts(tab)[1] == 0 and cloth_seen(tab, crest) == 0
  }
}
