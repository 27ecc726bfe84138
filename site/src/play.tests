// Undo and Redo, from their buttons and keys.
import test_tabs { BrowserTab, css, wait }
import ./fixtures { ring }
import ./helpers {
  all_flipped, buttons, count_names, counts, draw_ring, field, hue_at, move_to, open_cushion, sew,
  stroke, trace_path, untouched,
}

with test_tabs

fn lines_seen(tab: BrowserTab) -> List<Bool> {
  [30.0, 55.0, 80.0].map(x => hue_at(tab, x, 44.0) == :red)
}

test "three quick lines are undone and redone, and a new step clears Redo" {
  set_time_limit(120s)
  tab = open_cushion()
  expect buttons(tab) == (false, false)
  tab.click("Pen")
  for x in [30.0, 55.0, 80.0] { trace_path(tab, [(x, 20.0), (x, 70.0)]) }
  tab.click("Undo")
  wait(1s)
  expect lines_seen(tab) == [true, true, false] and buttons(tab) == (true, true)

  for _ in 0..2 { tab.click("Undo") }
  wait(1s)
  expect counts(tab) == untouched and buttons(tab) == (false, true)

  for _ in 0..3 { tab.click("Redo") }
  wait(1s)
  expect lines_seen(tab) == [true, true, true] and buttons(tab) == (true, false)

  tab.click("Undo")
  trace_path(tab, [(42.0, 44.0)])
  expect buttons(tab) == (true, false)
}

test "Flip all is seen to swing back to the ring, and Smooth all on a smooth cushion isn't a step" {
  set_time_limit(120s)
  tab = open_cushion()
  tab.click("Smooth all")
  wait(300ms)
  expect buttons(tab) == (false, false)

  draw_ring(tab)
  drawn = counts(tab)
  for pause in [2s, 650ms] {
    tab.click("Flip all")
    wait(pause)
    expect (counts(tab) == all_flipped) == (pause == 2s)
    tab.click("Undo")
    expect test_tabs.becomes_true(1s, () => counts(tab)[1] > 500)
    wait(2s)
    expect counts(tab) == drawn
  }
}

test "the shortcuts work even from a button that has run out, but not in the message field" {
  set_time_limit(120s)
  modifier = each("ctrl", "meta")
  (undo, redo) = ("{modifier}+z", "{modifier}+shift+z")
  tab = open_cushion()
  draw_ring(tab)
  drawn = counts(tab)
  tab.press_in(field, undo)
  wait(600ms)
  expect counts(tab) == drawn

  tab.click("Undo")
  wait(600ms)
  tab.press(redo)
  wait(600ms)
  expect counts(tab) == drawn

  // None of these waits for the sequins. test/one_frame.mjs has them before the next frame too.
  for keys in [undo, redo, undo] { tab.press_in(css("#sequins"), keys) }
  wait(600ms)
  tab.press_in(field, redo)
  wait(600ms)
  expect counts(tab) == untouched and buttons(tab) == (false, true)
}

test "Undo ends a stroke and takes it back, and Redo with nothing to do lets it go on" {
  set_time_limit(120s)
  tab = open_cushion()
  tab.click("Pen")
  helpers.drag(tab, (30.0, 70.0), (30.0, 50.0))
  tab.press("ctrl+shift+z")
  move_to(tab, 30.0, 30.0)
  wait(600ms)
  expect hue_at(tab, 30.0, 40.0) == :red

  tab.press("ctrl+z")
  move_to(tab, 60.0, 30.0)
  wait(600ms)
  expect counts(tab) == untouched and tab.count(css(".hand:not(.down)")) == 1
}

test "the arrows start a new stroke after Undo" {
  set_time_limit(120s)
  tab = open_cushion()
  tab.click("Pen")
  for keys in ["left", "left", "ctrl+z", "down", "down"] { tab.press_in(css("#sequins"), keys) }
  wait(600ms)
  expect (hue_at(tab, 53.0, 43.3), hue_at(tab, 47.0, 49.0)) == (:green, :red)
}

test "steps last through new colors, which Undo doesn't change" {
  set_time_limit(120s)
  tab = open_cushion()
  draw_ring(tab)
  drawn = counts(tab)
  tab.click("Palm")
  stroke(tab, (75.0, 70.0), (75.0, 20.0))
  stroked = counts(tab)
  tab.click("teal and violet")
  wait(200ms)
  both = counts(tab)
  expect stroked[1] > 0 and both[1] == 0 and both[0] >= stroked[0] and both[2] >= stroked[2]

  tab.click("Undo")
  wait(1s)
  expect counts(tab) == drawn and count_names(tab) == ["teal", "on edge", "violet"]
  tab.click("Redo")
  wait(1s)
  expect counts(tab) == both
}

test "a message leaves the cushion smooth, and Undo brings the drawing back over it" {
  set_time_limit(120s)
  tab = open_cushion()
  draw_ring(tab)
  drawn = counts(tab)
  sew(tab, "IT'S A GIRL")
  wait(2s)
  expect counts(tab) == all_flipped
  if each(false, true) {
    wait(3s)
    expect counts(tab) == untouched
  }

  tab.click("Undo")
  wait(3s)
  expect counts(tab) == drawn
  expect ring().any(((x, y)) => hue_at(tab, x, y - 0.7) == :yellow)
}

test "a link clears the steps" {
  set_time_limit(120s)
  tab = open_cushion()
  draw_ring(tab)
  tab.click("Flip all")
  wait(200ms)
  tab.click("Undo")
  wait(200ms)
  expect buttons(tab) == (true, true)
  tab.visit("/#holly.VA")
  tab.press("ctrl+z")
  wait(1s)
  expect counts(tab) == untouched and buttons(tab) == (false, false)
}
