import test_tabs { css, wait }
import ./helpers { all_flipped, counts, hue_at, move_to, open_cushion, untouched }

with test_tabs

test "the arrow keys stroke from the middle, and with Shift they only move" {
  set_time_limit(120s)
  tab = open_cushion()
  tab.focus(css("#sequins"))
  for _ in 0..5 { tab.press("shift+left") }
  wait(1s)
  expect counts(tab) == untouched

  tab.key_down("up")
  for _ in 0..5 { tab.key_repeat("up") }
  tab.key_up("up")
  tab.press("shift")
  wait(1s)
  expect (hue_at(tab, 35.0, 32.0), hue_at(tab, 55.0, 32.0)) == (:red, :green)
  expect tab.count(css(".hand.down")) == 0
}

test "down smooths and right goes right, but the browser keeps its own shortcuts" {
  set_time_limit(120s)
  tab = open_cushion()
  tab.click("Flip all")
  wait(2s)
  tab.focus(css("#sequins"))
  for keys in ["ctrl+down", "alt+down", "meta+down"] { tab.press(keys) }
  wait(1s)
  expect counts(tab) == all_flipped and tab.count(css(".hand")) == 0

  for _ in 0..5 { tab.press("shift+right") }
  tab.key_down("down")
  for _ in 0..5 { tab.key_repeat("down") }
  tab.key_up("down")
  wait(1s)
  expect [(75.0, 56.0), (75.0, 32.0), (35.0, 56.0)].map(((x, y)) => hue_at(tab, x, y))
    == [:green, :red, :red]
}

test "the tool lifts if the focus leaves while a key is held" {
  set_time_limit(120s)
  tab = open_cushion()
  tab.focus(css("#sequins"))
  tab.key_down("up")
  wait(200ms)
  expect tab.count(css(".hand.down")) == 1
  tab.focus("Comb")
  wait(200ms)
  expect tab.count(css(".hand")) == 0
}

test "tapping a sideways arrow leaves an unbroken track" {
  set_time_limit(120s)
  tab = open_cushion()
  tab.focus(css("#sequins"))
  for _ in 0..6 {
    tab.press("right")
    wait(300ms)
  }

  expect [58.0, 62.0, 66.0, 70.0, 74.0].all(x => hue_at(tab, x, 44.0) == :red)
}

table Arrow | x: F64 | y: F64 {
  up        | 0.0    | -4.0
  down      | 0.0    | 4.0
  left      | -4.0   | 0.0
  right     | 4.0    | 0.0
}

test "with any tool, the arrows do what the mouse would along the same path, and keep their dent" {
  set_time_limit(120s)
  tool = each("Finger", "Comb", "Palm")
  legs: List<Arrow> = each([:left, :up, :right], [:up, :right, :down])
  by_mouse = open_cushion()
  by_mouse.set_frame_rate(10)
  by_mouse.click(tool)
  var (x, y) = (55.0, 44.0)
  move_to(by_mouse, x, y)
  by_mouse.pointer_down()
  for arrow in legs {
    for _ in 0..4 {
      (x, y) = (x + arrow.x, y + arrow.y)
      move_to(by_mouse, x, y)
      wait(200ms)
    }
  }

  wait(1s)
  wanted = counts(by_mouse)[2]
  by_mouse.close()

  by_keys = open_cushion()
  by_keys.set_frame_rate(10)
  by_keys.click(tool)
  by_keys.focus(css("#sequins"))
  for arrow in legs {
    for _ in 0..4 {
      by_keys.press(arrow.name)
      wait(200ms)
    }
  }

  wait(1s)
  expect wanted > 50 and (counts(by_keys)[2] - wanted).abs() <= wanted / 20
  expect by_keys.count(css(".hand.down")) == 1
}

test "nudging the mouse while an arrow is held doesn't stroke across to it" {
  set_time_limit(120s)
  tab = open_cushion()
  tab.focus(css("#sequins"))
  tab.key_down("up")
  move_to(tab, 15.0, 14.0)
  tab.key_repeat("up")
  tab.key_up("up")
  wait(1s)
  expect hue_at(tab, 35.0, 25.0) == :green
}

type Interruption = mouse_moves | mouse_leaves | finger_taps

test "whatever else points at the cushion, an arrow strokes only one short step" {
  set_time_limit(120s)
  tab = open_cushion()
  move_to(tab, 20.0, 80.0)
  tab.focus(css("#sequins"))
  tab.key_down("up")
  match each(Interruption.all) {
    :mouse_moves => move_to(tab, 90.0, 20.0)
    :mouse_leaves => tab.hover("Comb")
    :finger_taps => tab.tap(css("#sequins"))
  }

  tab.key_repeat("up")
  tab.key_up("up")
  wait(1s)

  // A step of a finger turns over 23 to 33 sequins at these places, and there were two.
  expect 46 <= counts(tab)[2] <= 66
}

test "the arrows draw downward with the pen, and rub out upward with the eraser" {
  set_time_limit(120s)
  tab = open_cushion()
  tab.click("Pen")
  tab.focus(css("#sequins"))
  for _ in 0..5 { tab.press("down") }
  wait(1s)
  expect [46.0, 54.0, 62.0].all(y => hue_at(tab, 55.0, y) == :red) and counts(tab)[1] == 0

  tab.press_in("Eraser", "enter")
  tab.focus(css("#sequins"))
  for _ in 0..5 { tab.press("down") }
  for _ in 0..5 { tab.press("up") }
  wait(1s)
  expect counts(tab) == untouched
}
