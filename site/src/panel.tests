// The message field.
import codec
import random
import test_tabs { BrowserTab, wait }
import ./helpers { counts, draw_ring, field, just_the_ring, open_cushion, sew, stroke }

with test_tabs

test "Undo and Redo in the field don't spell out a message that has been sewn" {
  set_time_limit(120s)
  tab = open_cushion()
  sew(tab, "IT'S A GIRL")
  for keys in ["ctrl+z", "ctrl+shift+z"] {
    tab.press(keys)
    expect tab.value(field) == ""
  }
}

type Edit = letter | paste | backspace | undo | redo

fn edit_with(tab: BrowserTab, step: Edit, letter: Str) {
  match step {
    :letter => tab.press_in(field, letter)
    :paste => tab.paste(field, letter)
    :backspace => tab.press_in(field, "backspace")
    :undo => tab.press_in(field, "ctrl+z")
    :redo => tab.press_in(field, "ctrl+shift+z")
  }
}

test "however the field is edited, it only ever has what was typed since the last sewing" {
  set_time_limit(120s)
  var rng = random.new(each(1, 2, 3))
  tab = open_cushion()

  // Each message is made of its own letter.
  for (letter, is_by_button) in [("a", false), ("b", true), ("c", false)] {
    drawn = List.filled_by(12, _ => Edit.all[rng.below(Edit.all.size)])
    for step in drawn + [:letter] {
      edit_with(tab, step, letter)
      expect tab.value(field).replace(letter, "") == ""
    }

    if is_by_button { tab.click("Sew it") } else { tab.press("enter") }
    expect tab.value(field) == ""
  }
}

test "a corrected message stays out of the field, which can still undo what's typed next" {
  set_time_limit(120s)
  tab = open_cushion()
  tab.type(field, "IT'S A BOY")
  for key in ["backspace", "backspace", "backspace", "G", "I", "R", "L"] { tab.press(key) }
  expect tab.value(field) == "IT'S A GIRL"
  if each(false, true) {
    tab.click("Sew it")
    tab.focus(field)
  } else {
    tab.press("enter")
  }

  for keys in ["ctrl+z", "ctrl+shift+z"] {
    for _ in 0..10 {
      tab.press(keys)
      expect tab.is_focused(field) and tab.value(field) == ""
    }
  }

  for (key, text) in [("H", "H"), ("I", "HI"), ("ctrl+z", ""), ("ctrl+shift+z", "HI")] {
    tab.press(key)
    expect tab.value(field) == text
  }
}

test "after the button has sewn a message, Ctrl+Z still brings the drawing back" {
  set_time_limit(120s)
  tab = open_cushion()
  draw_ring(tab)
  tab.type(field, "T")
  tab.click("Sew it")
  wait(200ms)
  tab.press("ctrl+z")
  wait(1s)
  expect counts(tab) == just_the_ring and tab.value(field) == ""
}

test "a blank or unsent message leaves the cushion as it was" {
  set_time_limit(120s)
  tab = open_cushion()
  stroke(tab, (30.0, 60.0), (30.0, 20.0))
  before = counts(tab)
  sew(tab, "   ")
  expect tab.is_disabled("Sew it")
  tab.type(field, "not yet")
  wait(1s)
  expect tab.is_enabled("Sew it") and counts(tab) == before
}

test "three family emoji are sewn whole" {
  set_time_limit(120s)
  tab = open_cushion()
  families = "👨‍👩‍👧‍👦".repeat(3)
  sew(tab, families)
  expect tab.address() == "/#2.holly.{codec.base64_url(families)}.smooth.end"
}

test "a message is sewn whole if it has up to 30 characters of any size, and otherwise not at all" {
  set_time_limit(120s)
  tab = open_cushion()
  for letter in ["a", "é", "♥", "😀"] {
    longest = letter.repeat(30)
    sew(tab, longest)
    expect tab.address() == "/#2.holly.{codec.base64_url(longest)}.smooth.end"
      and tab.value(field) == ""
    expect not tab.is_visible("There's only room for 30 characters.")

    too_long = "b{longest}"
    sew(tab, too_long)
    expect tab.address() == "/#2.holly.{codec.base64_url(longest)}.smooth.end"
      and tab.value(field) == too_long
    expect tab.is_disabled("Sew it") and tab.is_visible("There's only room for 30 characters.")
  }
}
