import codec
import random
import test_tabs { BrowserTab, TestColor, css, role, wait }
import ./helpers {
  all_flipped, copied_by, count_names, counts, draw_ring, field, for_a_friend, has_lettering,
  hue_at, hues_on_a_t, just_the_ring, on_a_t, open_cushion, plain_holly, ring_and_ground, samples,
  sew, shade_at, stroke, swap, untouched, with_drawing,
}

with test_tabs

test "a message is shown once, hidden, and found again by stroking" {
  set_time_limit(120s)
  tab = open_cushion()
  sew(tab, " T ")
  expect tab.value(field) == "" and tab.is_visible("Your message is sewn in. Stroke up to find it.")
  wait(2s)
  expect hues_on_a_t(tab) == [:yellow, :yellow, :yellow, :red, :red]

  wait(3s)
  expect counts(tab) == untouched and hues_on_a_t(tab).all(hue => hue == :green)
  stroke(tab, (41.0, 70.0), (41.0, 18.0))
  expect hues_on_a_t(tab) == [:yellow, :green, :green, :red, :green]
}

test "a smooth cushion looks exactly the same with the greeting, an emoji or no message" {
  set_time_limit(120s)
  var smooth = List<List<TestColor>>(), flipped = List<List<TestColor>>()
  for address in ["/#holly.", "/", "/#holly.8J-YgA"] {
    tab = open_cushion(address)
    smooth.push(samples(tab))
    tab.click("Flip all")
    wait(2s)
    flipped.push(samples(tab))
    tab.close()
  }

  expect smooth[1] == smooth[0] and smooth[2] == smooth[0]

  // The samples do fall on the messages.
  expect flipped[1] != flipped[0] and flipped[2] != flipped[0] and flipped[2] != flipped[1]
}

test "a hidden message isn't spelled out on the page, in its title or in its address" {
  set_time_limit(120s)
  tab = open_cushion()
  tab.type(field, "MARRY")
  expect tab.screen().contains("MARRY")
  tab.press_in(field, "enter")
  wait(300ms)
  expect [tab.screen(), tab.title(), tab.address()].all(text => not text.contains("MARRY"))
}

test "Undo and Redo in the field don't spell out a message that has been sewn" {
  set_time_limit(120s)
  tab = open_cushion()
  sew(tab, "IT'S A GIRL")
  for keys in ["ctrl+z", "ctrl+shift+z"] {
    tab.press(keys)
    expect tab.value(field) == ""
  }
}

type Edit = letter | paste | backspace | undo | redo

fn edit_with(tab: BrowserTab, step: Edit, letter: Str) {
  match step {
    :letter => tab.press_in(field, letter)
    :paste => tab.paste(field, letter)
    :backspace => tab.press_in(field, "backspace")
    :undo => tab.press_in(field, "ctrl+z")
    :redo => tab.press_in(field, "ctrl+shift+z")
  }
}

test "however the field is edited, it only ever has what was typed since the last sewing" {
  set_time_limit(120s)
  var rng = random.new(each(1, 2, 3))
  tab = open_cushion()

  // Each message is made of its own letter.
  for (letter, is_by_button) in [("a", false), ("b", true), ("c", false)] {
    drawn = List.filled_by(12, _ => Edit.all[rng.below(Edit.all.size)])
    for step in drawn + [:letter] {
      edit_with(tab, step, letter)
      expect tab.value(field).replace(letter, "") == ""
    }

    if is_by_button { tab.click("Sew it") } else { tab.press("enter") }
    expect tab.value(field) == ""
  }
}

test "a corrected message stays out of the field, which can still undo what's typed next" {
  set_time_limit(120s)
  tab = open_cushion()
  tab.type(field, "IT'S A BOY")
  for key in ["backspace", "backspace", "backspace", "G", "I", "R", "L"] { tab.press(key) }
  expect tab.value(field) == "IT'S A GIRL"
  if each(false, true) {
    tab.click("Sew it")
    tab.focus(field)
  } else {
    tab.press("enter")
  }

  for keys in ["ctrl+z", "ctrl+shift+z"] {
    for _ in 0..10 {
      tab.press(keys)
      expect tab.is_focused(field) and tab.value(field) == ""
    }
  }

  for (key, text) in [("H", "H"), ("I", "HI"), ("ctrl+z", ""), ("ctrl+shift+z", "HI")] {
    tab.press(key)
    expect tab.value(field) == text
  }
}

test "after the button has sewn a message, Ctrl+Z still brings the drawing back" {
  set_time_limit(120s)
  tab = open_cushion()
  draw_ring(tab)
  tab.type(field, "T")
  tab.click("Sew it")
  wait(200ms)
  tab.press("ctrl+z")
  wait(1s)
  expect counts(tab) == just_the_ring and tab.value(field) == ""
}

test "a second message replaces the first, and Flip all keeps it showing" {
  set_time_limit(120s)
  tab = open_cushion()
  sew(tab, "T")
  wait(500ms)
  sew(tab, "L")
  tab.click("Flip all")
  wait(5s)
  expect counts(tab) == all_flipped
  expect [(46.0, 27.0), (66.0, 27.0), (66.0, 61.0)].map(((x, y)) => hue_at(tab, x, y))
    == [:yellow, :red, :yellow]
}

test "a blank or unsent message leaves the cushion as it was" {
  set_time_limit(120s)
  tab = open_cushion()
  stroke(tab, (30.0, 60.0), (30.0, 20.0))
  before = counts(tab)
  sew(tab, "   ")
  expect tab.is_disabled("Sew it")
  tab.type(field, "not yet")
  wait(1s)
  expect tab.is_enabled("Sew it") and counts(tab) == before
}

test "new colors make a new cushion with the same message, and the same colors change nothing" {
  set_time_limit(120s)
  tab = open_cushion()
  sew(tab, "T")
  wait(2s)
  tab.click("blue and gold")
  wait(1s)
  expect count_names(tab) == ["blue", "on edge", "gold"]
  expect counts(tab) == untouched and hues_on_a_t(tab).all(hue => hue == :blue)

  tab.click("Flip all")
  wait(2s)
  tab.click("blue and gold")
  wait(1s)
  expect hues_on_a_t(tab) == [:blue, :blue, :blue, :yellow, :yellow]
}

test "new colors keep the drawing from their first picture, and start no demonstration" {
  set_time_limit(120s)
  tab = open_cushion(is_calm: false)
  draw_ring(tab)
  drawn = counts(tab)
  tab.click("blue and gold")
  for _ in 0..10 {
    wait(100ms)
    expect counts(tab) == drawn
  }

  expect ring_and_ground(tab) == (:yellow, :blue)
}

test "a pasted link leaves nothing of the drawing, even if it's the address that the tab has" {
  set_time_limit(120s)
  tab = open_cushion()
  tab.set_reduced_motion(false)
  for address in ["/#holly.", "/#holly.VA", "/#holly.VA", "/#sugar."] {
    tab.click("Flip all")
    wait(600ms)
    tab.visit(address)
    wait(1s)
    expect counts(tab) == untouched
  }
}

test "a friend who opens the link gets the same cushion, with its message hidden" {
  set_time_limit(120s)
  tab = open_cushion()
  sew(tab, "T")
  tab.click("blue and gold")
  expect copied_by(tab, for_a_friend) == "/#2.midnight.VA.smooth.end"
  tab.close()

  friend = open_cushion(each("/#2.midnight.VA.smooth.end", "/#midnight.VA"))
  expect counts(friend) == untouched and hues_on_a_t(friend).all(hue => hue == :blue)
  friend.click("Flip all")
  wait(2s)
  expect hues_on_a_t(friend) == [:blue, :blue, :blue, :yellow, :yellow]
}

test "the first cushion has a greeting, and so does one whose link is damaged" {
  set_time_limit(120s)
  for address in ["/", "/#holly.%25"] {
    tab = open_cushion(address)
    expect tab.is_visible("That link is damaged, so this is a fresh cushion.") == (address != "/")
    tab.click("Flip all")
    wait(2s)
    expect has_lettering(tab)
    tab.close()
  }
}

test "changing colors while a message is on show doesn't smooth the new cushion later" {
  set_time_limit(120s)
  tab = open_cushion()
  sew(tab, "T")
  tab.click("blue and gold")
  stroke(tab, (25.0, 70.0), (25.0, 30.0))
  stroked = counts(tab)
  wait(3s)
  expect stroked[2] > 100 and counts(tab) == stroked
}

test "the opening demonstration doesn't uncover a friend's message" {
  set_time_limit(120s)
  tab = open_cushion("/#holly.TUFSUlkgTUU_", is_calm: false)
  wait(3s)
  expect counts(tab) == untouched
}

// The ways to come by a cushion that has somebody's message on it.
type Route =
  | opened
  | reloaded
  | pasted
  | gone_back_to
  | recolored
  | sewn_and_recolored
  | swapped
  | sewn_and_swapped

const with_a_t = "/#holly.VA"

// The last step is taken after `pause`, while whatever the one before it began may be going on.
fn come_by(route: Route, pause: Duration) -> BrowserTab {
  is_sewn = route is :sewn_and_recolored | :sewn_and_swapped
  first_address = if is_sewn or route == :pasted { "/" } else { with_a_t }
  tab = open_cushion(first_address, is_calm: false)
  tab.set_frame_rate(5)
  if route == :gone_back_to { tab.visit("/#sugar.") }
  if is_sewn { sew(tab, "T") }

  wait(pause)
  match route {
    :opened => {}
    :reloaded => tab.reload()
    :pasted => tab.visit(with_a_t)
    :gone_back_to => tab.back()
    :recolored | :sewn_and_recolored => tab.click("blue and gold")
    :swapped | :sewn_and_swapped => tab.click(swap)
  }

  tab
}

test "however and whenever a message arrives, no sequin moves until the person moves it" {
  set_time_limit(120s)
  tab = come_by(each(Route.all), each(0ms, 1s))
  for _ in 0..8 {
    wait(400ms)
    expect counts(tab) == untouched
  }
}

test "a link that's pasted while a message is on show isn't smoothed later, and can be sewn on" {
  set_time_limit(120s)
  tab = open_cushion()
  sew(tab, "T")
  tab.visit("/#holly.TA")
  stroke(tab, (25.0, 70.0), (25.0, 30.0))
  stroked = counts(tab)
  wait(3s)
  expect 100 < stroked[2] < 200 and counts(tab) == stroked

  sew(tab, "T")
  wait(2s)
  expect hues_on_a_t(tab) == [:yellow, :yellow, :yellow, :red, :red]
}

test "three family emoji are sewn whole" {
  set_time_limit(120s)
  tab = open_cushion()
  families = "👨‍👩‍👧‍👦".repeat(3)
  sew(tab, families)
  expect tab.address() == "/#2.holly.{codec.base64_url(families)}.smooth.end"
}

test "a message is sewn whole if it has up to 30 characters of any size, and otherwise not at all" {
  set_time_limit(120s)
  tab = open_cushion()
  for letter in ["a", "é", "♥", "😀"] {
    longest = letter.repeat(30)
    sew(tab, longest)
    expect tab.address() == "/#2.holly.{codec.base64_url(longest)}.smooth.end"
      and tab.value(field) == ""
    expect not tab.is_visible("There's only room for 30 characters.")

    too_long = "b{longest}"
    sew(tab, too_long)
    expect tab.address() == "/#2.holly.{codec.base64_url(longest)}.smooth.end"
      and tab.value(field) == too_long
    expect tab.is_disabled("Sew it") and tab.is_visible("There's only room for 30 characters.")
  }
}

test "a swapped cushion is red when it's smooth, and green when it's flipped" {
  set_time_limit(120s)
  tab = open_cushion(plain_holly)
  expect not tab.is_checked(swap)
  tab.click(swap)
  wait(100ms)
  expect count_names(tab) == ["red", "on edge", "green"] and tab.is_disabled("Undo")
  expect counts(tab) == untouched and hues_on_a_t(tab).all(hue => hue == :red)

  tab.click("Flip all")
  wait(2s)
  expect counts(tab) == all_flipped and hues_on_a_t(tab).all(hue => hue == :green)
  tab.click("Smooth all")
  wait(2s)
  expect counts(tab) == untouched and hues_on_a_t(tab).all(hue => hue == :red)
  stroke(tab, (41.0, 70.0), (41.0, 18.0))
  expect hues_on_a_t(tab) == [:green, :red, :red, :green, :red]
}

test "a swap keeps the drawing and isn't a step, and a second one gives everything back" {
  set_time_limit(120s)
  tab = open_cushion(plain_holly)
  draw_ring(tab)
  wait(2s)
  (drawn, link, pixels) = (counts(tab), copied_by(tab, with_drawing), samples(tab))
  expect ring_and_ground(tab) == (:red, :green)

  tab.click(swap)
  wait(100ms)
  expect ring_and_ground(tab) == (:green, :red)
  expect counts(tab) == drawn and count_names(tab) == ["red", "on edge", "green"]
  expect copied_by(tab, with_drawing) == link.replace("#2.holly.", "#2.holly-swapped.")

  tab.click("Undo")
  wait(2s)
  expect counts(tab) == untouched and ring_and_ground(tab) == (:red, :red)
  expect tab.is_checked(swap) and tab.is_disabled("Undo")

  tab.click("Redo")
  wait(2s)
  expect tab.is_checked(swap)
  tab.click(swap)
  wait(100ms)
  expect (counts(tab), copied_by(tab, with_drawing), samples(tab)) == (drawn, link, pixels)
  expect count_names(tab) == ["green", "on edge", "red"]
}

fn swatches(tab: BrowserTab, part: Str, attribute: Str) -> List<Text> {
  List.filled_by(5, index => {
    tab.attribute(css(".colorways button:nth-child({index + 1}){part}"), attribute) else ""
  })
}

test "the swatches follow the switch, which stays on for other colors and messages" {
  set_time_limit(120s)
  tab = open_cushion(plain_holly)
  (fronts, backs) = (swatches(tab, " circle[r='10']", "fill"), swatches(tab, " path", "fill"))
  tab.click(swap)
  names: List<Text> = [
    "red and green", "violet and teal", "gold and blue", "silver and pink", "orange and black",
  ]
  expect swatches(tab, "", "aria-label") == names and swatches(tab, "", "data-tip") == names
  expect swatches(tab, " circle[r='10']", "fill") == backs
    and swatches(tab, " path", "fill") == fronts
  expect fronts != backs

  tab.click("gold and blue")
  draw_ring(tab)
  expect tab.is_checked(swap) and ring_and_ground(tab) == (:blue, :yellow)
  expect count_names(tab) == ["gold", "on edge", "blue"]
  sew(tab, "T")
  expect tab.address() == "/#2.midnight-swapped.VA.smooth.end"
  tab.click("Remove the message")
  expect tab.address() == "/#2.midnight-swapped..smooth.end"
}

fn brightness_at(tab: BrowserTab, x: F64, y: F64) -> Int {
  (red, green, blue) = shade_at(tab, x, y)
  red + green + blue
}

test "a message stands out from the swapped backs in every colorway" {
  set_time_limit(120s)
  tab = open_cushion("/#2.{each(Colorway.all).name}-swapped.VA.smooth.end")
  tab.click("Flip all")
  wait(2s)
  lettered = on_a_t.map(((x, y)) => brightness_at(tab, x, y))
  tab.click("Remove the message")
  wait(100ms)
  plain = on_a_t.map(((x, y)) => brightness_at(tab, x, y))

  // These are sums of five pixels.
  for place in 0..3 { expect (lettered[place] - plain[place]).abs() > 5 * 100 }
  expect lettered[3..] == plain[3..]
}

test "the switch works from the keyboard, and leaves Undo and Redo their keys" {
  set_time_limit(120s)
  tab = open_cushion(plain_holly)
  draw_ring(tab)
  drawn = counts(tab)
  tab.press_in("black and orange", "tab")
  expect tab.is_focused(role(:switch, swap))
  tab.press("space")
  wait(100ms)
  expect tab.is_checked(role(:switch, swap)) and ring_and_ground(tab) == (:green, :red)

  tab.press("ctrl+z")
  wait(1s)
  expect counts(tab) == untouched and tab.is_checked(swap)
  tab.press("ctrl+shift+z")
  wait(1s)
  tab.press("space")
  wait(100ms)
  expect counts(tab) == drawn and not tab.is_checked(swap)
}
