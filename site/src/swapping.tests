// The switch that swaps the colors.
import test_tabs { BrowserTab, becomes_true, css, role, wait }
import ./dyes { Colorway }
import ./helpers {
  Hue, all_flipped, copied_by, count_names, counts, damaged, draw_ring, for_a_friend, hue_at,
  hues_on_a_t, on_a_t, open_cushion, plain_holly, ring_and_ground, samples, sew, shade_at, stroke,
  swap, untouched, with_drawing,
}

with test_tabs

test "a swapped cushion is red when it's smooth, and green when it's flipped" {
  set_time_limit(120s)
  tab = open_cushion(plain_holly)
  expect not tab.is_checked(swap)
  tab.click(swap)
  wait(100ms)
  expect count_names(tab) == ["red", "on edge", "green"] and tab.is_disabled("Undo")
  expect counts(tab) == untouched and hues_on_a_t(tab).all(hue => hue == :red)

  tab.click("Flip all")
  wait(2s)
  expect counts(tab) == all_flipped and hues_on_a_t(tab).all(hue => hue == :green)
  tab.click("Smooth all")
  wait(2s)
  expect counts(tab) == untouched and hues_on_a_t(tab).all(hue => hue == :red)
  stroke(tab, (41.0, 70.0), (41.0, 18.0))
  expect hues_on_a_t(tab) == [:green, :red, :red, :green, :red]
}

test "a swap keeps the drawing and isn't a step, and a second one gives everything back" {
  set_time_limit(120s)
  tab = open_cushion(plain_holly)
  draw_ring(tab)
  wait(2s)
  (drawn, link, pixels) = (counts(tab), copied_by(tab, with_drawing), samples(tab))
  expect ring_and_ground(tab) == (:red, :green)

  tab.click(swap)
  wait(100ms)
  expect ring_and_ground(tab) == (:green, :red)
  expect counts(tab) == drawn and count_names(tab) == ["red", "on edge", "green"]
  expect copied_by(tab, with_drawing) == link.replace("#2.holly.", "#2.holly-swapped.")

  tab.click("Undo")
  wait(2s)
  expect counts(tab) == untouched and ring_and_ground(tab) == (:red, :red)
  expect tab.is_checked(swap) and tab.is_disabled("Undo")

  tab.click("Redo")
  wait(2s)
  expect tab.is_checked(swap)
  tab.click(swap)
  wait(100ms)
  expect (counts(tab), copied_by(tab, with_drawing), samples(tab)) == (drawn, link, pixels)
  expect count_names(tab) == ["green", "on edge", "red"]
}

fn swatches(tab: BrowserTab, part: Str, attribute: Str) -> List<Text> {
  List.filled_by(5, index => {
    tab.attribute(css(".colorways button:nth-child({index + 1}){part}"), attribute) else ""
  })
}

test "the swatches follow the switch, which stays on for other colors and messages" {
  set_time_limit(120s)
  tab = open_cushion(plain_holly)
  (fronts, backs) = (swatches(tab, " circle[r='10']", "fill"), swatches(tab, " path", "fill"))
  tab.click(swap)
  names: List<Text> = [
    "red and green", "violet and teal", "gold and blue", "silver and pink", "orange and black",
  ]
  expect swatches(tab, "", "aria-label") == names and swatches(tab, "", "data-tip") == names
  expect swatches(tab, " circle[r='10']", "fill") == backs
    and swatches(tab, " path", "fill") == fronts
  expect fronts != backs

  tab.click("gold and blue")
  draw_ring(tab)
  expect tab.is_checked(swap) and ring_and_ground(tab) == (:blue, :yellow)
  expect count_names(tab) == ["gold", "on edge", "blue"]
  sew(tab, "T")
  expect tab.address() == "/#2.midnight-swapped.VA.smooth.end"
  tab.click("Remove the message")
  expect tab.address() == "/#2.midnight-swapped..smooth.end"
}

fn brightness_at(tab: BrowserTab, x: F64, y: F64) -> Int {
  (red, green, blue) = shade_at(tab, x, y)
  red + green + blue
}

test "a message stands out from the swapped backs in every colorway" {
  set_time_limit(120s)
  tab = open_cushion("/#2.{each(Colorway.all).name}-swapped.VA.smooth.end")
  tab.click("Flip all")
  wait(2s)
  lettered = on_a_t.map(((x, y)) => brightness_at(tab, x, y))
  tab.click("Remove the message")
  wait(100ms)
  plain = on_a_t.map(((x, y)) => brightness_at(tab, x, y))

  // These are sums of five pixels.
  for place in 0..3 { expect (lettered[place] - plain[place]).abs() > 5 * 100 }
  expect lettered[3..] == plain[3..]
}

test "the switch works from the keyboard, and leaves Undo and Redo their keys" {
  set_time_limit(120s)
  tab = open_cushion(plain_holly)
  draw_ring(tab)
  drawn = counts(tab)
  tab.press_in("black and orange", "tab")
  expect tab.is_focused(role(:switch, swap))
  tab.press("space")
  wait(100ms)
  expect tab.is_checked(role(:switch, swap)) and ring_and_ground(tab) == (:green, :red)

  tab.press("ctrl+z")
  wait(1s)
  expect counts(tab) == untouched and tab.is_checked(swap)
  tab.press("ctrl+shift+z")
  wait(1s)
  tab.press("space")
  wait(100ms)
  expect counts(tab) == drawn and not tab.is_checked(swap)
}

test "a swap lasts through a reload, and both kinds of link carry it" {
  set_time_limit(120s)
  tab = open_cushion(plain_holly)
  tab.click(swap)
  draw_ring(tab)
  drawn = counts(tab)
  tab.reload()
  expect tab.is_checked(swap) and counts(tab) == drawn

  // Nothing is painted until the first picture.
  expect becomes_true(1s, () => shade_at(tab, 30.0, 44.0) != (0, 0, 0))
  expect ring_and_ground(tab) == (:green, :red)
  (ringed, smooth) = (copied_by(tab, with_drawing), copied_by(tab, for_a_friend))
  tab.close()

  for address in [ringed, smooth] {
    friend = open_cushion(address, browser: "friend")
    expect friend.is_checked(swap) and count_names(friend) == ["red", "on edge", "green"]
    expect counts(friend) == if address == ringed { drawn } else { untouched }
    expect ring_and_ground(friend) == (if address == ringed { Hue.green } else { Hue.red }, Hue.red)
    friend.close()
  }
}

test "a swap lasts through a reload even if nothing can be stored" {
  set_time_limit(120s)
  tab = open_cushion()
  tab.set_storage_full(true)
  tab.click(swap)
  tab.reload()
  wait(300ms)
  expect tab.is_checked(swap) and hue_at(tab, 30.0, 44.0) == :red
}

test "a swapped link that has lost any of its end gives a green cushion, with the switch off" {
  set_time_limit(120s)
  tab = open_cushion(plain_holly)
  tab.set_frame_rate(5)
  tab.click(swap)
  whole = copied_by(tab, for_a_friend)
  for size in 3..whole.size {
    tab.visit(whole)
    expect becomes_true(10s, () => not tab.is_visible(damaged)) and tab.is_checked(swap)
    tab.visit(whole[..size])
    wait(400ms)
    expect tab.is_visible(damaged) and not tab.is_checked(swap)
    expect counts(tab) == untouched and hue_at(tab, 30.0, 44.0) == :green
  }
}

test "a link from before there was a switch turns it off, and Back turns it on again" {
  set_time_limit(120s)
  tab = open_cushion(plain_holly)
  tab.click(swap)
  tab.visit(each("/#2.mermaid..smooth.end", "/#mermaid."))
  wait(200ms)
  expect not tab.is_checked(swap) and count_names(tab) == ["teal", "on edge", "violet"]
  (red, green, _) = shade_at(tab, 30.0, 44.0)
  expect counts(tab) == untouched and green > 2 * red

  tab.back()
  wait(200ms)
  expect tab.is_checked(swap) and hue_at(tab, 30.0, 44.0) == :red
}
