import codec
import test_tabs { BrowserTab, TestColor, css, wait }
import ./helpers { Hue, counts, field, hue_at, open_cushion, pixels_per_unit, sew, stroke }

with test_tabs

// A T has ink at both ends of its bar and at the foot of its stem, and none beside that. An L, a
// mirrored letter or one that's upside down would give another answer.
const on_a_t = [(41.0, 27.0), (69.0, 27.0), (55.0, 60.0), (41.0, 60.0), (69.0, 60.0)]

fn hues(tab: BrowserTab) -> List<Hue> { on_a_t.map(((x, y)) => hue_at(tab, x, y)) }

test "a message is shown once, hidden, and found again by stroking" {
  set_time_limit(120s)
  tab = open_cushion()
  sew(tab, " T ")
  expect tab.value(field) == "" and tab.is_visible("Your message is sewn in. Stroke up to find it.")
  wait(2s)
  expect hues(tab) == [:yellow, :yellow, :yellow, :red, :red]

  wait(3s)
  expect counts(tab) == [4428, 0, 0] and hues(tab).all(hue => hue == :green)
  stroke(tab, (41.0, 70.0), (41.0, 18.0))
  expect hues(tab) == [:yellow, :green, :green, :red, :green]
}

// Pixels from all over the part of the cushion that a message can cover.
fn samples(tab: BrowserTab) -> List<TestColor> {
  unit = pixels_per_unit(tab)
  List.filled_by(120, step => {
    (x, y) = (15.0 + 7.0 * F64(step % 12), 14.0 + 0.5 * F64(step))
    tab.color_at(css("#sequins"), x * unit, y * unit)
  })
}

test "a smooth cushion looks exactly the same with the greeting, an emoji or no message" {
  set_time_limit(120s)
  var smooth = List<List<TestColor>>(), flipped = List<List<TestColor>>()
  for address in ["/#holly.", "/", "/#holly.8J-YgA"] {
    tab = open_cushion(address)
    smooth.push(samples(tab))
    tab.click("Flip all")
    wait(2s)
    flipped.push(samples(tab))
    tab.close()
  }

  expect smooth[1] == smooth[0] and smooth[2] == smooth[0]

  // The samples do fall on the messages.
  expect flipped[1] != flipped[0] and flipped[2] != flipped[0] and flipped[2] != flipped[1]
}

test "a hidden message isn't spelled out on the page, in its title or in its address" {
  set_time_limit(120s)
  tab = open_cushion()
  tab.type(field, "MARRY")
  expect tab.screen().contains("MARRY")
  tab.press_in(field, "enter")
  wait(300ms)
  expect [tab.screen(), tab.title(), tab.address()].all(text => not text.contains("MARRY"))
}

test "a second message replaces the first, and Flip all keeps it showing" {
  set_time_limit(120s)
  tab = open_cushion()
  sew(tab, "T")
  wait(500ms)
  sew(tab, "L")
  tab.click("Flip all")
  wait(5s)
  expect counts(tab) == [0, 0, 4428]
  expect [(46.0, 27.0), (66.0, 27.0), (66.0, 61.0)].map(((x, y)) => hue_at(tab, x, y))
    == [:yellow, :red, :yellow]
}

test "a blank or unsent message leaves the cushion as it was" {
  set_time_limit(120s)
  tab = open_cushion()
  stroke(tab, (30.0, 60.0), (30.0, 20.0))
  before = counts(tab)
  sew(tab, "   ")
  expect tab.is_disabled("Sew it")
  tab.type(field, "not yet")
  wait(1s)
  expect tab.is_enabled("Sew it") and counts(tab) == before
}

test "new colors make a new cushion with the same message, and the same colors change nothing" {
  set_time_limit(120s)
  tab = open_cushion()
  sew(tab, "T")
  wait(2s)
  tab.click("blue and gold")
  wait(1s)
  expect tab.texts(css(".counts dt")) == ["blue", "on edge", "gold"]
  expect counts(tab) == [4428, 0, 0] and hues(tab).all(hue => hue == :blue)

  tab.click("Flip all")
  wait(2s)
  tab.click("blue and gold")
  wait(1s)
  expect hues(tab) == [:blue, :blue, :blue, :yellow, :yellow]
}

test "new colors keep the drawing from their first picture, and start no demonstration" {
  set_time_limit(120s)
  tab = open_cushion(is_calm: false)
  helpers.draw_ring(tab)
  drawn = counts(tab)
  tab.click("blue and gold")
  for _ in 0..10 {
    wait(100ms)
    expect counts(tab) == drawn
  }

  expect (hue_at(tab, 13.0, 43.3), hue_at(tab, 30.0, 44.0)) == (:yellow, :blue)
}

test "a pasted link leaves nothing of the drawing, even if it's the address that the tab has" {
  set_time_limit(120s)
  tab = open_cushion()
  tab.set_reduced_motion(false)
  for address in ["/#holly.", "/#holly.VA", "/#holly.VA", "/#sugar."] {
    tab.click("Flip all")
    wait(600ms)
    tab.visit(address)
    wait(1s)
    expect counts(tab) == [4428, 0, 0]
  }
}

test "a friend who opens the link gets the same cushion, with its message hidden" {
  set_time_limit(120s)
  tab = open_cushion()
  sew(tab, "T")
  tab.click("blue and gold")
  tab.click("Copy a link for a friend")
  wait(100ms)
  link = tab.copied() else ""
  expect link.starts_with("http") and link.ends_with("/#2.midnight.VA.smooth.end")
  tab.close()

  friend = open_cushion(each("/#2.midnight.VA.smooth.end", "/#midnight.VA"))
  expect counts(friend) == [4428, 0, 0] and hues(friend).all(hue => hue == :blue)
  friend.click("Flip all")
  wait(2s)
  expect hues(friend) == [:blue, :blue, :blue, :yellow, :yellow]
}

test "the first cushion has a greeting, and so does one whose link is damaged" {
  set_time_limit(120s)
  for address in ["/", "/#holly.%25"] {
    tab = open_cushion(address)
    expect tab.is_visible("That link is damaged, so this is a fresh cushion.") == (address != "/")
    tab.click("Flip all")
    wait(2s)
    expect any step in 0..20 { hue_at(tab, 25.0 + 3.0 * F64(step), 32.0) == :yellow }
    tab.close()
  }
}

test "changing colors while a message is on show doesn't smooth the new cushion later" {
  set_time_limit(120s)
  tab = open_cushion()
  sew(tab, "T")
  tab.click("blue and gold")
  stroke(tab, (25.0, 70.0), (25.0, 30.0))
  stroked = counts(tab)
  wait(3s)
  expect stroked[2] > 100 and counts(tab) == stroked
}

test "the opening demonstration doesn't uncover a friend's message" {
  set_time_limit(120s)
  tab = open_cushion("/#holly.TUFSUlkgTUU_", is_calm: false)
  wait(3s)
  expect counts(tab) == [4428, 0, 0]
}

// The ways to come by a cushion that has somebody's message on it.
type Arrival = opened | reloaded | pasted | gone_back_to | recolored | sewn_and_recolored

const with_a_t = "/#holly.VA"

// The last step is taken after `pause`, while whatever the one before it began may be going on.
fn arrive(way: Arrival, pause: Duration) -> BrowserTab {
  first_address = if way is :pasted | :sewn_and_recolored { "/" } else { with_a_t }
  tab = open_cushion(first_address, is_calm: false)
  tab.set_frame_rate(5)
  if way == :gone_back_to { tab.visit("/#sugar.") }
  if way == :sewn_and_recolored { sew(tab, "T") }

  wait(pause)
  match way {
    :opened => {}
    :reloaded => tab.reload()
    :pasted => tab.visit(with_a_t)
    :gone_back_to => tab.back()
    :recolored | :sewn_and_recolored => tab.click("blue and gold")
  }

  tab
}

test "however and whenever a message arrives, no sequin moves until the person moves it" {
  set_time_limit(120s)
  tab = arrive(each(Arrival.all), each(0ms, 1s))
  for _ in 0..8 {
    wait(400ms)
    expect counts(tab) == [4428, 0, 0]
  }
}

test "a link that's pasted while a message is on show isn't smoothed later, and can be sewn on" {
  set_time_limit(120s)
  tab = open_cushion()
  sew(tab, "T")
  tab.visit("/#holly.TA")
  stroke(tab, (25.0, 70.0), (25.0, 30.0))
  stroked = counts(tab)
  wait(3s)
  expect 100 < stroked[2] < 200 and counts(tab) == stroked

  sew(tab, "T")
  wait(2s)
  expect hues(tab) == [:yellow, :yellow, :yellow, :red, :red]
}

test "three family emoji are sewn whole" {
  set_time_limit(120s)
  tab = open_cushion()
  families = "👨‍👩‍👧‍👦".repeat(3)
  sew(tab, families)
  expect tab.address() == "/#2.holly.{codec.base64_url(families)}.smooth.end"
}

test "a message is sewn whole if it has up to 30 characters of any size, and otherwise not at all" {
  set_time_limit(120s)
  tab = open_cushion()
  for letter in ["a", "é", "♥", "😀"] {
    longest = letter.repeat(30)
    sew(tab, longest)
    expect tab.address() == "/#2.holly.{codec.base64_url(longest)}.smooth.end"
      and tab.value(field) == ""
    expect not tab.is_visible("There's only room for 30 characters.")

    too_long = "b{longest}"
    sew(tab, too_long)
    expect tab.address() == "/#2.holly.{codec.base64_url(longest)}.smooth.end"
      and tab.value(field) == too_long
    expect tab.is_disabled("Sew it") and tab.is_visible("There's only room for 30 characters.")
  }
}
