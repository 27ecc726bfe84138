// Sewing a message, and keeping it hidden. The field that it's typed in is in panel.tests.
import test_tabs { BrowserTab, TestColor, css, wait }
import ./fixtures { ring }
import ./helpers {
  all_flipped, copied_by, count_names, counts, draw_ring, expect_to_stay, field, has_lettering,
  hue_at, hues_on_a_t, just_the_ring, open_cushion, plain_holly, samples, sew, stroke, swap,
  untouched, with_drawing,
}

with test_tabs

test "the example in README.md goes as it says" {
  set_time_limit(120s)
  tab = open_cushion("/", is_calm: each(false, true))
  wait(3s)
  tab.click("Smooth all")
  wait(2s)
  expect counts(tab) == untouched and count_names(tab) == ["green", "on edge", "red"]

  tab.type(field, "HI")
  tab.click("Sew it")
  wait(2s)
  expect counts(tab) == all_flipped and has_lettering(tab)
  wait(3s)
  expect counts(tab) == untouched and not has_lettering(tab)
  expect tab.address() == "/#2.holly.SEk.smooth.end"

  tab.click("Flip all")
  wait(2s)
  expect counts(tab) == all_flipped and has_lettering(tab)
}

test "a message is shown once, hidden, and found again by stroking" {
  set_time_limit(120s)
  tab = open_cushion()
  sew(tab, " T ")
  expect tab.value(field) == "" and tab.is_visible("Your message is sewn in. Stroke up to find it.")
  wait(2s)
  expect hues_on_a_t(tab) == [:yellow, :yellow, :yellow, :red, :red]

  wait(3s)
  expect counts(tab) == untouched and hues_on_a_t(tab).all(hue => hue == :green)
  stroke(tab, (41.0, 70.0), (41.0, 18.0))
  expect hues_on_a_t(tab) == [:yellow, :green, :green, :red, :green]
}

test "a second message replaces the first, and Flip all keeps it showing" {
  set_time_limit(120s)
  tab = open_cushion()
  sew(tab, "T")
  wait(500ms)
  sew(tab, "L")
  tab.click("Flip all")
  wait(5s)
  expect counts(tab) == all_flipped
  expect [(46.0, 27.0), (66.0, 27.0), (66.0, 61.0)].map(((x, y)) => hue_at(tab, x, y))
    == [:yellow, :red, :yellow]
}

test "a message that's sewn during another's showing leaves one step back to the drawing" {
  set_time_limit(120s)
  tab = open_cushion(plain_holly)
  draw_ring(tab)
  sew(tab, "T")
  wait(1s)
  sew(tab, "L")
  wait(6s)
  expect counts(tab) == untouched
  tab.click("Undo")
  wait(1s)
  expect counts(tab) == just_the_ring and tab.address() == "/#2.holly.TA.smooth.end"
}

test "an old link opens hidden over any drawing, and removing its message leaves plain backs" {
  set_time_limit(120s)
  written = "There's something written underneath."
  tab = open_cushion()
  expect not tab.has_text(css("header"), written) and tab.is_disabled("Remove the message")
  tab.click("Flip all")
  wait(2s)
  tab.visit("/#holly.SVQnUyBBIEdJUkw")
  wait(200ms)
  expect counts(tab) == untouched and tab.is_disabled("Undo")
  expect tab.has_text(css("header"), written)

  draw_ring(tab)
  before = copied_by(tab, with_drawing)
  expect ring().any(((x, y)) => hue_at(tab, x, y - 0.7) == :yellow)
  tab.click("Remove the message")
  wait(200ms)
  expect ring().all(((x, y)) => hue_at(tab, x, y - 0.7) == :red)
  expect copied_by(tab, with_drawing) == before.replace("SVQnUyBBIEdJUkw", "")
  expect not tab.has_text(css("header"), written)

  // Removing it wasn't a step.
  tab.click("Undo")
  wait(1s)
  expect counts(tab) == untouched and tab.address() == "/#2.holly..smooth.end"
}

test "a message of one space isn't called writing, but can be removed and gets no demonstration" {
  set_time_limit(120s)
  tab = open_cushion("/#2.holly.IA.smooth.end", is_calm: false)
  expect tab.has_text(css("header"), "The backs are plain, ready for drawing.")
  expect tab.is_enabled("Remove the message")
  expect_to_stay(tab, untouched)
}

test "a smooth cushion looks exactly the same with the greeting, an emoji or no message" {
  set_time_limit(120s)
  var smooth = List<List<TestColor>>(), flipped = List<List<TestColor>>()
  for address in ["/#holly.", "/", "/#holly.8J-YgA"] {
    tab = open_cushion(address)
    smooth.push(samples(tab))
    tab.click("Flip all")
    wait(2s)
    flipped.push(samples(tab))
    tab.close()
  }

  expect smooth[1] == smooth[0] and smooth[2] == smooth[0]

  // The samples do fall on the messages.
  expect flipped[1] != flipped[0] and flipped[2] != flipped[0] and flipped[2] != flipped[1]
}

test "a hidden message isn't spelled out on the page, in its title or in its address" {
  set_time_limit(120s)
  tab = open_cushion()
  tab.type(field, "MARRY")
  expect tab.screen().contains("MARRY")
  tab.press_in(field, "enter")
  wait(300ms)
  expect [tab.screen(), tab.title(), tab.address()].all(text => not text.contains("MARRY"))
}

// The ways to come by a cushion that has somebody's message on it.
type Route =
  | opened
  | reloaded
  | pasted
  | gone_back_to
  | recolored
  | sewn_and_recolored
  | swapped
  | sewn_and_swapped

const with_a_t = "/#holly.VA"

// The last step is taken after `pause`, while whatever the one before it began may be going on.
fn come_by(route: Route, pause: Duration) -> BrowserTab {
  is_sewn = route is :sewn_and_recolored | :sewn_and_swapped
  first_address = if is_sewn or route == :pasted { "/" } else { with_a_t }
  tab = open_cushion(first_address, is_calm: false)
  tab.set_frame_rate(5)
  if route == :gone_back_to { tab.visit("/#sugar.") }
  if is_sewn { sew(tab, "T") }

  wait(pause)
  match route {
    :opened => {}
    :reloaded => tab.reload()
    :pasted => tab.visit(with_a_t)
    :gone_back_to => tab.back()
    :recolored | :sewn_and_recolored => tab.click("blue and gold")
    :swapped | :sewn_and_swapped => tab.click(swap)
  }

  tab
}

test "however and whenever a message arrives, no sequin moves until the person moves it" {
  set_time_limit(120s)
  tab = come_by(each(Route.all), each(0ms, 1s))
  for _ in 0..8 {
    wait(400ms)
    expect counts(tab) == untouched
  }
}
