// What new colors or a link do to the cushion on show. test/one_frame.mjs has those that come
// before the next frame.
import test_tabs { css, wait }
import ./helpers {
  count_names, counts, drag, draw_ring, field, hue_at, hues_on_a_t, move_to, open_cushion,
  ring_and_ground, sew, stroke, untouched,
}

with test_tabs

test "new colors make a new cushion with the same message, and the same colors change nothing" {
  set_time_limit(120s)
  tab = open_cushion()
  sew(tab, "T")
  wait(2s)
  tab.click("blue and gold")
  wait(1s)
  expect count_names(tab) == ["blue", "on edge", "gold"]
  expect counts(tab) == untouched and hues_on_a_t(tab).all(hue => hue == :blue)

  tab.click("Flip all")
  wait(2s)
  tab.click("blue and gold")
  wait(1s)
  expect hues_on_a_t(tab) == [:blue, :blue, :blue, :yellow, :yellow]
}

test "new colors keep the drawing from their first picture, and start no demonstration" {
  set_time_limit(120s)
  tab = open_cushion(is_calm: false)
  draw_ring(tab)
  drawn = counts(tab)
  tab.click("blue and gold")
  for _ in 0..10 {
    wait(100ms)
    expect counts(tab) == drawn
  }

  expect ring_and_ground(tab) == (:yellow, :blue)
}

test "changing colors while a message is on show doesn't smooth the new cushion later" {
  set_time_limit(120s)
  tab = open_cushion()
  sew(tab, "T")
  tab.click("blue and gold")
  stroke(tab, (25.0, 70.0), (25.0, 30.0))
  stroked = counts(tab)
  wait(3s)
  expect stroked[2] > 100 and counts(tab) == stroked
}

test "a pasted link leaves nothing of the drawing, even if it's the address that the tab has" {
  set_time_limit(120s)
  tab = open_cushion()
  tab.set_reduced_motion(false)
  for address in ["/#holly.", "/#holly.VA", "/#holly.VA", "/#sugar."] {
    tab.click("Flip all")
    wait(600ms)
    tab.visit(address)
    wait(1s)
    expect counts(tab) == untouched
  }
}

test "a link that's pasted while a message is on show isn't smoothed later, and can be sewn on" {
  set_time_limit(120s)
  tab = open_cushion()
  sew(tab, "T")
  tab.visit("/#holly.TA")
  stroke(tab, (25.0, 70.0), (25.0, 30.0))
  stroked = counts(tab)
  wait(3s)
  expect 100 < stroked[2] < 200 and counts(tab) == stroked

  sew(tab, "T")
  wait(2s)
  expect hues_on_a_t(tab) == [:yellow, :yellow, :yellow, :red, :red]
}

test "the pointer is still seen if the colors change in the middle of a stroke" {
  set_time_limit(120s)
  tab = open_cushion()
  drag(tab, (55.0, 70.0), (55.0, 50.0))
  tab.press_in("blue and gold", "enter")
  move_to(tab, 55.0, 20.0)
  wait(300ms)
  expect tab.count(css(".hand")) == 1
}

type Change = colors | message | link

test "a stroke ends with its cushion, however that's changed, and the next one starts as usual" {
  set_time_limit(120s)
  tab = open_cushion()
  drag(tab, (55.0, 70.0), (55.0, 50.0))
  change = each(Change.all)
  match change {
    :colors => tab.press_in("blue and gold", "enter")
    :message => {
      tab.paste(field, "T")
      tab.press("enter")
      wait(4s)
    }
    :link => tab.visit("/#sugar.")
  }

  move_to(tab, 55.0, 20.0)
  wait(1s)
  expect (tab.count(css(".hand")), tab.count(css(".hand.down"))) == (1, 0)

  // New colors keep as much as had been stroked, which is about 7.5 by 23.
  kept = counts(tab)[2]
  expect if change == :colors { 65 < kept < 90 } else { counts(tab) == untouched }
  if change == :colors { expect hue_at(tab, 55.0, 30.0) == :blue }

  tab.pointer_up()
  stroke(tab, (30.0, 50.0), (30.0, 20.0))
  expect 90 < counts(tab)[2] - kept < 130
}
