// The stroke that the page makes by itself when it opens.
import test_tabs { css, wait }
import ./helpers { buttons, counts, expect_to_stay, hue_at, open_cushion, untouched }

with test_tabs

test "a finger shows what to do, and gets out of the way when the person starts" {
  set_time_limit(120s)
  tab = open_cushion(is_calm: false)
  wait(1s)
  expect tab.count(css(".hand.finger.down")) == 1 and counts(tab)[2] > 0
  tab.click(css("#sequins"))
  wait(2s)
  expect tab.count(css(".hand.down")) == 0 and hue_at(tab, 73.0, 20.0) == :green

  // The right button doesn't count as a start.
  tab.click("Smooth all")
  wait(2s)
  tab.reload()
  wait(300ms)
  tab.right_click(css("#sequins"))
  wait(3s)
  expect tab.count(css(".hand.down")) == 0 and hue_at(tab, 73.0, 20.0) == :red
}

test "the demonstration is one step, whether or not it has finished" {
  set_time_limit(120s)
  tab = open_cushion(is_calm: false)
  wait(each(1s, 3s))
  tab.click("Undo")
  wait(2s)
  expect counts(tab) == untouched and buttons(tab) == (false, true)
}

test "the opening demonstration doesn't uncover a friend's message" {
  set_time_limit(120s)
  tab = open_cushion("/#holly.TUFSUlkgTUU_", is_calm: false)
  wait(3s)
  expect counts(tab) == untouched
}

test "a swapped link gets the demonstration only if it has no secret, even after a reload" {
  set_time_limit(120s)
  tab = open_cushion("/#2.holly-swapped.SVQnUyBBIEdJUkw.smooth.end", is_calm: false)
  for is_reloaded in [false, true] {
    if is_reloaded { tab.reload() }
    expect_to_stay(tab, untouched)
    expect tab.is_disabled("Undo")
  }

  tab.close()
  plain = open_cushion("/#2.holly-swapped..smooth.end", is_calm: false)
  wait(4s)
  expect counts(plain)[2] > 400
}
