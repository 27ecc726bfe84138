// What a link opens, whole or damaged.
import test_tabs { wait }
import ./fixtures { random_drawing }
import ./helpers {
  all_flipped, copied_by, counts, damaged, draw_ring, has_lettering, just_the_ring, longest_link,
  open_cushion, plain_holly, sew, untouched, with_drawing,
}
import ./link { Link }

with test_tabs

test "the first cushion has a greeting, and so does one whose link is damaged" {
  set_time_limit(120s)
  for address in ["/", "/#holly.%25"] {
    tab = open_cushion(address)
    expect tab.is_visible("That link is damaged, so this is a fresh cushion.") == (address != "/")
    tab.click("Flip all")
    wait(2s)
    expect has_lettering(tab)
    tab.close()
  }
}

test "the longest link opens exactly, whether it's loaded or pasted, with no demonstration" {
  set_time_limit(120s)
  is_pasted = each(false, true)
  longest = longest_link(is_swapped: each(false, true))
  tab = open_cushion(if is_pasted { "/" } else { longest }, is_calm: false)
  if is_pasted {
    wait(1s)
    tab.visit(longest)
  }

  wait(1s)
  backs = random_drawing(6).count(face => face == :back)
  expect counts(tab) == [4428 - backs, 0, backs] and tab.is_disabled("Undo")
  expect copied_by(tab, with_drawing) == longest
}

test "a link shows only what it holds, even in the tab or the browser that drew on it" {
  set_time_limit(120s)
  tab = open_cushion("/#holly.VA")
  tab.click("Flip all")
  wait(200ms)
  other = open_cushion("/#holly.VA")
  other.reload()
  wait(300ms)
  expect counts(other) == untouched
  other.close()

  tab.reload()
  wait(300ms)
  expect counts(tab) == all_flipped

  // The query makes this load the page again.
  tab.visit(each("/#holly.VA", "/?again#holly.VA"))
  for _ in 0..2 {
    wait(300ms)
    expect counts(tab) == untouched
    tab.reload()
  }
}

test "a drawing that came in a link leaves the address when the design changes" {
  set_time_limit(120s)
  tab = open_cushion(longest_link())
  opened = counts(tab)
  sew(tab, "T")
  tab.press_in("Sound", "ctrl+z")
  wait(1s)
  expect tab.address() == "/#2.midnight.VA.smooth.end" and counts(tab) == opened
}

test "none of a link that has lost its end is used" {
  set_time_limit(120s)
  whole = each(longest_link(), "/#2.midnight.VA.smooth.end")
  tab = open_cushion()
  for size in [3, 15, whole.size - 4, whole.size - 1] {
    tab.visit(whole[..size])
    wait(200ms)
    expect tab.is_visible(damaged) and counts(tab) == untouched
    expect copied_by(tab, with_drawing) == "/#{Link {}.code()}"
    wait(6s)
    expect not tab.is_visible(damaged)
  }
}

test "a damaged link clears the drawing, and what's drawn there lasts until Back" {
  set_time_limit(120s)
  tab = open_cushion(plain_holly)
  draw_ring(tab)
  tab.visit("/#2.holly..smoo")
  wait(200ms)
  expect tab.is_visible(damaged) and counts(tab) == untouched and tab.is_disabled("Undo")

  draw_ring(tab)
  tab.reload()
  wait(300ms)
  expect counts(tab) == just_the_ring
  tab.back()
  wait(300ms)
  expect counts(tab) == untouched and tab.address() == plain_holly
}
