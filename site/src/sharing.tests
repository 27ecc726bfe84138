import test_tabs { css, wait }
import ./helpers {
  all_flipped, copied_by, counts, draw_ring, for_a_friend, has_lettering, hues_on_a_t,
  just_the_ring, open_cushion, sew, untouched, with_drawing,
}
import ./link { Link }

with test_tabs

test "a friend who opens the link gets the same cushion, with its message hidden" {
  set_time_limit(120s)
  tab = open_cushion()
  sew(tab, "T")
  tab.click("blue and gold")
  expect copied_by(tab, for_a_friend) == "/#2.midnight.VA.smooth.end"
  tab.close()

  friend = open_cushion(each("/#2.midnight.VA.smooth.end", "/#midnight.VA"))
  expect counts(friend) == untouched and hues_on_a_t(friend).all(hue => hue == :blue)
  friend.click("Flip all")
  wait(2s)
  expect hues_on_a_t(friend) == [:blue, :blue, :blue, :yellow, :yellow]
}

test "only the link with the drawing gives the message away" {
  set_time_limit(120s)
  tab = open_cushion()
  draw_ring(tab)
  sew(tab, "IT'S A GIRL")
  wait(2s)
  while_shown = copied_by(tab, with_drawing)
  tab.click("Undo")
  tab.click("Flip all")
  wait(2s)
  showing = copied_by(tab, with_drawing)
  hiding = [tab.address(), copied_by(tab, for_a_friend), while_shown]
  expect counts(tab) == all_flipped
  tab.close()

  for address in hiding[..] + [showing] {
    friend = open_cushion(address, browser: "friend")
    expect counts(friend) == if address == showing { all_flipped } else { untouched }
    expect has_lettering(friend) == (address == showing)
    friend.close()
  }
}

data RefusingCopier {}

RefusingCopier is Copier {
  fn copy_text(self, _text: Str) -> Copier.copy_text { :refused }
}

test "a link that the browser won't copy is shown, and stays out of the address"
    with Copier = RefusingCopier {} {
  set_time_limit(120s)
  tab = open_cushion()
  draw_ring(tab)
  tab.click(with_drawing)
  wait(100ms)
  shown = Link.from_code(tab.value(css("dialog textarea")).cut('#').1 else "")
  expect shown?.drawn.count(face => face == :back) == counts(tab)[2]
  expect tab.address() == "/#holly." and tab.is_focused(css("dialog textarea"))
  tab.click("Done")
  expect tab.count(css("dialog")) == 0
}

test "a friend's link that the browser won't copy is left in the address, without the drawing"
    with Copier = RefusingCopier {} {
  set_time_limit(120s)
  tab = open_cushion()
  draw_ring(tab)
  tab.click(with_drawing)
  wait(100ms)
  ringed = tab.value(css("dialog textarea"))
  tab.visit("/?again#{ringed.cut('#').1 else ""}")
  wait(300ms)
  expect tab.address().size > 700

  tab.click(for_a_friend)
  wait(100ms)
  expect tab.is_visible("This browser wouldn't copy the link. It's in the address bar.")
  expect tab.count(css("dialog")) == 0
  expect tab.address() == "/?again#2.holly..smooth.end" and counts(tab) == just_the_ring
}
