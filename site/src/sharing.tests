import test_tabs { css, wait }
import ./helpers { counts, draw_ring, for_a_friend, just_the_ring, open_cushion, with_drawing }
import ./link { Link }

with test_tabs

data RefusingCopier {}

RefusingCopier is Copier {
  fn copy_text(self, _text: Str) -> Copier.copy_text { :refused }
}

test "a link that the browser won't copy is shown, and stays out of the address"
    with Copier = RefusingCopier {} {
  set_time_limit(120s)
  tab = open_cushion()
  draw_ring(tab)
  tab.click(with_drawing)
  wait(100ms)
  shown = Link.from_code(tab.value(css("dialog textarea")).cut('#').1 else "")
  expect shown?.drawn.count(face => face == :back) == counts(tab)[2]
  expect tab.address() == "/#holly." and tab.is_focused(css("dialog textarea"))
  tab.click("Done")
  expect tab.count(css("dialog")) == 0
}

test "a friend's link that the browser won't copy is left in the address, without the drawing"
    with Copier = RefusingCopier {} {
  set_time_limit(120s)
  tab = open_cushion()
  draw_ring(tab)
  tab.click(with_drawing)
  wait(100ms)
  ringed = tab.value(css("dialog textarea"))
  tab.visit("/?again#{ringed.cut('#').1 else ""}")
  wait(300ms)
  expect tab.address().size > 700

  tab.click(for_a_friend)
  wait(100ms)
  expect tab.is_visible("This browser wouldn't copy the link. It's in the address bar.")
  expect tab.count(css("dialog")) == 0
  expect tab.address() == "/?again#2.holly..smooth.end" and counts(tab) == just_the_ring
}
