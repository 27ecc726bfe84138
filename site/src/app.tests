import test_tabs { open_tab, role, wait }

with test_tabs

test "the cushion starts out green" {
  tab = open_tab("/")
  wait(100ms)
  box = tab.bounding_box(role(:img, "The cushion"))
  middle = tab.color_at(role(:img, "The cushion"), box.width / 2.0, box.height / 2.0)
  expect middle.g > middle.r and middle.a == 255
  expect tab.color_at(role(:img, "The cushion"), box.width / 2.0, 2.0).a == 0
}
