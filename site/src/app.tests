import test_tabs { BrowserTab, css, open_blank_tab, wait }
import ./helpers { counts, hue_at, open_cushion, stroke }

with test_tabs

test "the whole cushion is in view on a phone, either way up, and keeps its strokes" {
  set_time_limit(120s)
  tab = open_cushion()
  stroke(tab, (30.0, 60.0), (30.0, 20.0))
  before = counts(tab)
  for (width, height) in [(360, 740), (740, 360)] {
    tab.resize(width, height)
    wait(200ms)
    box = tab.bounding_box(css("#sequins"))
    expect box.width > 340.0
      and box.x + box.width <= F64(width)
      and box.y + box.height <= F64(height)
    expect not tab.overflows_horizontally(css("html"))
    expect counts(tab) == before and hue_at(tab, 30.0, 40.0) == :red
  }
}

test "a phone shows the cushion, the tools, Undo and Redo, and a wider window every control" {
  set_time_limit(120s)
  (width, needed, how_many) = each(
    (390, "#sequins, .tools button, .pair button", 10),
    (1100, "#sequins, main button, main input", 22),
  )
  tab = open_cushion(each("/", "/#holly.", "/#2.holly-swapped..smooth.end"))
  tab.resize(width, 760)
  wait(200ms)
  boxes = tab.bounding_boxes(css(needed))
  expect boxes.size == how_many and not tab.overflows_horizontally(css("html, main button"))
  for box in boxes {
    expect box.x >= 0.0 and box.x + box.width <= F64(width)
    expect box.y >= 0.0 and box.y + box.height <= 760.0
  }
}

test "nothing goes wrong when the controls are used at random" {
  set_time_limit(120s)
  tab = open_cushion()
  tab.set_frame_rate(4)
  tab.run_random_steps(30)
  expect counts(tab).sum() == 4428
}

// A canvas's height over its width, in its own pixels. It's 300 by 150 until it's given a size.
fn shape_of(tab: BrowserTab, canvas: Str) -> F64 {
  width = (tab.attribute(css(canvas), "width") else "300").to_float() else panic("it's a number")
  height = (tab.attribute(css(canvas), "height") else "150").to_float() else panic("it's a number")
  height / width
}

test "the stars' canvas has the cushion's shape in a window that's 250 wide" {
  set_time_limit(120s)
  tab = open_blank_tab()
  tab.resize(250, 600)
  tab.visit("/")
  wait(100ms)
  expect shape_of(tab, "#sparks").is_near(0.8, 0.01)
}

test "both canvases have the cushion's shape, at sizes on either side of a new canvas's own" {
  set_time_limit(120s)
  (width, pixel_ratio) = each((249, 1.0), (251, 1.0), (300, 1.0), (200, 1.25), (167, 3.0))
  tab = open_blank_tab()
  tab.resize(width, 600, pixel_ratio: pixel_ratio)
  tab.visit("/")
  wait(100ms)
  for canvas in ["#sequins", "#sparks"] { expect shape_of(tab, canvas).is_near(0.8, 0.01) }
}
