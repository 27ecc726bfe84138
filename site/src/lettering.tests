import test_tabs { BrowserTab, css, wait }
import ./helpers { Hue, hue_at, open_cushion, sew }

with test_tabs

// The hues along a level line, in order, with each stretch of one hue given once.
fn bands(tab: BrowserTab, from: Int, to: Int, y: F64) -> List<Hue> {
  var seen = List<Hue>()
  for x in from..=to {
    hue = hue_at(tab, F64(x), y)
    if seen.last() != hue { seen.push(hue) }
  }

  seen
}

test "a red heart on red backs is red, with a gold outline" {
  set_time_limit(120s)
  tab = open_cushion()
  sew(tab, "❤️")
  tab.click("Flip all")
  wait(2s)
  expect bands(tab, 12, 55, 42.0) == [:red, :yellow, :red]
}
