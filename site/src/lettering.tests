import test_tabs { BrowserTab, wait }
import ./design { Design, Message }
import ./dyes { Colorway }
import ./link { Link }
import ./helpers { Hue, hue_at, open_cushion, sew }

with test_tabs

// The hues along a level line, in order, with each stretch of one hue given once.
fn bands(tab: BrowserTab, from: Int, to: Int, y: F64) -> List<Hue> {
  var seen = List<Hue>()
  for x in from..=to {
    hue = hue_at(tab, F64(x), y)
    if seen.last() != hue { seen.push(hue) }
  }

  seen
}

test "a red heart on red backs is red, with a gold outline" {
  set_time_limit(120s)
  tab = open_cushion()
  sew(tab, "❤️")
  tab.click("Flip all")
  wait(2s)
  expect bands(tab, 12, 55, 42.0) == [:red, :yellow, :red]
}

// Opens a cushion with every sequin back up.
fn show(tab: BrowserTab, design: Design) {
  tab.visit("/#{Link { design, drawn: List.filled(count, :back) }.code()}")
  wait(200ms)
}

test "an emoji has the same pixels on every cushion" {
  set_time_limit(120s)
  message: Message = each("❤️", "💙", "💚", "💜", "🖤", "🤍", "🇨🇦", "🎁")
  tab = open_cushion()
  var seen = Set<List<(Int, Int, Int)>>()
  for colorway in Colorway.all {
    for is_swapped in [false, true] {
      show(tab, Design { colorway, is_swapped, message })
      seen.add([(36.0, 36.0), (55.0, 48.0)].map(((x, y)) => helpers.shade_at(tab, x, y)))
    }
  }

  expect seen.size == 1
}
