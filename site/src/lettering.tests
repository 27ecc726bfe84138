import random
import test_tabs { BrowserTab, TestColor, wait }
import unicode
import ./design { Design, Message }
import ./dyes { Colorway }
import ./helpers { between, hue_at, open_cushion, pixels_at, sew, shade_at }
import ./link { Link }

with test_tabs

// How many lines of gold or cream there are on the way from one place to another. They're too thin
// for `hue_at`, which mixes several sequins.
fn outlines_between(tab: BrowserTab, from: (F64, F64), to: (F64, F64)) -> Int {
  steps = 2.0 * max((to.0 - from.0).abs(), (to.1 - from.1).abs())
  places = List.filled_by(steps.to_int_clamped() + 1, step => between(from, to, F64(step) / steps))
  var found = 0, since_last = 99
  for pixel in pixels_at(tab, places) {
    TestColor { r, g, b, .. } = pixel
    since_last += 1
    if r > b + 10 and 2 * (g - b) > r - b {
      if since_last > 4 { found += 1 }
      since_last = 0
    }
  }

  found
}

test "a red heart on red backs is red, with a gold outline" {
  set_time_limit(120s)
  tab = open_cushion()
  sew(tab, "❤️")
  tab.click("Flip all")
  wait(2s)
  expect hue_at(tab, 55.0, 42.0) == :red and outlines_between(tab, (12.0, 42.0), (98.0, 42.0)) == 2
}

// Opens a cushion with every sequin back up.
fn show(tab: BrowserTab, design: Design) {
  tab.visit("/#{Link { design, drawn: List.filled(count, :back) }.code()}")
  wait(200ms)
}

test "an emoji has the same pixels on every cushion" {
  set_time_limit(120s)
  message: Message = each("❤️", "💙", "💚", "💜", "🖤", "🤍", "🇨🇦", "🎁")
  tab = open_cushion()
  var seen = Set<List<(Int, Int, Int)>>()
  for colorway in Colorway.all {
    for is_swapped in [false, true] {
      show(tab, Design { colorway, is_swapped, message })
      seen.add([(36.0, 36.0), (55.0, 48.0)].map(((x, y)) => shade_at(tab, x, y)))
    }
  }

  expect seen.size == 1
}

test "on red backs, Canada's flag is red and white, and a present has a red ribbon" {
  set_time_limit(120s)
  tab = open_cushion()
  show(tab, Design { message: "🇨🇦" })
  (red, _, blue) = shade_at(tab, 44.0, 30.0)
  expect hue_at(tab, 28.0, 44.0) == :red and hue_at(tab, 55.0, 44.0) == :red and 10 * blue > 9 * red
  show(tab, Design { message: "🎁" })
  expect hue_at(tab, 37.0, 54.0) == :red and hue_at(tab, 48.0, 54.0) == :yellow
}

test "a blue heart on blue backs has a cream outline, and no cream inside it" {
  set_time_limit(120s)
  tab = open_cushion("/#2.midnight-swapped.8J-SmQ.smooth.end")
  tab.click("Flip all")
  wait(2s)
  for y in [36.0, 52.0] {
    expect hue_at(tab, 55.0, y) == :blue and outlines_between(tab, (12.0, y), (98.0, y)) == 2
  }
}

test "emoji that touch, side by side or on two lines, have an outline between them" {
  set_time_limit(120s)
  tab = open_cushion()
  show(tab, Design { message: "🟦🟦🟦🟦 🟦🟦🟦🟦" })
  expect outlines_between(tab, (5.0, 32.0), (105.0, 32.0)) == 5
  expect outlines_between(tab, (44.0, 5.0), (44.0, 83.0)) == 3
}

// These are in the heart of I ❤️ YOU, on its outline, on the I and on the Y.
const on_i_love_you = [(68.0, 26.0), (48.0, 23.0), (29.5, 24.0), (29.5, 63.0)]

test "I ❤️ YOU has a red heart, an outline and letters on every cushion, and hides them all" {
  set_time_limit(120s)
  plain = Design { colorway: each(Colorway.all), is_swapped: each(false, true), message: "" }
  tab = open_cushion()
  var backs = List<List<(Int, Int, Int)>>(), fronts = List<List<(Int, Int, Int)>>()
  for design in [plain, Design { ..plain, message: "I ❤️ YOU" }] {
    tab.visit("/#{Link { design }.code()}")
    wait(200ms)
    fronts.push(on_i_love_you.map(((x, y)) => shade_at(tab, x, y)))
    show(tab, design)
    backs.push(on_i_love_you.map(((x, y)) => shade_at(tab, x, y)))
  }

  expect fronts[0] == fronts[1] and hue_at(tab, 68.0, 26.0) == :red
  for place in 1..4 {
    (bare, sewn) = (backs[0][place], backs[1][place])
    expect (sewn.0 - bare.0).abs() + (sewn.1 - bare.1).abs() + (sewn.2 - bare.2).abs() > 5 * 50
  }
}

test "a laughing face is yellow, and isn't drawn in the letters' color" {
  set_time_limit(120s)
  tab = open_cushion()
  show(tab, Design { colorway: :midnight, is_swapped: true, message: "😂" })
  expect [(55.0, 22.0), (55.0, 45.0)].map(((x, y)) => hue_at(tab, x, y)) == [:yellow, :yellow]
}

test "an emoji looks the same whether or not it was typed with the mark that asks for color" {
  set_time_limit(120s)
  var rng = random.new(each(1, 2, 3))
  ranges = unicode.property_ranges("Emoji_Presentation") else panic("that's a property")
  every_emoji = ranges.chunks(2).list().flat_map(range => {
    List.filled_by(range[1] - range[0] + 1, step => Char(range[0] + step))
  })

  tab = open_cushion()
  for _ in 0..12 {
    emoji = every_emoji[rng.below(every_emoji.size)]
    looks = ["{emoji}", "{emoji}\u{fe0f}"].map(message => {
      show(tab, Design { message })
      [(55.0, 44.0), (42.0, 56.0)].map(((x, y)) => shade_at(tab, x, y))
    })

    expect (emoji, looks[0]) == (emoji, looks[1])
  }
}

// Pixels from across the middle of the cushion, and from the last of two lines.
fn look_of(tab: BrowserTab, message: Message) -> List<TestColor> {
  show(tab, Design { message })
  pixels_at(tab, List.filled_by(40, step => (15.0 + 2.0 * F64(step), [44.0, 60.0][step % 2])))
}

// Whether the last line runs from the right. It's compared with copies that have a mark to say so.
fn ends_leftward(tab: BrowserTab, before: Str, last_line: Str) -> Bool {
  look = look_of(tab, "{before}{last_line}")
  rightward = look_of(tab, "{before}\u{202a}{last_line}")
  leftward = look_of(tab, "{before}\u{202b}{last_line}")
  expect (look == leftward) != (look == rightward)
  look == leftward
}

test "what ends a Hebrew or Arabic message is at the left end of its last line" {
  set_time_limit(120s)
  tab = open_cushion()
  expect ends_leftward(tab, "מזל ", "טוב!")
  expect ends_leftward(tab, "", "مبروك!")
  expect ends_leftward(tab, "אני אוהב ", "את Sam")
  expect not ends_leftward(tab, "Hi ", "שלום!")
  expect not ends_leftward(tab, "", "2027!")
}

// These are in Latin, Greek and Cyrillic, and then in Hebrew, Arabic and N'Ko.
const from_the_left = ["Sam", "Ζωή", "Ира"]
const from_the_right = ["שלום", "سلام", "ߒߞߏ"]

test "a message's first letter sets its direction, whatever is before it or on a later line" {
  set_time_limit(120s)
  is_leftward = each(false, true)
  var rng = random.new(each(1, 2))
  tab = open_cushion()
  for first in if is_leftward { from_the_right } else { from_the_left } {
    opening = ["", "7", "٧", "«", "🎁"][rng.below(5)]
    last = (from_the_left[..] + from_the_right)[rng.below(6)]
    expect ends_leftward(tab, "{opening}{first} ", "{last}!") == is_leftward
  }
}
