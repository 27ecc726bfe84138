import codec
import ./fixtures { random_drawing }

expect Link { design: Design { colorway: :sugar, message: "Hi ♥" } }.code()
  == "2.sugar.SGkg4pml.smooth.end"

test "an old link opens smooth, as it did" {
  expect Link.from_code("holly.SVQnUyBBIEdJUkw")
    == Link { design: Design { message: "IT'S A GIRL" } }
  expect Link.from_code("holly.") == Link { design: Design { message: "" } }
}

test "a link is swapped only if it says so, even if its message spells that" {
  expect Link.from_code("2.mermaid-swapped..smooth.end")
    == Link { design: Design { colorway: :mermaid, is_swapped: true, message: "" } }
  for code in ["2.mermaid..smooth.end", "mermaid."] {
    expect Link.from_code(code) == Link { design: Design { colorway: :mermaid, message: "" } }
  }

  expect Link.from_code(Link { design: Design { message: "-swapped" } }.code())?.design.is_swapped
    == false
}

// Links that have been sent have to go on opening, so this pins the order of the bits.
test "the sequins are written in reading order, from each byte's lowest bit" {
  var drawn = drawing.smooth()
  for index in [0, 9, 4427] { drawn[index] = :back }
  expect drawing.code(drawn) == "AQI{"A".repeat(734)}Ag"
}

fn expect_whole_or_damaged(link: Link) {
  code = link.code()
  expect code.size <= 1000 and Link.from_code(code) == link
  for size in 1..code.size { expect Link.from_code(code[..size]) is none }
}

test "a link opens exactly, and is damaged if it has lost any of its end" (
  design: Design,
  seed: u8,
) {
  expect_whole_or_damaged(Link { design })
  expect_whole_or_damaged(Link { design, drawn: random_drawing(seed) })
}

test "that goes for the longest link too" {
  design = Design { colorway: :midnight, is_swapped: each(false, true), message: "😀".repeat(30) }
  expect_whole_or_damaged(Link { design, drawn: random_drawing(6) })
}

test "and for one whose message or drawing happens to spell the end of a link" {
  for start in ["endA", "smoothAA"] {
    drawn = drawing.from_code(start.pad_end(739, fill: 'A')) else panic("that's a drawing")
    expect_whole_or_damaged(Link { design: Design { message: "zwA" }, drawn })
  }

  expect codec.base64_url("zwA").starts_with("end")
}

test "a link that's damaged in the middle is refused" {
  short = "A".repeat(735)
  for code in [
    "2.holly.VA..end",
    "2.holly.VA.{short}.end",
    "2.tartan.VA.smooth.end",
    "3.holly.VA.smooth.end",
  ] {
    expect Link.from_code(code) is none
  }
}
