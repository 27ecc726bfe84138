fn measure_plainly(text: Str) -> F64 { 0.75 * F64(unicode.grapheme_count(text)) }
fn set(message: Str) -> Layout { typeset(message, measure_plainly) }

expect set("  ") == Layout {}
expect set("?") == Layout { lines: ["?"], size: 60.0 }
expect set(" HAPPY   BIRTHDAY ") == Layout { lines: ["HAPPY", "BIRTHDAY"], size: 15.0 }
expect set("WILL YOU MARRY ME").lines == ["WILL", "YOU", "MARRY", "ME"]
expect set("CONGRATULATIONS").lines == ["CONGRAT", "ULATIONS"]
expect set("👍🏽".repeat(11)).lines == ["👍🏽".repeat(5), "👍🏽".repeat(6)]
expect (set("HAPPY BIRTHDAY").stretch(), set("HI").stretch()) == (1.4, 1.0)

test "every letter is kept in order, and fits on the cloth" (lengths: List<u8>) {
  message = lengths.map(length => "abcdefghijklmnopqrstuvwxyz"[..length % 27]).join(" ")
  layout = set(message)
  expect layout.lines.join("").replace(" ", "") == message.replace(" ", "")
  expect layout.lines.all(line => measure_plainly(line) * layout.size < 90.001)
  expect F64(layout.lines.size) * line_height * layout.size * layout.stretch() < 68.001
}
