test "only an emoji that stands alone is asked for in color" {
  expect with_colored_emoji("HA 😂☕") == "HA 😂\u{fe0f}☕\u{fe0f}"
  as_they_are = "YOU ♥ © #1 ❤️ 👍🏽 🇨🇦 👨‍👩‍👧‍👦 ☕\u{fe0e}"
  expect with_colored_emoji(as_they_are) == as_they_are
}
