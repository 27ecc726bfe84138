expect Design { colorway: :sugar, message: "Hi ♥" }.code() == "sugar.SGkg4pml"
expect Design { colorway: :sugar, is_swapped: true, message: "Hi" }.code() == "sugar-swapped.SGk"
expect Design.from_code("holly.") == Design { message: "" }

test "a design is read back from its code" (design: Design) {
  expect Design.from_code(design.code()) == design
}

test "a damaged code is refused" {
  too_long = "holly.{codec.base64_url("a".repeat(31))}"
  for code in ["", "holly", "tartan.SGk", "holly.S", "holly.SG k", "holly._w", "{too_long}"] {
    expect Design.from_code(code) is none
  }
}

test "so is one whose swap is damaged" {
  for code in ["-swapped.", "holly-.", "holly-swap.", "holly-swapped", "holly-swapped-swapped."] {
    expect Design.from_code(code) is none
  }
}

// Whether a message can be removed, has writing and is a secret.
fn answers_for(message: Message) -> (Bool, Bool, Bool) {
  kind = Design { message }.message_kind()
  (kind.can_be_removed, kind.has_writing, kind.is_secret)
}

test answers_for {
  ""            => (false, false, false)
  " "           => (true, false, true)
  "HELLO YOU ♥" => (true, true, false)
  "T"           => (true, true, true)
}
