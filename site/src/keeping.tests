import ./fixtures { random_drawing }

test "a drawing with no entry, as an earlier version kept it, lasts through a reload alone" {
  drawn_on = Link { drawn: random_drawing(6) }
  for code in [drawn_on.code(), Kept { entry: "", link: drawn_on }.code()] {
    kept = Kept.from_code(code) else panic("that was kept")
    expect Arrival.all.map(arrival => kept.link_for(Link {}, each("", "here"), arrival))
      == [Link {}, drawn_on, Link {}]
  }
}
