// The width that a device settles on, if it takes this long to paint a picture 1,000 pixels wide.
fn settled(milliseconds: F64, sharp: Int) -> Resolution {
  var resolution = Resolution()
  for frame in 0..400 {
    width = resolution.width(sharp, true)
    pause = if frame % 50 == 0 { 200.0 } else { 0.0 }
    resolution.record(width, milliseconds * (F64(width) / 1000.0).powi(2) + pause)
  }

  resolution
}

expect settled(1.0, 1900).width(1900, true) == 1900
expect settled(9.0, 1900).width(1900, true) == 1200
expect settled(90.0, 1900).width(1900, true) == 800
expect settled(90.0, 1900).width(1900, false) == 1900
expect settled(90.0, 390).width(390, true) == 390
expect Resolution().width(0, false) == 80
