import ./color { hex }
import ./sequin { Face }

fn flips(face: Face) -> List<Flip> {
  List.filled(50, Flip { at: Vector {}, face, color: hex(0xff0000) })
}

test "sparks fly the way that the sequins swung, and are gone in a second" {
  for (face, sign) in [(Face.back, -1.0), (Face.front, 1.0)] {
    var sparks = Sparks()
    for _ in 0..10 { sparks.advance(flips(face), 0.02) }
    expect sparks.flying.sum(spark => spark.at.y) * sign > 0.0
    expect sparks.flying.all(spark => 0.0 <= spark.brightness() <= 1.0)
    sparks.advance([], 1.0)
    expect sparks.flying.is_empty()
  }
}

test "a spark starts at the sequin that threw it, and has its color" {
  flip = Flip { at: Vector { x: 30.0, y: 70.0 }, face: :back, color: hex(0xffd257) }
  var sparks = Sparks()
  sparks.advance(List.filled(50, flip), 0.1)
  expect not sparks.flying.is_empty()
  expect sparks.flying.all(spark => spark.at == flip.at and spark.flip.color == flip.color)
}

test "a flood of flips keeps about 150 sparks in the air, at any frame rate" (rate: u8) {
  var sparks = Sparks()
  frames = 30 + Int(rate)
  for _ in 0..2 * frames { sparks.advance(flips(:back), 1.0 / F64(frames)) }
  expect 100 < sparks.flying.size < 200
}
