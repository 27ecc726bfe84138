// A drawing is the side that each sequin shows. One on edge counts for the side that it leans to.
import codec
import ./sequin { Face }
import ./stitches { count }

pub type Drawing = List<Face> where it.size == count

pub fn smooth() -> Drawing { List.filled(count, Face.front) }

const packed_size = (count + 7) / 8

// A drawing is written with a bit for each sequin, unless there's nothing to it.
pub fn code(drawn: Drawing) -> Text {
  claim from_code(result) == drawn

  if drawn == smooth() { "smooth" } else { codec.base64_url(packed(drawn)) }
}

pub fn from_code(text: Str) -> Drawing? {
  if text == "smooth" { return smooth() }
  bytes = try codec.from_base64_exact(text, codec.base64_url_safe)
  if bytes.size != packed_size { return none }
  List.filled_by(count, index => side_in(bytes, index))
}

fn packed(drawn: Drawing) -> List<u8> {
  claim result.size == packed_size
  claim every index in 0..count { side_in(result, index) == drawn[index] }

  var bytes = List.filled(packed_size, u8(0))
  for index, face in drawn {
    invariant every i in 0..count {
      side_in(bytes, i) == if i < index { drawn[i] } else { :front }
    }

    if face == :back { bytes[index / 8] |= 1 << (index % 8) }
  }

  bytes
}

fn side_in(bytes: [u8], index: Size) -> Face {
  if ((bytes[index / 8] >> (index % 8)) & 1) == 1 { :back } else { :front }
}
