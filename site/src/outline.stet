// Gives each emoji an outline, so that it shows in its own colors on any backs.
import ./color { Color }
import ./stitches { Index, are_close, close_to, count, stitch_at }

// `emoji` has the number of the emoji at each stitch, if there is one. An outline lies outside its
// emoji, so where two leave no room between them, it lies on the edge of the lower-numbered one.
pub fn outlined(colors: [Color?], emoji: [Int?], ink: Color) -> List<Color?> {
  require colors.size == count, emoji.size == count
  claim result.size == count

  // No outline has a gap, through which an emoji would run into the backs or into another.
  claim every i in 0..count {
    every j in 0..count {
      if emoji[i] is not none and emoji[j] != emoji[i] and are_close(stitch_at(i), stitch_at(j)) {
        result[j] == ink or (emoji[j] is not none and result[i] == ink)
      }
    }
  }

  // Nothing changes but what's close to an emoji that it isn't a part of.
  claim every i in 0..count {
    result[i] == colors[i]
      or (result[i] == ink and any j in 0..count {
        emoji[j] is not none and emoji[j] != emoji[i] and are_close(stitch_at(i), stitch_at(j))
      })
  }

  List.filled_by(count, index => if is_outline(emoji, index) { some(ink) } else { colors[index] })
}

fn is_outline(emoji: [Int?], index: Index) -> Bool {
  close_to(index).any(other => puts_outline_on(emoji[other], emoji[index]))
}

// Whether the emoji at one stitch, if any, has its outline on a stitch that's close to it.
table puts_outline_on(one: Int?, other: Int?) -> Bool {
  none         | _                  => false
  _            | none               => true
  some(number) | some(other_number) => number > other_number
}
