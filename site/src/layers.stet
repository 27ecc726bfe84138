import ./sequin { Sequin }
import ./stitches { Index, count }

// Lists every sequin, after all those that lie on it.
pub fn from_the_top(sequins: [Sequin]) -> List<Index> {
  require sequins.size == count
  claim every index in 0..count { result.has(index) }

  // No sequin is painted over one that lies on it.
  claim every later in 0..result.size {
    every earlier in 0..later { not sequins[result[later]].lies_on(sequins[result[earlier]]) }
  }

  var order = List<Index>()
  for index in 0..count { order.push(index) }
  order.sort_by(index => depth(sequins[index]))
  order
}

// The backs lie in tiles from the bottom row up, and under them the fronts, from the top row down.
fn depth(sequin: Sequin) -> Int {
  row = Int(sequin.stitch.row)
  if sequin.face == :back { -1 - row } else { row }
}
