import ./sequin { Sequin }
import ./stitches { Index, count, neighbors }

// Lists every sequin once, after all those that lie on it. Sequins can overlap in a ring, like the
// flaps of a box, and then one of the ring has to come too early. Painting rings exactly would cut
// disks into pieces, which looks worse.
pub fn from_the_top(sequins: [Sequin]) -> List<Index> {
  require sequins.size == count
  claim every index in 0..count { result.has(index) }

  // No sequin is painted over one that lies on it.
  claim every later in 0..result.size {
    every earlier in 0..later { not sequins[result[later]].lies_on(sequins[result[earlier]]) }
  }

  var order = List<Index>(), waiting = List<Index>(), is_found = List.filled(count, false)
  for start in 0..count {
    invariant every i in 0..count {
      if i < start or is_found[i] { order.has(i) }
    }

    if is_found[start] { continue }
    is_found[start] = true
    waiting.push(start)
    while waiting.last() is some(index) {
      invariant every i in 0..count {
        if i <= start or is_found[i] { order.has(i) or waiting.has(i) }
      }

      cover = neighbors(index)
        .first_where(at => { not is_found[at] and sequins[at].lies_on(sequins[index]) })

      if cover is some(at) {
        is_found[at] = true
        waiting.push(at)
      } else {
        order.push(index)
        _ = waiting.pop()
      }
    }
  }

  order
}
