// Where the sequins are sewn on. The rows are staggered like fish scales, and the stitches are
// numbered in reading order.

pub const columns = 54
pub const rows = 82
pub const count = columns * rows

// These lengths are in sequin radii. A sequin's hole is off center, so it reaches well past the
// next row's stitches.
pub const row_spacing = 1.05
pub const hole_offset = 0.7

pub type Index = Int where 0 <= it < count

// `across` counts half columns, so it's even in even rows and odd in odd rows.
pub data Stitch { row: u8, across: u8 }

pub fn stitch_at(index: Index) -> Stitch {
  row = index / columns
  Stitch { row: u8(row), across: u8(2 * (index % columns) + row % 2) }
}

// A sequin that leans toward an adjacent stitch reaches past it.
pub fn are_adjacent(a: Stitch, b: Stitch) -> Bool {
  (Int(a.row) - b.row).abs() == 1 and (Int(a.across) - b.across).abs() == 1
}

// Sequins that are two rows apart in one column can touch too, if they lean toward each other.
pub fn are_neighbors(a: Stitch, b: Stitch) -> Bool {
  are_adjacent(a, b) or ((Int(a.row) - b.row).abs() == 2 and a.across == b.across)
}

pub fn neighbors(index: Index) -> List<Index> {
  claim every other in 0..count {
    result.has(other) == are_neighbors(stitch_at(index), stitch_at(other))
  }

  row = index / columns
  column = index % columns
  has_row_above = row >= 1
  has_row_below = row < rows - 1

  // The nearest stitches in the next row are in this column, and in the one that the row is shifted
  // toward.
  shift = if row % 2 == 0 { -1 } else { 1 }
  has_side = 0 <= column + shift < columns

  var found = List<Index>()
  if row >= 2 { found.push(index - 2 * columns) }
  if has_row_above { found.push(index - columns) }
  if has_row_above and has_side { found.push(index - columns + shift) }
  if has_row_below { found.push(index + columns) }
  if has_row_below and has_side { found.push(index + columns + shift) }
  if row < rows - 2 { found.push(index + 2 * columns) }
  found
}

// The eight stitches round one are its neighbors, and the two beside it in its row.
pub fn are_close(a: Stitch, b: Stitch) -> Bool {
  are_neighbors(a, b) or (a.row == b.row and (Int(a.across) - b.across).abs() == 2)
}

pub fn close_to(index: Index) -> List<Index> {
  claim every other in 0..count {
    result.has(other) == are_close(stitch_at(index), stitch_at(other))
  }

  var found = neighbors(index)
  if index % columns > 0 { found.push(index - 1) }
  if index % columns < columns - 1 { found.push(index + 1) }
  found
}
