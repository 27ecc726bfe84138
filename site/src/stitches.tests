expect count == 4428
expect stitch_at(0) == Stitch { row: 0, across: 0 }
expect stitch_at(55) == Stitch { row: 1, across: 3 }
expect neighbors(0) == [54, 108]
expect neighbors(2 * 54 + 5).sorted() == [5, 58, 59, 166, 167, 221]

// Whether two flat sequins overlap, if each lies above (-1) or below (1) its stitch.
fn disks_overlap(a: Stitch, a_leans: F64, b: Stitch, b_leans: F64) -> Bool {
  down = F64(Int(a.row) - b.row) * row_spacing + (a_leans - b_leans) * hole_offset
  down.hypot(F64(Int(a.across) - b.across)) < 2.0
}

test "two stitches are neighbors just when their disks can overlap" {
  for index in [0, 53, 54, 107, 2000, 2054, count - 1] {
    for other in 0..count {
      if other == index { continue }
      (a, b) = (stitch_at(index), stitch_at(other))
      can_overlap = [-1.0, 1.0].any(x => [-1.0, 1.0].any(y => disks_overlap(a, x, b, y)))
      expect are_neighbors(a, b) == can_overlap
    }
  }
}
