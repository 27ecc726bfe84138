import ./color { hex }
import ./stitches { hole_offset, row_spacing }

const reach = 1.0 + hole_offset

fn sewn_at(row: u8, across: u8, face: Face) -> Sequin {
  sides = Colors { front: hex(0x00ff00), back: hex(0xff0000) }
  Sequin { stitch: Stitch { row, across }, colors: sides, face }
}

// Returns whether the first lies on the second, and whether the second lies on the first.
fn stacking(a: Sequin, b: Sequin) -> (Bool, Bool) { (a.lies_on(b), b.lies_on(a)) }

test "sequins that lean the same way overlap like roof tiles" {
  expect stacking(sewn_at(4, 4, :front), sewn_at(5, 5, :front)) == (true, false)
  expect stacking(sewn_at(4, 4, :back), sewn_at(5, 3, :back)) == (false, true)
  expect stacking(sewn_at(4, 4, :front), sewn_at(6, 4, :front)) == (false, false)
}

test "of two that lean toward each other, the one that's back up is on top" {
  expect stacking(sewn_at(4, 4, :front), sewn_at(5, 5, :back)) == (false, true)
  expect stacking(sewn_at(4, 4, :front), sewn_at(6, 4, :back)) == (false, true)
}

test "two that lean apart don't touch" {
  expect stacking(sewn_at(4, 4, :back), sewn_at(5, 5, :front)) == (false, false)
}

test "a sequin that's lifted clear doesn't reach the next row's stitches" {
  expect reach * F64(clear).to_radians().cos() < row_spacing
}

test "a sequin can swing under the tip of one that's two rows away and lifted clear" {
  raised = F64(clear).to_radians()
  (along, height) = (2.0 * row_spacing - reach * raised.cos(), reach * raised.sin())
  expect along * along + height * height > reach * reach
}

test "seen from the side, a resting sequin's tip never sinks into the one beneath" {
  thickness = 0.03
  for lift in 0..=upright {
    beneath = F64(lift).to_radians()
    above = F64(resting_on(lift)).to_radians()
    height_over_face = reach * (above - beneath).sin() + row_spacing * beneath.sin()
    expect height_over_face > -thickness
  }
}
