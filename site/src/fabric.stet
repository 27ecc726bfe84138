// The rules of the cushion. Other modules can read the sequins, but can only move one by `tilt` or
// `flip`. They could still swap in another fabric, and a claim of `follows_from` rules that out.
import ./drawing { Drawing }
import ./sequin { Colors, Face, Lift, Sequin, clear, on_edge, resting_on, room_under, upright }
import ./stitches { Index, count, neighbors, stitch_at }

pub type Fabric {
  pub readonly sequins: List<Sequin>,
  // Every way that the sequins have lain since they were sewn, move by move. Only proofs have this.
  history: ProofOnly<List<List<Sequin>>>,
}
  claim @sequins.size == count
  claim every i in 0..count { @sequins[i].stitch == stitch_at(i) }
  claim none_is_raised_through(@sequins)
  claim @history.size > 0 and @history[@history.size - 1] == @sequins
  claim every step in 1..@history.size { is_lawful_move(@history[step - 1], @history[step]) }
  claim every method { @follows_from(old self) }
  claim every method { keeps_colors_and_stitches(old @sequins, @sequins) }
  claim every method { flips_only_upright_and_uncovered(old @sequins, @sequins) }
  claim every method { nothing_passes_through(old @sequins, @sequins) }

// Whether this is the same fabric as `earlier`, after some more lawful moves. One that's newly sewn
// isn't, however alike it looks, and nor is a copy from before then.
pub spec fn Fabric.follows_from(self, earlier: Fabric) -> Bool {
  @history.size >= earlier.history.size
    and (every step, sequins in earlier.history { @history[step] == sequins })
    and keeps_colors_and_stitches(earlier.sequins, @sequins)
}

spec fn is_lawful_move(was: [Sequin], now: [Sequin]) -> Bool {
  was.size == count
    and now.size == count
    and keeps_colors_and_stitches(was, now)
    and flips_only_upright_and_uncovered(was, now)
    and nothing_passes_through(was, now)
    and none_is_raised_through(now)
}

// No sequin is ever raised through one that's lying on it.
spec fn none_is_raised_through(sequins: [Sequin]) -> Bool {
  every a in sequins {
    every b in sequins {
      if a.lies_on(b) { a.lift >= resting_on(b.lift) }
    }
  }
}

spec fn keeps_colors_and_stitches(was: [Sequin], now: [Sequin]) -> Bool {
  every i in 0..count {
    now[i].colors == was[i].colors and now[i].stitch == was[i].stitch
  }
}

spec fn flips_only_upright_and_uncovered(was: [Sequin], now: [Sequin]) -> Bool {
  every i in 0..count {
    if now[i].face != was[i].face {
      was[i].lift == upright and now[i].lift == upright and every other in was {
        if other.lies_on(was[i]) { other.lift >= clear }
      }
    }
  }
}

// The harm to rule out is a sequin that was under another, and turns up on top of it. That can only
// happen while both are raised clear of each other's stitches.
spec fn nothing_passes_through(was: [Sequin], now: [Sequin]) -> Bool {
  every i in 0..count {
    every j in 0..count {
      if was[i].lies_on(was[j]) and now[j].lies_on(now[i]) {
        was[i].lift >= clear and was[j].lift >= clear
      }
    }
  }
}

// The rules above only bind sequins that lie on each other, so they'd let two pass through each
// other if `lies_on` had missed that they touch.
pub proof fn every_overlap_has_one_on_top(fabric: Fabric, one: Index, other: Index) {
  require one != other

  spec a = fabric.sequins[one]
  spec b = fabric.sequins[other]
  claim a.overlaps(b) == (a.lies_on(b) or b.lies_on(a))
  claim not (a.lies_on(b) and b.lies_on(a))

  sequin.overlap_is_noticed(a, b)
}

// Sews a fabric whose sequins all lie flat, on the sides that the drawing gives them.
pub fn Fabric.new(colors: [Colors], drawn: Drawing) -> Fabric {
  require colors.size == count
  claim every i, each in result.sequins {
    each.colors == colors[i] and each.face == drawn[i] and each.lift == 0
  }

  var sequins = List<Sequin>()
  for index in 0..count {
    sequins.push(Sequin { stitch: stitch_at(index), colors: colors[index], face: drawn[index] })
  }

  Fabric { sequins, history: proof_only([sequins]) }
}

// Whether `moving` could have this lift without passing through `other`.
spec fn fits(moving: Sequin, lift: Lift, other: Sequin) -> Bool {
  (if other.lies_on(moving) { other.lift >= resting_on(lift) })
    and (if moving.lies_on(other) { lift >= resting_on(other.lift) })
}

spec fn has_room(sequins: [Sequin], index: Index, lift: Lift) -> Bool {
  every other in sequins { fits(sequins[index], lift, other) }
}

// The lowest and the highest lift that a sequin's neighbors leave room for.
fn Fabric.lift_range(self, index: Index) -> (Lift, Lift) {
  claim every lift: Lift {
    has_room(@sequins, index, lift) == (result.0 <= lift <= result.1)
  }

  moving = @sequins[index]
  near = neighbors(index)
  var lowest: Lift = 0, highest: Lift = upright
  for done, at in near {
    invariant every lift: Lift {
      (lowest <= lift <= highest) == every k in 0..done { fits(moving, lift, @sequins[near[k]]) }
    }

    other = @sequins[at]
    if other.lies_on(moving) { highest = min(highest, room_under(other.lift)) }
    if moving.lies_on(other) { lowest = max(lowest, resting_on(other.lift)) }
  }

  (lowest, highest)
}

// Raises or lowers one sequin toward `wanted`, as far as its neighbors let it go. Returns its new
// lift.
pub fn Fabric.tilt(edit self, index: Index, wanted: Lift) -> Lift {
  spec was = old @sequins[index]
  claim @sequins[index] == Sequin { ..was, lift: result }
  claim every i in 0..count { i == index or @sequins[i] == old @sequins[i] }
  claim min(was.lift, wanted) <= result <= max(was.lift, wanted)
  claim if result < wanted { not has_room(old @sequins, index, result + 1) }
  claim if result > wanted { not has_room(old @sequins, index, result - 1) }

  (lowest, highest) = @lift_range(index)
  lift = wanted.clamp(lowest, highest)
  @sequins[index].lift = lift
  @history = proof_only(@history + [@sequins])
  lift
}

// Tips an upright sequin over to its other side, where it's still upright. Returns false, and does
// nothing, if it isn't upright or has to wait for a neighbor that it's going under.
pub fn Fabric.flip(edit self, index: Index) -> Bool {
  spec was = old @sequins[index]
  spec would_fit = every other in old @sequins { fits(was.turned_over(), upright, other) }
  claim result == (was.lift == upright and would_fit)
  claim if result { @sequins[index] == was.turned_over() }
  claim if result { @sequins[index].face != was.face } else { identical(self, old self) }
  claim every i in 0..count { i == index or @sequins[i] == old @sequins[i] }

  turned = @sequins[index].turned_over()
  if turned.lift < upright { return false }
  is_blocked =
    neighbors(index).any(at => @sequins[at].lies_on(turned) and @sequins[at].lift < clear)
  if is_blocked { return false }
  @sequins[index] = turned
  @history = proof_only(@history + [@sequins])
  true
}

pub data Tally { fronts: Int = 0, backs: Int = 0, on_edge: Int = 0 }

// Counts the sequins that show each color, and those that show neither.
pub fn Fabric.tally(self) -> Tally {
  claim result.fronts == @sequins.count(each => each.lift < on_edge and each.face == :front)
  claim result.backs == @sequins.count(each => each.lift < on_edge and each.face == :back)
  claim result.fronts + result.backs + result.on_edge == count

  var tally = Tally {}
  for each in @sequins {
    if each.lift >= on_edge {
      tally.on_edge += 1
    } else if each.face == :front {
      tally.fronts += 1
    } else {
      tally.backs += 1
    }
  }

  tally
}
