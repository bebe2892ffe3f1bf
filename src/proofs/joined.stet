// Why two crystals of one table have the same needles. Take a needle of the first. It was the
// closest bond across the frontier between the frozen rows and the rest. If the second crystal
// lacked it, it would have passed between that needle's two rows by closer bonds alone, and none of
// those crosses the frontier.
part of freeze

pub spec fn is_crystal(likeness: Likeness, drops: [Drop]) -> Bool {
  has_each_row_once(likeness, drops) and froze_closest_first(likeness, drops, drops.size)
}

spec fn froze_before(drops: [Drop], turn: Size, row: Size) -> Bool {
  any earlier in 0..drops.size { earlier < turn and drops[earlier].row == row }
}

proof fn closer_bond_stays_on_its_side(
  likeness: Likeness,
  drops: [Drop],
  turn: Size,
  a: Size,
  b: Size,
) {
  require is_crystal(likeness, drops)
    and 1 <= turn < drops.size
    and a < drops.size
    and b < drops.size
  require likeness.bond(a, b).is_closer_than(drops[turn].bond)
  claim froze_before(drops, turn, a) == froze_before(drops, turn, b)

  if drops.find_where(drop => drop.row == a) is some(i)
      and drops.find_where(drop => drop.row == b) is some(j) {
    bonds_are_mutual(likeness, drops[i].row, drops[j].row)
  }
}

// While the second crystal grows by bonds closer than the first's needle at `turn`, it stays on one
// side of that needle's frontier.
proof fn run_stays_on_its_side(
  likeness: Likeness,
  first: [Drop],
  second: [Drop],
  turn: Size,
  from: Size,
  to: Size,
) {
  require is_crystal(likeness, first) and is_crystal(likeness, second)
  require 1 <= turn < first.size and from <= to < second.size
  require every step in from + 1..to + 1 { second[step].bond.is_closer_than(first[turn].bond) }
  claim froze_before(first, turn, second[from].row) == froze_before(first, turn, second[to].row)
  decreases to

  if from == to { return }
  anchor = second[to].anchor
  closer_bond_stays_on_its_side(likeness, first, turn, second[anchor].row, second[to].row)
  if anchor >= from {
    run_stays_on_its_side(likeness, first, second, turn, from, anchor)
  } else {
    // This bond was on offer all through the earlier steps, so they were closer still.
    prove every step in anchor + 1..from + 1 {
      not between(likeness, second, anchor, to).is_closer_than(second[step].bond)
    }

    run_stays_on_its_side(likeness, first, second, turn, anchor, from)
  }
}

pub proof fn needle_is_shared(likeness: Likeness, first: [Drop], second: [Drop], turn: Size) {
  require is_crystal(likeness, first) and is_crystal(likeness, second) and 1 <= turn < first.size
  claim has_needle(second, first[turn].bond)

  if has_needle(second, first[turn].bond) { return }
  prove is_anchored(likeness, first, turn, turn)
  (inside, outside) = (first[first[turn].anchor].row, first[turn].row)
  prove froze_before(first, turn, inside) and not froze_before(first, turn, outside)
  if second.find_where(drop => drop.row == inside) is some(i)
      and second.find_where(drop => drop.row == outside) is some(j) {
    (from, to) = (min(i, j), max(i, j))

    // The second crystal has the same bond between those rows, whichever of them froze first.
    prove between(likeness, second, from, to) == first[turn].bond

    // The needle was on offer at each step between its two rows, and was always passed over.
    prove every step in from + 1..to + 1 {
      not between(likeness, second, from, to).is_closer_than(second[step].bond)
    }

    run_stays_on_its_side(likeness, first, second, turn, from, to)
  }
}
