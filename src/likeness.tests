import ./specimens { plain_likeness }

test "a gap is counted in standard deviations, across all the columns" {
  likeness = plain_likeness([[0.0, 100.0], [2.0, 100.0], [0.0, 700.0], [2.0, 700.0]])
  expect likeness.bond(0, 1).gap() == 2 and likeness.bond(2, 0).gap() == 2
  expect likeness.bond(0, 3).gap() == 8.0.sqrt()
  expect likeness.shares(0, 2) == [0.0, 4.0]
}

test "a column's units and its zero don't matter" {
  (unit, zero) = each((1e-320, 0.0), (1e308, 0.0), (-3.0, 0.0), (1.0, 1e15))
  likeness = plain_likeness([[zero - unit], [zero + unit]])
  expect likeness.bond(0, 1).gap().is_near(2, 1e-12)
}

test "a column that never varies adds nothing" {
  expect plain_likeness([[0.1, 1.0], [0.1, 3.0], [0.1, 3.0]]).shares(0, 1)[0] == 0
  expect plain_likeness([[0.0], [0.0]]).bond(0, 1).gap() == 0
}

test "equal gaps go by the rows' places in the table" {
  likeness = plain_likeness([[1.0], [2.0], [3.0]])
  expect likeness.bond(1, 0).is_closer_than(likeness.bond(1, 2))
  expect not likeness.bond(1, 0).is_closer_than(likeness.bond(0, 1))
}

type Whole = Int where -499_999_999_999_999 <= it <= 499_999_999_999_999
type Cell { first: Whole, second: Whole, step: Whole, is_flipped: Bool, bystander: F64 }
type Cells = List<Cell> where 1 <= it.size <= 6

test "pairs of whole numbers that differ alike in each column have equal gaps" (cells: Cells) {
  likeness = plain_likeness([
    cells.map(cell => F64(cell.first)),
    cells.map(cell => F64(cell.first + cell.step)),
    cells.map(cell => F64(cell.second)),
    cells.map(cell => F64(cell.second + if cell.is_flipped { -cell.step } else { cell.step })),
    cells.map(cell => if cell.bystander.is_finite() { cell.bystander } else { 0.1 }),
  ])

  expect likeness.bond(0, 1).strain == likeness.bond(2, 3).strain
}

test "any finite numbers give finite gaps, and bonds sort as their gaps do" (
  a: F64,
  b: F64,
  c: F64,
) {
  if not [a, b, c].all(value => value.is_finite()) { return }
  likeness = plain_likeness([[a], [b], [c]])
  (first, second) = (likeness.bond(0, 1), likeness.bond(1, 2))
  expect first.gap().is_finite() and second.gap().is_finite()
  if first.gap() < second.gap() { expect first.is_closer_than(second) }
}

// Measures a table of one column by ratio.
fn by_ratio(column: [F64]) -> Likeness {
  Likeness(column.map(value => copy [value][..]), [:by_ratio])
}

test "only a column that's judged by ratio is measured by its logarithms" {
  likeness = Likeness([[1.0, 1.0], [10.0, 10.0], [100.0, 100.0]], [:plain, :by_ratio])
  expect likeness.shares(0, 1)[0].is_near(81.0 / 1998, 1e-12)
  expect likeness.shares(0, 1)[1].is_near(1.5, 1e-12)
    and likeness.shares(1, 2)[1].is_near(1.5, 1e-12)
}

test "a doubling counts the same at every size that a number can have" {
  rungs = List.filled_by(2098, rung => 1.0.ldexp(rung - 1074))
  ladder = by_ratio(rungs)

  // The standard deviation of n whole numbers in a row is the root of (n² - 1) / 12.
  step = (12 / (2098.0 * 2098 - 1)).sqrt()
  for rung in 1..rungs.size {
    expect (ladder.bond(rung - 1, rung).gap() / step).is_near(1, 1e-11)
  }
}

type Power = Int where -1074 <= it <= 980

// Any of these is above zero, and can be doubled.
type Amount { digits: u32, power: Power }

fn Amount.value(self) -> F64 { (F64(@digits) + 1).ldexp(@power) }

test "a doubling counts the same whatever is doubled, and whatever else is in the column" (
  first: Amount,
  second: Amount,
  others: List<Amount>,
) {
  (one, other) = (first.value(), second.value())
  likeness = by_ratio([one, 2 * one, other, 2 * other] + others.map(amount => amount.value()))
  expect (likeness.bond(0, 1).gap() / likeness.bond(2, 3).gap()).is_near(1, 1e-11)
}

test "by ratio, large numbers that are close together are still told apart" {
  likeness = by_ratio([1e15, 1e15 + 1, 1e15 + 4])
  expect (likeness.bond(1, 2).gap() / likeness.bond(0, 1).gap()).is_near(3, 1e-12)
}

test "by ratio, the most extreme numbers have a gap, and equal ones have none" {
  expect by_ratio([5e-324, F64.max_value()]).bond(0, 1).gap().is_near(2, 1e-12)
  expect by_ratio([0.3, 0.3]).bond(0, 1).gap() == 0
}
