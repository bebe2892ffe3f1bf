test "a gap is counted in standard deviations, across all the columns" {
  likeness = Likeness([[0.0, 100.0], [2.0, 100.0], [0.0, 700.0], [2.0, 700.0]])
  expect likeness.bond(0, 1).gap() == 2 and likeness.bond(2, 0).gap() == 2
  expect likeness.bond(0, 3).gap() == 8.0.sqrt()
  expect likeness.shares(0, 2) == [0.0, 4.0]
}

test "a column's units and its zero don't matter" {
  (unit, zero) = each((1e-320, 0.0), (1e308, 0.0), (-3.0, 0.0), (1.0, 1e15))
  likeness = Likeness([[zero - unit], [zero + unit]])
  expect likeness.bond(0, 1).gap().is_near(2, 1e-12)
}

test "a column that never varies adds nothing" {
  expect Likeness([[0.1, 1.0], [0.1, 3.0], [0.1, 3.0]]).shares(0, 1)[0] == 0
  expect Likeness([[0.0], [0.0]]).bond(0, 1).gap() == 0
}

test "equal gaps go by the rows' places in the table" {
  likeness = Likeness([[1.0], [2.0], [3.0]])
  expect likeness.bond(1, 0).is_closer_than(likeness.bond(1, 2))
  expect not likeness.bond(1, 0).is_closer_than(likeness.bond(0, 1))
}

type Whole = Int where -499_999_999_999_999 <= it <= 499_999_999_999_999
type Cell { first: Whole, second: Whole, step: Whole, is_flipped: Bool, bystander: F64 }
type Cells = List<Cell> where 1 <= it.size <= 6

test "pairs of whole numbers that differ alike in each column have equal gaps" (cells: Cells) {
  likeness = Likeness([
    cells.map(cell => F64(cell.first)),
    cells.map(cell => F64(cell.first + cell.step)),
    cells.map(cell => F64(cell.second)),
    cells.map(cell => F64(cell.second + if cell.is_flipped { -cell.step } else { cell.step })),
    cells.map(cell => if cell.bystander.is_finite() { cell.bystander } else { 0.1 }),
  ])

  expect likeness.bond(0, 1).strain == likeness.bond(2, 3).strain
}

test "any finite numbers give finite gaps, and bonds sort as their gaps do" (
  a: F64,
  b: F64,
  c: F64,
) {
  if not [a, b, c].all(value => value.is_finite()) { return }
  likeness = Likeness([[a], [b], [c]])
  (first, second) = (likeness.bond(0, 1), likeness.bond(1, 2))
  expect first.gap().is_finite() and second.gap().is_finite()
  if first.gap() < second.gap() { expect first.is_closer_than(second) }
}
