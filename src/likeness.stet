// Measures how unlike two rows are. Their gap is the straight-line distance between them, with each
// column counted in its own standard deviations, so that no column's units matter. A column that's
// judged by ratio is measured by its logarithms.
import math

pub type Measure = plain | by_ratio

pub type Likeness { points: List<List<F64>>, weights: List<F64> }
  where every point in points { point.size == weights.size }

// Scaling by a power of two is exact, and keeps the squares of huge or tiny numbers in range.
fn near_unit_size(column: [F64]) -> List<F64> {
  largest = column.map(value => value.abs()).max() else return []
  (_, exponent) = largest.frexp()
  column.map(value => value.ldexp(-exponent))
}

// These count up from the least number, since the plain logarithms of large numbers that are close
// together have no digits left to differ in.
fn logarithms(column: [F64]) -> List<F64> {
  least = column.min() else return []
  if not (least > 0) { panic("only a number above zero has a logarithm") }
  column.map(value => {
    growth = (value - least) / least
    if growth.is_finite() { growth.log1p() } else { value.ln() - least.ln() }
  })
}

// A column that never varies can't tell rows apart, and so has no weight.
fn weight(column: [F64]) -> F64 {
  if column.all(value => value == column[0]) { return 0 }
  offsets = column.map(value => value - column[0])
  mean = math.exact_sum(offsets) / F64(column.size)
  variance = math.exact_sum(offsets.map(offset => (offset - mean).powi(2))) / F64(column.size)
  1 / variance.sqrt()
}

// There's a measure for each column.
pub fn Likeness.new(rows: [List<F64>], measures: [Measure]) -> Likeness {
  require rows.size > 0 and rows.all(row => row.size == measures.size)
  claim result.size() == rows.size

  columns = List.filled_by(measures.size, column => {
    values = rows.map(row => row[column])
    near_unit_size(if measures[column] is :by_ratio { logarithms(values) } else { values })
  })

  Likeness {
    points: List.filled_by(rows.size, row => columns.map(column => column[row])),
    weights: columns.map(column => weight(column)),
  }
}

pub fn Likeness.size(self) -> Size { @points.size }

fn share(first: F64, second: F64, weight: F64) -> F64 {
  difference = (first - second) * weight
  difference * difference
}

// Returns each column's part of the squared gap between two rows.
pub fn Likeness.shares(self, first: Size, second: Size) -> List<F64> {
  List.filled_by(@weights.size, column => {
    share(@points[first][column], @points[second][column], @weights[column])
  })
}

fn Likeness.squared_gap(self, first: Size, second: Size) -> F64 {
  require first < @size() and second < @size()
  claim never panics

  here = @points[first]
  there = @points[second]
  var total = 0.0
  for column, weight in @weights { total += share(here[column], there[column], weight) }
  total
}

// A pair of rows, and how unlike they are. `strain` is the bits of their squared gap, which sort as
// the gaps do, since none is negative.
pub data Bond { strain: u64, low: Size, high: Size }

pub fn Likeness.bond(self, first: Size, second: Size) -> Bond {
  require first < @size() and second < @size()
  claim never panics
  claim result.low == min(first, second) and result.high == max(first, second)

  (low, high) = (min(first, second), max(first, second))
  Bond { strain: @squared_gap(low, high).bits(), low, high }
}

pub fn Bond.gap(self) -> F64 { F64.from_bits(@strain).sqrt() }

// Gaps that come out exactly equal go by the rows' places in the table, and never by which froze
// first. That's what keeps the same rows joined whichever is tapped. A tolerance would spoil it,
// since "nearly equal" doesn't put the bonds in one order.
pub fn Bond.is_closer_than(self, other: Bond) -> Bool {
  claim if @strain != other.strain { result == (@strain < other.strain) }
  claim if @strain == other.strain { result == ((@low, @high) < (other.low, other.high)) }

  if @strain != other.strain { return @strain < other.strain }
  if @low != other.low { @low < other.low } else { @high < other.high }
}

// Two rows have the same gap, to the last bit, whichever of them it's measured from.
pub proof fn bonds_are_mutual(likeness: Likeness, first: Size, second: Size) {
  require first < likeness.size() and second < likeness.size()
  claim likeness.bond(first, second) == likeness.bond(second, first)
}
