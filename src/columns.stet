// Chooses the columns that are judged, and the one that names the rows.
import ./choices { Choices }
import ./names { name_key }
import ./numeral { DecimalMark }
import ./problem { Problem }
import ./split/record { Record, count_numbers, is_numeric, whole_rows }

fn guess_decimal(records: [Record], columns: [Size]) -> DecimalMark {
  with_comma = columns.sum(column => count_numbers(records, column, :comma))
  with_point = columns.sum(column => count_numbers(records, column, :point))
  if with_comma > with_point { :comma } else { :point }
}

fn count_distinct(records: [Record], column: Size) -> Int {
  Set.of(records.map(record => record.cells[column]).filter(cell => not cell.is_empty())).size
}

// A unit doesn't change a value, so numbers in two of them can't be compared.
fn check_units(heading: Str, records: [Record], column: Size, decimal: DecimalMark) {
  claim fails == any one in records {
    any other in records {
      numeral.read(one.cells[column], decimal)?.unit is some(first)
        and numeral.read(other.cells[column], decimal)?.unit is some(second)
        and first != second
    }
  }

  units = records.filter_map(record => numeral.read(record.cells[column], decimal)?.unit)
  first = units.first() else return
  if units.first_where(unit => unit != first) is some(second) {
    fail Problem.mixed_units(heading, first, second)
  }
}

// Case and spacing only matter if a heading matches exactly.
fn columns_called(headings: [Text], name: Str) -> List<Size> {
  is_exact = headings.any(heading => heading == name)
  var found = List<Size>()
  for column, heading in headings {
    is_meant = if is_exact { heading == name } else { name_key(heading) == name_key(name) }
    if is_meant { found.push(column) }
  }

  if found.is_empty() { fail Problem.no_such_column(name) }
  found
}

// Returns the judged columns that the names mean. Each name has to mean at least one.
fn ratio_columns(headings: [Text], names: [Text], judged: Set<Size>) -> Set<Size> {
  var found = Set<Size>()
  for name in names {
    meant = columns_called(headings, name).filter(column => judged.has(column))
    if meant.is_empty() { fail Problem.ratio_not_judged(name) }
    found.extend(meant)
  }

  found
}

// What each column is for, by its position, and how the judged ones write their numbers.
pub data Roles {
  judged: List<Size>,
  by_ratio: Set<Size>,
  unjudged: List<Size>,
  label: Size?,
  decimal: DecimalMark,
}

pub fn Roles.will_do(self, column: Size, value: F64) -> Bool {
  not @by_ratio.has(column) or value > 0
}

pub fn assign_roles(headings: [Text], records: [Record], choices: Choices) -> Roles {
  whole = whole_rows(records, headings.size)
  var ignored = List<Size>(), label: Size? = none
  for name in choices.ignored { ignored.append(columns_called(headings, name)) }
  if choices.label is some(name) { label = columns_called(headings, name)[0] }

  var eligible = Set<Size>()
  for column in 0..headings.size {
    if label != column and not ignored.has(column) { eligible.add(column) }
  }

  decimal = choices.decimal else guess_decimal(whole, eligible.keys())
  var judged = List<Size>(), unjudged = List<Size>()
  for column in 0..headings.size {
    is_judged = eligible.has(column) and is_numeric(whole, column, decimal)
    if is_judged { judged.push(column) } else { unjudged.push(column) }
  }

  by_ratio = ratio_columns(headings, choices.by_ratio, Set.of(judged))
  if judged.is_empty() {
    if unjudged.any(column => is_numeric(whole, column, decimal)) { fail Problem.numbers_set_aside }

    misfits = records.count(record => not record.fits(headings.size))
    if misfits > 0 { fail Problem.wrong_widths(misfits, headings.size) }
    fail Problem.no_numeric_column
  }

  for column in judged { check_units(headings[column], whole, column, decimal) }

  // The column that tells the most rows apart makes the best names.
  candidates = unjudged.filter(column => not ignored.has(column))
  if label is none and candidates.min_by(column => -count_distinct(whole, column)) is some(best) {
    label = best
  }

  Roles { judged, by_ratio, unjudged, label, decimal }
}
