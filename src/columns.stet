// Chooses the columns that are judged, and the one that names the rows.
import ./choices { Choices }
import ./likeness { Measure }
import ./names
import ./numeral { DecimalMark }
import ./problem { Problem }
import ./split/record { Record, count_numbers, is_numeric, whole_rows }

// A column that's judged. `place` is its position among all of the file's columns.
pub data Column { heading: Text, place: Size, measure: Measure }

// Only a number above zero has a logarithm.
pub fn Column.will_do(self, value: F64) -> Bool { @measure is :plain or value > 0 }

// What each of the header's `width` columns is for, and how the judged ones write their numbers.
pub data Roles {
  width: Size,
  judged: List<Column>,
  unjudged: List<Text>,  // The headings of the others.
  label: Size?,          // The place of the one that names the rows.
  decimal: DecimalMark,
}

fn guess_decimal(records: [Record], places: [Size]) -> DecimalMark {
  with_comma = places.sum(place => count_numbers(records, place, :comma))
  with_point = places.sum(place => count_numbers(records, place, :point))
  if with_comma > with_point { :comma } else { :point }
}

fn count_distinct(records: [Record], place: Size) -> Int {
  Set.of(records.map(record => record.cells[place]).filter(cell => not cell.is_empty())).size
}

// A unit doesn't change a value, so numbers in two of them can't be compared.
fn check_units(column: Column, records: [Record], decimal: DecimalMark) {
  claim fails == any one in records {
    any other in records {
      numeral.read(one.cells[column.place], decimal)?.unit is some(first)
        and numeral.read(other.cells[column.place], decimal)?.unit is some(second)
        and first != second
    }
  }

  units = records.filter_map(record => numeral.read(record.cells[column.place], decimal)?.unit)
  first = units.first() else return
  if units.first_where(unit => unit != first) is some(second) {
    fail Problem.mixed_units(column.heading, first, second)
  }
}

fn columns_called(headings: [Text], name: Str) -> List<Size> {
  wanted = names.wanted(name, headings)
  var found = List<Size>()
  for place, heading in headings {
    if wanted.means(heading) { found.push(place) }
  }

  if found.is_empty() { fail Problem.no_such_column(name) }
  found
}

// Gives each judged column its measure. Each of `ratio_names` has to mean at least one of them.
fn measure_columns(headings: [Text], judged: [Size], ratio_names: [Text]) -> List<Column> {
  var columns = judged.map(place => Column { heading: headings[place], place, measure: :plain })
  for name in ratio_names {
    meant = Set.of(columns_called(headings, name))
    if not judged.any(place => meant.has(place)) { fail Problem.ratio_not_judged(name) }
    for edit column in columns {
      if meant.has(column.place) { column.measure = :by_ratio }
    }
  }

  columns
}

pub fn assign_roles(headings: [Text], records: [Record], choices: Choices) -> Roles {
  width = headings.size
  whole = whole_rows(records, width)
  var ignored = List<Size>(), label: Size? = none
  for name in choices.ignored { ignored.append(columns_called(headings, name)) }
  if choices.label is some(name) { label = columns_called(headings, name)[0] }

  var eligible = Set<Size>()
  for place in 0..width {
    if label != place and not ignored.has(place) { eligible.add(place) }
  }

  decimal = choices.decimal else guess_decimal(whole, eligible.keys())
  var numeric = List<Size>(), others = List<Size>()
  for place in 0..width {
    is_judged = eligible.has(place) and is_numeric(whole, place, decimal)
    if is_judged { numeric.push(place) } else { others.push(place) }
  }

  judged = measure_columns(headings, numeric, choices.ratio_names)
  if judged.is_empty() {
    if others.any(place => is_numeric(whole, place, decimal)) { fail Problem.numbers_set_aside }
    misfits = records.count(record => not record.fits(width))
    if misfits > 0 { fail Problem.wrong_widths(misfits, width) }
    fail Problem.no_numeric_column
  }

  for column in judged { check_units(column, whole, decimal) }

  // The column that tells the most rows apart makes the best names.
  candidates = others.filter(place => not ignored.has(place))
  if label is none and candidates.min_by(place => -count_distinct(whole, place)) is some(best) {
    label = best
  }

  Roles { width, judged, unjudged: others.map(place => headings[place]), label, decimal }
}
