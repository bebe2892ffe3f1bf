// Reads a CSV table, and sorts its rows into those that can be used and those that can't.
import unicode
import ./numeral { DecimalMark, is_number }
import ./problem { Problem }
import ./split/record { Lines, Record, count_numbers, is_numeric, tidy, whole_rows }
import ./split/separator { read_records }

// A row's number in one judged column, and how its cell writes it. One that's filled is the
// column's median, and comes from another row's cell.
pub data Entry { value: F64, text: Text, is_filled: Bool }

// What follows a number on the poster.
pub fn Entry.mark(self) -> Str {
  if @is_filled { "*" } else { "" }
}

// `number` is the one that a spreadsheet shows beside the row, so the header counts.
pub data Row { number: Int, name: Text, entries: List<Entry> }

pub fn Row.values(self) -> List<F64> { @entries.map(entry => entry.value) }

pub fn Row.is_filled(self) -> Bool { @entries.any(entry => entry.is_filled) }

// What follows a row's name, wherever the poster gives it.
pub fn Row.mark(self) -> Str {
  if @is_filled() { "*" } else { "" }
}

pub type Flaw = wrong_width | no_number(column: Text) | none_above_zero(column: Text)

pub fn Flaw.description(self) -> Text {
  match self {
    :wrong_width => "the wrong number of cells"
    :no_number(column) => "no number for {column}"
    :none_above_zero(column) => "no number above zero for {column}"
  }
}

pub data LeftOut { number: Int, name: Text, flaw: Flaw }

// A row that takes up more than one line. The header has no name.
pub data RunOn { number: Int, name: Text?, lines: Lines }

pub data Sheet {
  columns: List<Text>,   // The headings of each row's values.
  by_ratio: Set<Size>,   // Which of those are judged by ratio, by their places.
  unjudged: List<Text>,  // All the other headings.
  decimal: DecimalMark,
  rows: List<Row>,
  left_out: List<LeftOut>,
  run_ons: List<RunOn>,
}

// What the user has said about the table.
pub data Choices {
  label: Text? = none,        // The column that names the rows.
  ignored: List<Text> = [],   // The columns to take no notice of.
  by_ratio: List<Text> = [],  // The columns to judge by ratio.
  decimal: DecimalMark? = none,
  fill: Bool = false,
}

// Names that differ only in case or spacing have the same key.
pub fn name_key(name: Str) -> Text { unicode.name_key(tidy(name)) }

fn guess_decimal(records: [Record], columns: [Size]) -> DecimalMark {
  with_comma = columns.sum(column => count_numbers(records, column, :comma))
  with_point = columns.sum(column => count_numbers(records, column, :point))
  if with_comma > with_point { :comma } else { :point }
}

fn count_distinct(records: [Record], column: Size) -> Int {
  Set.of(records.map(record => record.cells[column]).filter(cell => not cell.is_empty())).size
}

// A unit doesn't change a value, so numbers in two of them can't be compared.
fn check_units(heading: Str, records: [Record], column: Size, decimal: DecimalMark) {
  claim fails == any one in records {
    any other in records {
      numeral.read(one.cells[column], decimal)?.unit is some(first)
        and numeral.read(other.cells[column], decimal)?.unit is some(second)
        and first != second
    }
  }

  units = records.filter_map(record => numeral.read(record.cells[column], decimal)?.unit)
  first = units.first() else return
  if units.first_where(unit => unit != first) is some(second) {
    fail Problem.mixed_units(heading, first, second)
  }
}

// Case and spacing only matter if a heading matches exactly.
fn columns_called(headings: [Text], name: Str) -> List<Size> {
  is_exact = headings.any(heading => heading == name)
  var found = List<Size>()
  for column, heading in headings {
    is_meant = if is_exact { heading == name } else { name_key(heading) == name_key(name) }
    if is_meant { found.push(column) }
  }

  if found.is_empty() { fail Problem.no_such_column(name) }
  found
}

// Returns the judged columns that the names mean. Each name has to mean at least one.
fn ratio_columns(headings: [Text], names: [Text], judged: Set<Size>) -> Set<Size> {
  var found = Set<Size>()
  for name in names {
    meant = columns_called(headings, name).filter(column => judged.has(column))
    if meant.is_empty() { fail Problem.ratio_not_judged(name) }
    found.extend(meant)
  }

  found
}

// What each column is for, by its position, and how the judged ones write their numbers.
data Roles {
  judged: List<Size>,
  by_ratio: Set<Size>,
  unjudged: List<Size>,
  label: Size?,
  decimal: DecimalMark,
}

fn Roles.will_do(self, column: Size, value: F64) -> Bool { not @by_ratio.has(column) or value > 0 }

fn assign_roles(headings: [Text], records: [Record], choices: Choices) -> Roles {
  whole = whole_rows(records, headings.size)
  var ignored = List<Size>(), label: Size? = none
  for name in choices.ignored { ignored.append(columns_called(headings, name)) }
  if choices.label is some(name) { label = columns_called(headings, name)[0] }

  var eligible = Set<Size>()
  for column in 0..headings.size {
    if label != column and not ignored.has(column) { eligible.add(column) }
  }

  decimal = choices.decimal else guess_decimal(whole, eligible.keys())
  var judged = List<Size>(), unjudged = List<Size>()
  for column in 0..headings.size {
    is_judged = eligible.has(column) and is_numeric(whole, column, decimal)
    if is_judged { judged.push(column) } else { unjudged.push(column) }
  }

  by_ratio = ratio_columns(headings, choices.by_ratio, Set.of(judged))
  if judged.is_empty() {
    if unjudged.any(column => is_numeric(whole, column, decimal)) { fail Problem.numbers_set_aside }

    misfits = records.count(record => not record.fits(headings.size))
    if misfits > 0 { fail Problem.wrong_widths(misfits, headings.size) }
    fail Problem.no_numeric_column
  }

  for column in judged { check_units(headings[column], whole, column, decimal) }

  // The column that tells the most rows apart makes the best names.
  candidates = unjudged.filter(column => not ignored.has(column))
  if label is none and candidates.min_by(column => -count_distinct(whole, column)) is some(best) {
    label = best
  }

  Roles { judged, by_ratio, unjudged, label, decimal }
}

fn name_of(record: Record, label: Size?) -> Text {
  if label is some(column) and record.cells.get(column) is some(cell) and not cell.is_empty() {
    return cell
  }

  "Row {record.number}"
}

fn own_entry(record: Record, column: Size, decimal: DecimalMark) -> Entry? {
  own = try numeral.read(record.cells[column], decimal)
  Entry { value: own.value, text: record.cells[column], is_filled: false }
}

// Only the numbers that will do count. Of two middle ones this takes the lower, and of equal ones
// the first in the table.
fn median(records: [Record], column: Size, roles: Roles) -> Entry {
  // It's never made up: some cell of the column has just that number, written just that way.
  claim if succeeds {
    any record in records {
      numeral.read(record.cells[column], roles.decimal) is some(own)
        and identical(own.value, result.value)
        and result.text == record.cells[column]
    }
  }

  claim if succeeds and roles.by_ratio.has(column) { result.value > 0 }

  // There's always a median, unless no number in the column will do.
  claim succeeds == any record in records {
    numeral.read(record.cells[column], roles.decimal) is some(own)
      and (own.value > 0 or not roles.by_ratio.has(column))
  }

  entries = records
    .filter_map(record => own_entry(record, column, roles.decimal))
    .filter(entry => roles.will_do(column, entry.value))

  // A judged column always has numbers, but perhaps none above zero.
  if entries.is_empty() { fail Problem.no_usable_row_by_ratio }
  middle = entries.map(entry => entry.value).sorted()[(entries.size - 1) / 2]
  entries.first_where(entry => entry.value == middle) else panic("the median is one of the numbers")
}

// Returns the median of each judged column. Rows that will be left out count too.
fn find_medians(records: [Record], width: Size, roles: Roles) -> List<Entry> {
  whole = records.filter(record => record.fits(width))
  roles.judged.map(column => median(whole, column, roles))
}

// A usable row has as many cells as the header, apart from empty ones at its end, and a number in
// every judged column. If holes may be filled, half of them are enough. Either way, it has no
// zero or negative number in a column that's judged by ratio.
spec fn is_usable(record: Record, width: Size, roles: Roles, may_fill: Bool) -> Bool {
  record.cells.size >= width
    and (every column in width..record.cells.size { record.cells[column].size == 0 })
    and (every column in roles.judged {
      if roles.by_ratio.has(column)
          and column < record.cells.size
          and numeral.read(record.cells[column], roles.decimal) is some(own) {
        own.value > 0
      }
    })
    and if may_fill {
      2 * roles.judged.count(column => is_number(record.cells[column], roles.decimal))
        >= roles.judged.size
    } else {
      every column in roles.judged {
        column < record.cells.size and is_number(record.cells[column], roles.decimal)
      }
    }
}

// Each of the record's own numbers is kept as it is. Any other entry is its column's median, and
// says that it's filled.
spec fn holds(record: Record, roles: Roles, medians: List<Entry>?, entries: [Entry]) -> Bool {
  entries.size == roles.judged.size and every at, column in roles.judged {
    column < record.cells.size and match numeral.read(record.cells[column], roles.decimal) {
      some(own) => not entries[at].is_filled
        and identical(own.value, entries[at].value)
        and entries[at].text == record.cells[column]
      none => entries[at].is_filled
        and medians is some(stand_ins)
        and at < stand_ins.size
        and identical(stand_ins[at].value, entries[at].value)
        and entries[at].text == stand_ins[at].text
    }
  }
}

// There are no `medians` unless holes may be filled.
fn entries_of(
  record: Record,
  headings: [Text],
  roles: Roles,
  medians: List<Entry>?,
) -> List<Entry> {
  claim succeeds == is_usable(record, headings.size, roles, medians is not none)
  claim if succeeds { holds(record, roles, medians, result) }

  if not record.fits(headings.size) { fail Flaw.wrong_width }
  numbers = roles.judged.count(column => is_number(record.cells[column], roles.decimal))
  var entries = List<Entry>()
  for at, column in roles.judged {
    if own_entry(record, column, roles.decimal) is some(own) {
      // Even one that won't do is the user's own number, and so is never filled over.
      if not roles.will_do(column, own.value) { fail Flaw.none_above_zero(headings[column]) }
      entries.push(own)
    } else if medians is some(stand_ins) and 2 * numbers >= roles.judged.size {
      entries.push(Entry { ..stand_ins[at], is_filled: true })
    } else if roles.by_ratio.has(column) {
      fail Flaw.none_above_zero(headings[column])
    } else {
      fail Flaw.no_number(headings[column])
    }
  }

  entries
}

fn sort_out(
  headings: [Text],
  records: [Record],
  roles: Roles,
  medians: List<Entry>?,
) -> (List<Row>, List<LeftOut>) {
  // Each record ends up in one list or the other, and nothing else does.
  claim every number: Int {
    result.0.count(row => row.number == number) + result.1.count(row => row.number == number)
      == records.count(record => record.number == number)
  }

  // Only a record that can't be used is left out, and the others keep their own numbers.
  claim every row in result.0 {
    any record in records {
      record.number == row.number
        and is_usable(record, headings.size, roles, medians is not none)
        and holds(record, roles, medians, row.entries)
    }
  }

  claim every row in result.1 {
    any record in records {
      record.number == row.number
        and not is_usable(record, headings.size, roles, medians is not none)
    }
  }

  var rows = List<Row>(), left_out = List<LeftOut>()
  for record in records {
    name = name_of(record, roles.label)
    entries = entries_of(record, headings, roles, medians) catch flaw {
      left_out.push(LeftOut { number: record.number, name, flaw })
      continue
    }

    rows.push(Row { number: record.number, name, entries })
  }

  (rows, left_out)
}

// The first of the records is the header.
fn find_run_ons(records: [Record], label: Size?) -> List<RunOn> {
  var found = List<RunOn>()
  for at, record in records {
    if record.lines.first == record.lines.last { continue }
    name = if at == 0 { none } else { some(name_of(record, label)) }
    found.push(RunOn { number: record.number, name, lines: record.lines })
  }

  found
}

pub fn read(bytes: [u8], choices: Choices = Choices {}) -> Sheet {
  // Each record under the header reaches the sheet, as a usable row or as one that's left out.
  claim if succeeds and read_records(bytes) returns parsed {
    every number: Int {
      result.rows.count(row => row.number == number)
          + result.left_out.count(row => row.number == number)
        == parsed[1..].count(record => record.number == number)
    }
  }

  // No logarithm is ever asked of a number that has none, whether it's a row's own or was filled.
  claim if succeeds {
    every row in result.rows {
      every at, entry in row.entries {
        if result.by_ratio.has(at) { entry.value > 0 }
      }
    }
  }

  records = read_records(bytes)
  if records.size < 2 { fail Problem.no_rows }

  var headings = List<Text>()
  for column, cell in records[0].cells {
    headings.push(if cell.is_empty() { "column {column + 1}" } else { cell })
  }

  roles = assign_roles(headings, records[1..], choices)
  medians = if choices.fill { some(find_medians(records[1..], headings.size, roles)) } else { none }
  (rows, left_out) = sort_out(headings, records[1..], roles, medians)
  if rows.is_empty() {
    fail if roles.by_ratio.is_empty() {
      Problem.no_usable_row
    } else {
      Problem.no_usable_row_by_ratio
    }
  }

  var by_ratio = Set<Size>()
  for at, column in roles.judged {
    if roles.by_ratio.has(column) { by_ratio.add(at) }
  }

  Sheet {
    columns: roles.judged.map(column => headings[column]),
    by_ratio,
    unjudged: roles.unjudged.map(column => headings[column]),
    decimal: roles.decimal,
    rows,
    left_out,
    run_ons: find_run_ons(records, roles.label),
  }
}
