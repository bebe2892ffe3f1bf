// Sorts the records into the rows that can be used and those that can't, and fills their holes.
import ./columns { Column, Roles }
import ./numeral { DecimalMark, is_number }
import ./phrase { Phrase }
import ./split/record { Record, whole_rows }

// A row's number in one judged column, and how its cell writes it. One that's filled is the
// column's median, and comes from another row's cell.
pub data Entry { value: F64, text: Text, is_filled: Bool }

pub fn Entry.billed_text(self) -> Phrase { Phrase { words: @text, has_star: @is_filled } }

// `number` is the one that a spreadsheet shows beside the row, so the header counts.
pub data Row { number: Int, name: Text, entries: List<Entry> }

pub fn Row.values(self) -> List<F64> { @entries.map(entry => entry.value) }

pub fn Row.is_filled(self) -> Bool { @entries.any(entry => entry.is_filled) }

// The row's name, wherever the poster gives it.
pub fn Row.billed_name(self) -> Phrase { Phrase { words: @name, has_star: @is_filled() } }

pub type Flaw = wrong_width | no_number(column: Text) | none_above_zero(column: Text)

pub fn Flaw.description(self) -> Text {
  match self {
    :wrong_width => "the wrong number of cells"
    :no_number(column) => "no number for {column}"
    :none_above_zero(column) => "no number above zero for {column}"
  }
}

pub data LeftOut { number: Int, name: Text, flaw: Flaw }

pub fn name_of(record: Record, label: Size?) -> Text {
  if label is some(place) and record.cells.get(place) is some(cell) and not cell.is_empty() {
    return cell
  }

  "Row {record.number}"
}

fn own_entry(record: Record, column: Column, decimal: DecimalMark) -> Entry? {
  own = try numeral.read(record.cells[column.place], decimal)
  Entry { value: own.value, text: record.cells[column.place], is_filled: false }
}

// Only the numbers that will do count. Of two middle ones this takes the lower, and of equal ones
// the first in the table.
fn median(records: [Record], column: Column, decimal: DecimalMark) -> Entry? {
  // It's never made up: some cell of the column has just that number, written just that way.
  claim if result is some(middle) {
    any record in records {
      numeral.read(record.cells[column.place], decimal) is some(own)
        and identical(own.value, middle.value)
        and middle.text == record.cells[column.place]
    }
  }

  claim if result is some(middle) and column.measure is :by_ratio { middle.value > 0 }

  // There's always a median, unless no number in the column will do.
  claim (result is not none) == any record in records {
    numeral.read(record.cells[column.place], decimal) is some(own)
      and (own.value > 0 or column.measure is not :by_ratio)
  }

  entries = records
    .filter_map(record => own_entry(record, column, decimal))
    .filter(entry => column.will_do(entry.value))

  if entries.is_empty() { return none }
  value = entries.map(entry => entry.value).sorted()[(entries.size - 1) / 2]
  entries.first_where(entry => entry.value == value) else panic("the median is one of the numbers")
}

// Returns the median of each judged column, or none if one of them has no number that will do. Rows
// that will be left out count too.
pub fn find_medians(records: [Record], roles: Roles) -> List<Entry>? {
  whole = whole_rows(records, roles.width)
  var medians = List<Entry>()
  for column in roles.judged { medians.push(try median(whole, column, roles.decimal)) }
  medians
}

// What to do with a row that lacks a number. There's a median for each judged column.
pub type OnHole = leave_out | fill(medians: List<Entry>)

// A usable row has as many cells as the header, apart from empty ones at its end, and a number in
// every judged column. If holes may be filled, half of them are enough. Either way, it has no
// zero or negative number in a column that's judged by ratio.
spec fn is_usable(record: Record, roles: Roles, may_fill: Bool) -> Bool {
  record.cells.size >= roles.width
    and (every place in roles.width..record.cells.size { record.cells[place].size == 0 })
    and (every column in roles.judged {
      if column.measure is :by_ratio
          and column.place < record.cells.size
          and numeral.read(record.cells[column.place], roles.decimal) is some(own) {
        own.value > 0
      }
    })
    and if may_fill {
      2 * roles.judged.count(column => is_number(record.cells[column.place], roles.decimal))
        >= roles.judged.size
    } else {
      every column in roles.judged {
        column.place < record.cells.size and is_number(record.cells[column.place], roles.decimal)
      }
    }
}

// Each of the record's own numbers is kept as it is. Any other entry is its column's median, and
// says that it's filled.
spec fn holds(record: Record, roles: Roles, on_hole: OnHole, entries: [Entry]) -> Bool {
  entries.size == roles.judged.size and every at, column in roles.judged {
    column.place < record.cells.size
      and match numeral.read(record.cells[column.place], roles.decimal) {
        some(own) => not entries[at].is_filled
          and identical(own.value, entries[at].value)
          and entries[at].text == record.cells[column.place]
        none => entries[at].is_filled
          and on_hole is :fill(medians)
          and at < medians.size
          and identical(medians[at].value, entries[at].value)
          and entries[at].text == medians[at].text
      }
  }
}

fn entries_of(record: Record, roles: Roles, on_hole: OnHole) -> List<Entry> {
  claim succeeds == is_usable(record, roles, on_hole is :fill(_))
  claim if succeeds { holds(record, roles, on_hole, result) }

  if not record.fits(roles.width) { fail Flaw.wrong_width }
  numbers = roles.judged.count(column => is_number(record.cells[column.place], roles.decimal))
  var entries = List<Entry>()
  for at, column in roles.judged {
    if own_entry(record, column, roles.decimal) is some(own) {
      // Even one that won't do is the user's own number, and so is never filled over.
      if not column.will_do(own.value) { fail Flaw.none_above_zero(column.heading) }
      entries.push(own)
    } else if on_hole is :fill(medians) and 2 * numbers >= roles.judged.size {
      entries.push(Entry { ..medians[at], is_filled: true })
    } else if column.measure is :by_ratio {
      fail Flaw.none_above_zero(column.heading)
    } else {
      fail Flaw.no_number(column.heading)
    }
  }

  entries
}

pub fn sort_out(records: [Record], roles: Roles, on_hole: OnHole) -> (List<Row>, List<LeftOut>) {
  // Each record ends up in one list or the other, and nothing else does.
  claim every number: Int {
    result.0.count(row => row.number == number) + result.1.count(row => row.number == number)
      == records.count(record => record.number == number)
  }

  // Only a record that can't be used is left out, and the others keep their own numbers.
  claim every row in result.0 {
    any record in records {
      record.number == row.number
        and is_usable(record, roles, on_hole is :fill(_))
        and holds(record, roles, on_hole, row.entries)
    }
  }

  claim every row in result.1 {
    any record in records {
      record.number == row.number and not is_usable(record, roles, on_hole is :fill(_))
    }
  }

  var rows = List<Row>(), left_out = List<LeftOut>()
  for record in records {
    name = name_of(record, roles.label)
    entries = entries_of(record, roles, on_hole) catch flaw {
      left_out.push(LeftOut { number: record.number, name, flaw })
      continue
    }

    rows.push(Row { number: record.number, name, entries })
  }

  (rows, left_out)
}
