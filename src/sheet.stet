// Reads a CSV table into a sheet. It splits the file, chooses the columns, and sorts out the rows.
import ./choices { Choices }
import ./columns { Column, Roles, assign_roles }
import ./numeral { DecimalMark }
import ./problem { Problem }
import ./rows { LeftOut, OnHole, Row, find_medians, name_of, sort_out }
import ./split/record { Lines, Record }
import ./split/separator { read_records }

// A row that takes up more than one line. The header has no name.
pub data RunOn { number: Int, name: Text?, lines: Lines }

pub data Sheet {
  columns: List<Column>,  // Each row has an entry for each of these.
  unjudged: List<Text>,   // The headings of all the others.
  decimal: DecimalMark,
  rows: List<Row>,
  left_out: List<LeftOut>,
  run_ons: List<RunOn>,
}

// The first of the records is the header.
fn find_run_ons(records: [Record], label: Size?) -> List<RunOn> {
  var found = List<RunOn>()
  for at, record in records {
    if record.lines.first == record.lines.last { continue }
    name = if at == 0 { none } else { some(name_of(record, label)) }
    found.push(RunOn { number: record.number, name, lines: record.lines })
  }

  found
}

fn headings_of(header: Record) -> List<Text> {
  var headings = List<Text>()
  for place, cell in header.cells {
    headings.push(if cell.is_empty() { "column {place + 1}" } else { cell })
  }

  headings
}

fn no_usable_row(roles: Roles) -> Problem {
  has_ratios = roles.judged.any(column => column.measure is :by_ratio)
  if has_ratios { :no_usable_row_by_ratio } else { :no_usable_row }
}

pub fn read(bytes: [u8], choices: Choices = Choices {}) -> Sheet {
  // Each record under the header reaches the sheet, as a usable row or as one that's left out.
  claim if succeeds and read_records(bytes) returns parsed {
    every number: Int {
      result.rows.count(row => row.number == number)
          + result.left_out.count(row => row.number == number)
        == parsed[1..].count(record => record.number == number)
    }
  }

  // No logarithm is ever asked of a number that has none, whether it's a row's own or was filled.
  claim if succeeds {
    every row in result.rows {
      every at, entry in row.entries {
        at < result.columns.size and if result.columns[at].measure is :by_ratio { entry.value > 0 }
      }
    }
  }

  records = read_records(bytes)
  if records.size < 2 { fail Problem.no_rows }

  body = records[1..]
  roles = assign_roles(headings_of(records[0]), body, choices)
  on_hole: OnHole = if choices.fill {
    :fill(find_medians(body, roles) else fail no_usable_row(roles))
  } else {
    :leave_out
  }

  (rows, left_out) = sort_out(body, roles, on_hole)
  if rows.is_empty() { fail no_usable_row(roles) }

  Sheet {
    columns: roles.judged,
    unjudged: roles.unjudged,
    decimal: roles.decimal,
    rows,
    left_out,
    run_ons: find_run_ons(records, roles.label),
  }
}
