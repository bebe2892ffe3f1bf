// Reads a CSV table into a sheet. It splits the file, chooses the columns, and sorts out the rows.
import ./choices { Choices }
import ./columns { Column, assign_roles }
import ./numeral { DecimalMark }
import ./problem { Problem }
import ./rows { LeftOut, Row, find_medians, name_of, sort_out }
import ./split/record { Lines, Record }
import ./split/separator { read_records }

// A row that takes up more than one line. The header has no name.
pub data RunOn { number: Int, name: Text?, lines: Lines }

pub data Sheet {
  columns: List<Column>,  // Each row has an entry for each of these.
  unjudged: List<Text>,   // The headings of all the others.
  decimal: DecimalMark,
  rows: List<Row>,
  left_out: List<LeftOut>,
  run_ons: List<RunOn>,
}

// The first of the records is the header.
fn find_run_ons(records: [Record], label: Size?) -> List<RunOn> {
  var found = List<RunOn>()
  for at, record in records {
    if record.lines.first == record.lines.last { continue }
    name = if at == 0 { none } else { some(name_of(record, label)) }
    found.push(RunOn { number: record.number, name, lines: record.lines })
  }

  found
}

pub fn read(bytes: [u8], choices: Choices = Choices {}) -> Sheet {
  // Each record under the header reaches the sheet, as a usable row or as one that's left out.
  claim if succeeds and read_records(bytes) returns parsed {
    every number: Int {
      result.rows.count(row => row.number == number)
          + result.left_out.count(row => row.number == number)
        == parsed[1..].count(record => record.number == number)
    }
  }

  // No logarithm is ever asked of a number that has none, whether it's a row's own or was filled.
  claim if succeeds {
    every row in result.rows {
      every at, entry in row.entries {
        at < result.columns.size and if result.columns[at].measure is :by_ratio { entry.value > 0 }
      }
    }
  }

  records = read_records(bytes)
  if records.size < 2 { fail Problem.no_rows }

  var headings = List<Text>()
  for column, cell in records[0].cells {
    headings.push(if cell.is_empty() { "column {column + 1}" } else { cell })
  }

  roles = assign_roles(headings, records[1..], choices)
  medians = if choices.fill { some(find_medians(records[1..], roles)) } else { none }
  (rows, left_out) = sort_out(records[1..], roles, medians)
  if rows.is_empty() {
    fail if roles.judged.all(column => column.measure is :plain) {
      Problem.no_usable_row
    } else {
      Problem.no_usable_row_by_ratio
    }
  }

  Sheet {
    columns: roles.judged,
    unjudged: roles.unjudged,
    decimal: roles.decimal,
    rows,
    left_out,
    run_ons: find_run_ons(records, roles.label),
  }
}
