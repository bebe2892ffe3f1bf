// Chooses the separator, and splits the file at it.
import csv
import /src/numeral { DecimalMark }
import /src/problem { Problem }
import ./header { Header, blank_empty_rows, separators }
import ./record { Record, is_numeric, split_records, whole_rows }

const line_ends = ascii_set("\r\n")

// The library's guess may skip the first rows as a title. Here the first row is always the header,
// so a separator that isn't in it is wrong.
fn likeliest_separator(text: Str) -> csv.Separator {
  guess = csv.guess_separator(text)
  header = text.split_in(line_ends).first_where(line => not line.is_empty()) else return guess
  may_go_on = header.count("\"") % 2 == 1
  if may_go_on or header.has(guess) { guess } else { csv.guess_separator(header) }
}

fn gives_numeric_column(text: Str, separator: csv.Separator) -> Bool {
  records = split_records(text, separator) catch _ { return false }
  width = records.first()?.cells.size else return false
  whole = whole_rows(records[1..], width)
  for column in 0..width {
    if DecimalMark.all.any(decimal => is_numeric(whole, column, decimal)) { return true }
  }

  false
}

fn find_separator(text: Str, header: Header) -> csv.Separator {
  // No mark in the header that would give a numeric column is ever passed over, unless it's always
  // spaced, and the one that's taken isn't and gives such a column too.
  claim if succeeds {
    every mark in separators {
      if mark != result and header.has(mark) and gives_numeric_column(text, mark) {
        header.always_spaces(mark)
          and not header.always_spaces(result)
          and gives_numeric_column(text, result)
      }
    }
  }

  // A table is only refused here if two of the header's marks would each give a numeric column.
  claim if fails {
    any one in separators {
      any other in separators {
        one != other
          and header.has(one)
          and header.has(other)
          and gives_numeric_column(text, one)
          and gives_numeric_column(text, other)
      }
    }
  }

  marks = separators.filter(mark => header.has(mark))

  // Most tables needn't be split twice. If this mark gives no numbers, that's found out later.
  if marks is [only] { return only }

  candidates = marks.filter(mark => gives_numeric_column(text, mark))
  if candidates is [only] { return only }
  if candidates.is_empty() {
    // The table has one column, or else this split will only show why it's refused.
    guess = likeliest_separator(text)
    return if marks.is_empty() or marks.has(guess) { guess } else { marks[0] }
  }

  unspaced = candidates.filter(mark => not header.always_spaces(mark))
  [only] = unspaced else fail Problem.unclear_separator
  only
}

// The separator can't be chosen until the header is found, so any of them will do here.
fn is_empty_row(row: Str) -> Bool {
  separators.any(mark => {
    records = split_records(row, mark) catch _ { return false }
    records.all(record => record.is_empty())
  })
}

// The first record is the header.
pub fn read_records(bytes: [u8]) -> List<Record> {
  file = bytes.utf8() else fail Problem.not_utf8
  (text, added_rows) = blank_empty_rows(file, is_empty_row)
  var records = split_records(text, find_separator(text, Header(text)))
  for edit record in records { record.number -= added_rows }
  records
}
