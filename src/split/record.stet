// Splits text into records of tidy cells, at a separator that's already known.
import csv
import unicode
import /src/numeral { DecimalMark, is_number }
import /src/problem { Problem }

// The first and last lines of the file that a row takes up, counted from 1.
pub data Lines { first: Int, last: Int }

pub data Record { number: Int, lines: Lines, cells: List<Text> }

pub fn Record.is_empty(self) -> Bool { @cells.all(cell => cell.is_empty()) }

// These can't be seen, but can reverse the lettering that follows them on the poster.
fn is_direction_mark(letter: Char) -> Bool {
  letter is '\u{61c}' | '\u{200e}' | '\u{200f}' | '\u{202a}'..='\u{202e}' | '\u{2066}'..='\u{2069}'
}

// Drops a cell's direction marks, trims it, and turns each run of spaces or line breaks in it into
// one space.
pub fn tidy(cell: Str) -> Text {
  var unmarked = ""
  for letter in cell.chars {
    if not is_direction_mark(letter) { unmarked.push_char(letter) }
  }

  unicode.words(unmarked).join(" ")
}

// The reader only counts the lines that end in LF, but a lone CR ends one too. So this returns the
// lines of the file within each of the reader's, without any empty ones at either end.
fn file_lines(original: Str, repaired: Str) -> List<Lines> {
  // The repair either turns each lone CR outside quotes into LF, which keeps the file's lines, or
  // blanks them all out. The header can't say which, since where its quotes close may depend on the
  // separator.
  text = if repaired.count("\n") > original.count("\n") { repaired } else { original }
  var found = List<Lines>(), first = 1
  for stretch in text.split('\n') {
    parts = stretch.trim_suffix("\r").split('\r').list()
    from = parts.find_where(part => not part.is_empty()) else 0
    to = parts.find_last_where(part => not part.is_empty()) else 0
    found.push(Lines { first: first + from, last: first + to })
    first += parts.size
  }

  found
}

// `surplus_rows` is how many of the empty lines at the top of the text aren't rows of the file.
pub fn split_records(text: Str, separator: csv.Separator, surplus_rows: Int = 0) -> List<Record> {
  leniency = csv.Leniency { quotes: :allow_stray, trim_around_quotes: true, allow_lone_cr: true }
  repaired = csv.repair(text, separator, leniency)
  lines = file_lines(text, repaired)
  var reader = csv.reader(repaired, separator), records = List<Record>()
  while reader.next() catch error { fail Problem.bad_csv(error) } {
    (start, breaks) = (reader.line - 1, reader.row.sum(cell => cell.count("\n")))
    records.push(Record {
      number: reader.row_number - surplus_rows,
      lines: Lines { first: lines[start].first, last: lines[start + breaks].last },
      cells: reader.row.map(cell => tidy(cell)),
    })
  }

  records
}

// A row of another width may have had its cells shifted, unless it only adds empty ones.
pub fn Record.fits(self, width: Size) -> Bool {
  @cells.size >= width and @cells[width..].all(cell => cell.is_empty())
}

// A spreadsheet may pad a table with empty rows, which say nothing about its columns.
pub fn whole_rows(records: [Record], width: Size) -> List<Record> {
  records.filter(record => record.fits(width) and not record.is_empty())
}

pub fn count_numbers(records: [Record], place: Size, decimal: DecimalMark) -> Int {
  records.count(record => is_number(record.cells[place], decimal))
}

pub fn is_numeric(records: [Record], place: Size, decimal: DecimalMark) -> Bool {
  numbers = count_numbers(records, place, decimal)
  numbers > 0 and 2 * numbers >= records.size
}
