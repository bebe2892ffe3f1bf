// Finds a table's header, and the marks that might separate its headings, before it's known which
// of them does.
import csv
import scan { Scanner }

pub const separators: List<csv.Separator> = [',', ';', '\t', '|']

// One of the separators, where it stands outside quotes, and whether a space follows it.
data Mark { separator: csv.Separator, is_spaced: Bool }

pub type Header { marks: List<Mark> }

pub fn Header.has(self, separator: csv.Separator) -> Bool {
  @marks.any(mark => mark.separator == separator)
}

pub fn Header.always_spaces(self, separator: csv.Separator) -> Bool {
  @marks.all(mark => mark.separator != separator or mark.is_spaced)
}

const line_ends = ascii_set("\r\n")
const cell_ends = ascii_set(",;\t|\r\n")

// Only a quote at the start of a cell opens anything, so the one in 5" doesn't. A doubled quote
// closes and opens again.
fn skip_cell(edit scanner: Scanner) {
  scanner.skip_while(" ")
  while scanner.eat("\"") and scanner.rest.has('"') {
    _ = scanner.eat_until('"')
    _ = scanner.eat("\"")
  }

  _ = scanner.eat_until_one_of(cell_ends)
}

fn starts_with_lone_cr(text: Str) -> Bool {
  text.starts_with("\r") and not text.starts_with("\r\n")
}

// Reads up to the end of a row.
fn read_marks(edit scanner: Scanner, cr_ends_row: Bool) -> List<Mark> {
  var marks = List<Mark>()
  loop {
    skip_cell(edit scanner)
    if not cr_ends_row and scanner.eat("\r") { continue }
    separator = separators.first_where(mark => scanner.peek_byte() == mark) else return marks
    _ = scanner.next()
    marks.push(Mark { separator, is_spaced: scanner.rest.starts_with(" ") })

    // Tabs straight after a comma only line the columns up.
    if separator == ',' { scanner.skip_while("\t") }
  }
}

pub fn Header.new(text: Str) -> Header {
  var scanner = scan.new(text.trim_prefix("\u{feff}"))
  above = scanner.eat_while(line_ends)

  // A lone CR only ends a row if the first row ends with one.
  cr_ends_row = above.is_empty() or starts_with_lone_cr(above)
  Header { marks: read_marks(edit scanner, cr_ends_row) }
}

// Rewrites the rows above the header as empty lines. A row with a line break in a cell becomes
// several, so this also returns how many rows it has added.
pub fn blank_empty_rows(file: Str, is_empty_row: fn(Str) -> Bool) -> (Text, Int) {
  var scanner = scan.new(file.trim_prefix("\u{feff}"))
  var blanked = "", rows = 0, cr_ends_row = true
  loop {
    (start, rest) = (scanner.offset(), scanner.rest)
    _ = read_marks(edit scanner, cr_ends_row)
    if rows == 0 { cr_ends_row = starts_with_lone_cr(scanner.rest) }
    row = scanner.text_since(start)
    is_ended = scanner.eat("\r\n") or scanner.eat("\n") or scanner.eat("\r")
    if not (is_ended and is_empty_row(row)) { return (blanked + rest, blanked.size - rows) }

    taken = scanner.text_since(start)
    lines = taken.count("\n") + taken.count("\r") - taken.count("\r\n")
    blanked.add((if cr_ends_row { "\r" } else { "\n" }).repeat(lines))
    rows += 1
  }
}
