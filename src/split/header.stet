// Finds a file's header, and the separators that stand in it, before it's known which of them
// separates the cells.
import csv
import scan { Scanner }
import ./record { Record, split_records }

pub const separators: List<csv.Separator> = [',', ';', '\t', '|']

const line_ends = ascii_set("\r\n")
const cell_ends = ascii_set(",;\t|\r\n")
const byte_order_mark = "\u{feff}"

// One of the separators, where it stands outside quotes, and whether a space follows it.
data Joint { separator: csv.Separator, is_spaced: Bool }

// Only a quote at the start of a cell opens anything, so the one in 5" doesn't. A doubled quote
// closes and opens again.
fn skip_cell(edit scanner: Scanner) {
  scanner.skip_while(" ")
  while scanner.eat("\"") and scanner.rest.has('"') {
    _ = scanner.eat_until('"')
    _ = scanner.eat("\"")
  }

  _ = scanner.eat_until_one_of(cell_ends)
}

// Reads up to the end of a row.
fn read_joints(edit scanner: Scanner, cr_ends_row: Bool) -> List<Joint> {
  var joints = List<Joint>()
  loop {
    skip_cell(edit scanner)
    if not cr_ends_row and scanner.eat("\r") { continue }
    separator = separators.first_where(each => scanner.peek_byte() == each) else return joints
    _ = scanner.next()
    joints.push(Joint { separator, is_spaced: scanner.rest.starts_with(" ") })

    // Tabs straight after a comma only line the columns up.
    if separator == ',' { scanner.skip_while("\t") }
  }
}

// The separator can't be chosen until the header is found, so any of them will do here.
fn is_empty_row(row: Str) -> Bool {
  separators.any(separator => {
    records = split_records(row, separator) catch _ { return false }
    records.all(record => record.is_empty())
  })
}

// The empty rows above a header. They have more lines than rows if a cell has a line break. A lone
// CR ends the file's first row, but it only ends the others if that one ended with it.
data Margin { rows: Int = 0, lines: Int = 0, cr_ends_row: Bool = true }

// Returns the margin, and the text from the header on.
fn skip_margin(text: Str) -> (Margin, Str) {
  var scanner = scan.new(text), margin = Margin {}
  loop {
    (start, rest) = (scanner.offset(), scanner.rest)
    _ = read_joints(edit scanner, margin.cr_ends_row)
    row = scanner.text_since(start)
    ends_with_lf = scanner.eat("\r\n") or scanner.eat("\n")
    is_ended = ends_with_lf or scanner.eat("\r")
    if not (is_ended and is_empty_row(row)) { return (margin, rest) }

    taken = scanner.text_since(start)
    if margin.rows == 0 { margin.cr_ends_row = not ends_with_lf }
    margin.rows += 1
    margin.lines += taken.count("\n") + taken.count("\r") - taken.count("\r\n")
  }
}

// `text` is the file as the CSV library is to see it, with just a line end for each line of the
// margin. So the library counts the file's own lines, and treats a lone CR as the margin does.
pub type Header { margin: Margin, joints: List<Joint>, pub readonly text: Text }

pub fn Header.new(file: Str) -> Header {
  (margin, rest) = skip_margin(file.trim_prefix(byte_order_mark))
  line_end = if margin.cr_ends_row { "\r" } else { "\n" }

  // If the file begins with two byte-order marks, the library drops the second.
  var scanner = scan.new(if margin.rows == 0 { rest.trim_prefix(byte_order_mark) } else { rest })
  Header {
    margin,
    joints: read_joints(edit scanner, margin.cr_ends_row),
    text: line_end.repeat(margin.lines) + rest,
  }
}

pub fn Header.has(self, separator: csv.Separator) -> Bool {
  @joints.any(joint => joint.separator == separator)
}

pub fn Header.always_spaces(self, separator: csv.Separator) -> Bool {
  @joints.all(joint => joint.separator != separator or joint.is_spaced)
}

// This is the whole header, unless it runs over several lines.
pub fn Header.first_line(self) -> Str {
  @text.split_in(line_ends).first_where(line => not line.is_empty()) else ""
}

// Returns the header's record, and then those under it.
pub fn Header.split_at(self, separator: csv.Separator) -> List<Record> {
  split_records(@text, separator, surplus_rows: @margin.lines - @margin.rows)
}
