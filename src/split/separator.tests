import random
import /src/numeral { is_number }
import /src/sheet
import ./record { Lines, split_records }

// Each joint begins with its separator. Whatever follows that is a space, or padding.
const odd_joints = [",", ",", ", ", ",\t", ",\t\t", ";", "; ", "\t", "\t ", "|", "| "]
const odd_headings = ["x", "x", "5\"", "\"a,b\"", "\"a;b\"", "\"a\tb|c\"", "\"\"\"a\"\",\nb|\""]
const odd_cells = ["7", "7", "30", "1.5", "Al", "", "\"2,5\""]

// Returns a table that may have several separators, and the joints between its headings.
fn motley(edit rng: random.Rng) -> (Text, List<Text>) {
  own = List.filled_by(1 + rng.below(4), _ => "{odd_joints[rng.below(odd_joints.size)]}")
  var text = ""
  for line in 0..2 + rng.below(3) {
    words = if line == 0 { odd_headings[..] } else { odd_cells[..] }
    for joint in own + ["\n"] {
      text.add(words[rng.below(words.size)])
      if line > 0 and rng.chance(0.1) { text.add("{odd_joints[rng.below(odd_joints.size)]}8") }
      text.add(joint)
    }
  }

  (text, own)
}

fn would_give_numbers(text: Str, separator: csv.Separator) -> Bool {
  records = split_records(text, separator) catch _ { return false }
  width = records[0].cells.size
  rows = records[1..].filter(row => row.fits(width) and row.cells.join("") != "")
  for column in 0..width {
    for decimal in DecimalMark.all {
      numbers = rows.count(row => is_number(row.cells[column], decimal))
      if numbers >= max(1, rows.size - numbers) { return true }
    }
  }

  false
}

test "a table with any mix of separators is split at the one that the rule leaves, or refused" (
  seed: u64,
) {
  var rng = random.new(seed)
  all_separators: List<csv.Separator> = [',', ';', '\t', '|']
  for _ in 0..20 {
    (text, own) = motley(edit rng)
    candidates = all_separators.filter(
      separator => own.any(joint => joint[0] == separator) and would_give_numbers(text, separator)
    )
    left = candidates.filter(separator => {
      candidates.size == 1 or own.any(joint => joint[0] == separator and not joint.ends_with(" "))
    })

    if candidates.is_empty() {
      expect sheet.read(text) fails :no_numeric_column
        | :wrong_widths(_, _)
        | :bad_csv(_)
        | :no_rows
    } else if left is [separator] {
      expect read_records(text) == split_records(text, separator)
    } else {
      expect sheet.read(text) fails :unclear_separator
    }
  }
}

const empty_cells = ["", "", "", " ", "\u{a0}\u{200e}", "\"\"", " \" \" ", "\"\n\"", "\"\r \r\n\""]

// Returns a row that has no words, with any one separator between its cells.
fn empty_row(edit rng: random.Rng) -> Text {
  cells = List.filled_by(1 + rng.below(4), _ => empty_cells[rng.below(empty_cells.size)])
  cells.join(odd_joints[rng.below(odd_joints.size)])
}

fn moved_down(record: Record, rows: Int, lines: Int) -> Record {
  Record {
    number: record.number + rows,
    lines: Lines { first: record.lines.first + lines, last: record.lines.last + lines },
    cells: record.cells,
  }
}

test "empty rows above any table only move it down" (seed: u64) {
  var rng = random.new(seed)
  for ending in ["\n", "\r\n", "\r"] {
    text = motley(edit rng).0.replace("\n", ending)
    rows = List.filled_by(1 + rng.below(3), _ => empty_row(edit rng) + ending)
    lines = rows.join("").replace("\r\n", "\n").replace("\r", "\n").count("\n")
    lowered = ["", "\u{feff}"][rng.below(2)] + rows.join("") + text
    records = read_records(text) catch problem {
      expect read_records(lowered) fails _
      if problem is :unclear_separator { expect read_records(lowered) fails :unclear_separator }
      continue
    }

    expect read_records(lowered) == records.map(record => moved_down(record, rows.size, lines))
  }
}
