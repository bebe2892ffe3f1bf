// Chooses the separator by the rule in README.md, and splits the file at it.
import csv
import /src/numeral { DecimalMark }
import /src/problem { Problem }
import ./header { Header, separators }
import ./record { Record, is_numeric, whole_rows }

// The first record is the header.
pub fn read_records(bytes: [u8]) -> List<Record> {
  header = Header(bytes.utf8() else fail Problem.not_utf8)
  header.split_at(find_separator(header))
}

fn gives_numeric_column(header: Header, separator: csv.Separator) -> Bool {
  records = header.split_at(separator) catch _ { return false }
  width = records.first()?.cells.size else return false
  whole = whole_rows(records[1..], width)
  for place in 0..width {
    if DecimalMark.all.any(decimal => is_numeric(whole, place, decimal)) { return true }
  }

  false
}

fn find_separator(header: Header) -> csv.Separator {
  // No separator in the header that would give a numeric column is ever passed over, unless it's
  // always spaced, and the one that's taken isn't and gives such a column too.
  claim if succeeds {
    every other in separators {
      if other != result and header.has(other) and gives_numeric_column(header, other) {
        header.always_spaces(other)
          and not header.always_spaces(result)
          and gives_numeric_column(header, result)
      }
    }
  }

  // A table is only refused here if two of the header's separators would each give a numeric
  // column.
  claim if fails {
    any one in separators {
      any other in separators {
        one != other
          and header.has(one)
          and header.has(other)
          and gives_numeric_column(header, one)
          and gives_numeric_column(header, other)
      }
    }
  }

  present = separators.filter(separator => header.has(separator))

  // Most tables needn't be split twice. If this one gives no numbers, that's found out later.
  if present is [only] { return only }

  candidates = present.filter(separator => gives_numeric_column(header, separator))
  if candidates.is_empty() { return fallback_separator(header, present) }
  if candidates is [only] { return only }

  unspaced = candidates.filter(separator => not header.always_spaces(separator))
  [only] = unspaced else fail Problem.unclear_separator
  only
}

// With no candidate, the table has one column, or else this split will only show why it's refused.
// `present` has the separators that stand in the header.
fn fallback_separator(header: Header, present: [csv.Separator]) -> csv.Separator {
  (line, from_file) = (header.first_line(), csv.guess_separator(header.text))

  // The library may skip the header as a title, so a guess that isn't in the header is wrong.
  may_go_on = line.count("\"") % 2 == 1
  guess = if may_go_on or line.has(from_file) { from_file } else { csv.guess_separator(line) }
  if present.is_empty() or present.has(guess) { guess } else { present[0] }
}
