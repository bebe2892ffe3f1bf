// How the poster refers to a row, as in "Bob* (row 3)" or "Bob (row 3, lines 3–6)".
import ./lettering
import ./phrase { Phrase }
import ./rows { Row }
import ./split/record { Lines }

pub data Mention { name: Phrase, number: Int, lines: Lines? = none }

pub fn Mention.new(row: Row) -> Mention { Mention { name: row.billed_name(), number: row.number } }

pub fn Mention.in_full(self) -> Text { "{@name.text()} {@whereabouts()}" }

// Only the name is ever cut short, and it gets all of the `ems`.
pub fn Mention.shortened(self, ems: F64) -> Text {
  "{lettering.shorten(@name, 1, ems)} {@whereabouts()}"
}

fn Mention.whereabouts(self) -> Text {
  span = @lines.map(lines => ", lines {lines.first}–{lines.last}") else ""
  "(row {@number}{span})"
}
