// The reasons for refusing a table.
import csv
import ./numeral { Unit }

pub type Problem =
  | not_utf8
  | bad_csv(csv.ParseError)
  | unclear_separator
  | no_rows
  | no_such_column(Text)
  | ratio_not_judged(Text)
  | no_numeric_column
  | numbers_set_aside
  | wrong_widths(rows: Int, width: Size)
  | mixed_units(column: Text, first: Unit, second: Unit)
  | no_usable_row
  | no_usable_row_by_ratio

pub fn Problem.message(self) -> Text {
  match self {
    :not_utf8 => "the table isn't UTF-8 text"
    :bad_csv(error) => "line {error.line}: {error.kind.message()}"
    :unclear_separator =>
      "can't tell which mark separates the cells (put quotes round the headings)"
    :no_rows => "the table needs a header, and rows under it"
    :no_such_column(name) => "no column is called \"{name}\""
    :ratio_not_judged(name) => "--ratio needs a judged column, and {name} isn't one"
    :no_numeric_column => "no column has numbers in at least half of its rows"
    :numbers_set_aside => "--label and --ignore leave no numeric column"
    :wrong_widths(rows, width) => "no numeric column was found, and "
      + "{rows.with_noun("row doesn't", "rows don't")} have the header's {width.with_noun("cell", "cells")}"
    :mixed_units(column, first, second) =>
      "{column} mixes {first.symbol} and {second.symbol} (try --ignore)"
    :no_usable_row => "no row has a number in every numeric column (try --ignore)"
    :no_usable_row_by_ratio =>
      "{Problem.no_usable_row.message()}, and --ratio only counts numbers above zero"
  }
}
