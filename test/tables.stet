// Tables as a test wrote them, and a plain version of their gaps. None of this uses the program's
// code, so that a slip there can't also change what's expected.
import random

// The cells are the ones after the name. There may be too few or too many.
pub data Line { name: Text, cells: List<Text> }

// Every column is numeric. The names come before them, under "name". It only has `medians` if it's
// to be filled. `by_ratio` has the places of the columns to judge that way.
pub data Table {
  columns: List<Text>,
  lines: List<Line>,
  medians: List<Text> = [],
  by_ratio: List<Int> = [],
}

// Whether a cell has a number, but one that its column can't use.
fn Table.is_too_low(self, cell: Str, column: Int) -> Bool {
  @by_ratio.has(column) and cell.to_float() is some(number) and number <= 0
}

// The lower median is the least number that at least half of them don't exceed.
fn median(cells: [Text]) -> Text {
  numbers = cells.filter_map(cell => cell.to_float())
  least =
    numbers.filter(limit => 2 * numbers.count(number => number <= limit) >= numbers.size).min()
  cells.first_where(cell => cell.to_float() == least) else panic("a column has numbers")
}

pub fn Table.filled(self) -> Table {
  whole = @lines.filter(line => line.cells.size == @columns.size)
  medians = List.filled_by(@columns.size, column => {
    median(whole.map(line => line.cells[column]).filter(cell => not @is_too_low(cell, column)))
  })

  Table { ..self, medians }
}

pub fn Table.is_to_be_filled(self) -> Bool { not @medians.is_empty() }

pub fn Table.ratio_names(self) -> List<Text> { @by_ratio.map(column => @columns[column]) }

pub fn Table.csv(self, separator: Str = ",") -> Text {
  var text = "name{separator}{@columns.join(separator)}\n"
  for line in @lines {
    text.add("\"{line.name.replace("\"", "\"\"")}\"")
    for cell in line.cells { text.add("{separator}{cell}") }
    text.add("\n")
  }

  text
}

// Rows are given by their numbers, so the first line is row 2. A filled one has its star.
pub fn Table.name(self, row: Int) -> Text {
  name = @lines[row - 2].name
  (if name.is_empty() { "Row {row}" } else { name }) + if @is_filled(row) { "*" } else { "" }
}

pub fn Table.is_hole(self, row: Int, column: Int) -> Bool {
  @lines[row - 2].cells[column].to_float() is none
}

fn Table.may_fill(self, row: Int) -> Bool {
  cells = @lines[row - 2].cells
  holes = cells.count(cell => cell.to_float() is none)
  @is_to_be_filled() and cells.size == @columns.size and 0 < holes <= cells.size - holes
}

pub fn Table.is_filled(self, row: Int) -> Bool { @may_fill(row) and @flaw(row) is none }

// Returns a usable row's number as the Last Drop's line should have it.
pub fn Table.quote(self, row: Int, column: Int) -> Text {
  if @is_hole(row, column) { "{@medians[column]}*" } else { @lines[row - 2].cells[column] }
}

// Returns none for a row that can't be used.
pub fn Table.values(self, row: Int) -> List<F64>? {
  if @flaw(row) is not none { return none }
  List.filled_by(@columns.size, column => {
    @quote(row, column).trim_suffix("*").to_float() else panic("a usable row has numbers")
  })
}

// Returns what the small print should say that a row has, if it can't be used.
pub fn Table.flaw(self, row: Int) -> Text? {
  cells = @lines[row - 2].cells
  if cells.size != @columns.size { return "the wrong number of cells" }
  may_fill = @may_fill(row)
  for column, cell in cells {
    if @is_too_low(cell, column) or (@is_hole(row, column) and not may_fill) {
      return "no number{if @by_ratio.has(column) { " above zero" } else { "" }} for {@columns[column]}"
    }
  }

  none
}

pub fn Table.rows(self) -> List<Int> { List.filled_by(@lines.size, at => at + 2) }

pub fn Table.usable_rows(self) -> List<Int> { @rows().filter(row => @values(row) is not none) }

// Works in parts of the column's range, so that the squares of huge numbers don't overflow.
fn standard_deviation(column: [F64]) -> F64 {
  (least, most) = (column.min() else 0, column.max() else 0)
  if least == most { return 0 }
  parts = column.map(value => (value - least) / (most - least))
  mean = parts.sum() / F64(parts.size)
  (most - least) * (parts.sum(part => (part - mean).powi(2)) / F64(parts.size)).sqrt()
}

// Returns the logarithm of one number over another, which keeps its digits if they're close.
fn log_ratio(one: F64, other: F64) -> F64 {
  if 0.5 < one / other < 2 {
    2 * ((one - other) / (one + other)).atanh()
  } else {
    one.ln() - other.ln()
  }
}

// `values` has each line's numbers, and is empty for one that can't be used.
pub type Gaps { values: List<List<F64>>, deviations: List<F64>, by_ratio: List<Int> }

pub fn Gaps.new(table: Table) -> Gaps {
  values = table.rows().map(row => table.values(row) else [])
  usable = values.filter(row => not row.is_empty())
  deviations = List.filled_by(table.columns.size, column => {
    standard_deviation(usable.map(row => {
      if table.by_ratio.has(column) {
        log_ratio(row[column], usable[0][column])
      } else {
        row[column]
      }
    }))
  })

  Gaps { values, deviations, by_ratio: table.by_ratio }
}

fn Gaps.value(self, row: Int, column: Int) -> F64 { @values[row - 2][column] }

// Returns one column's part of the squared gap between two rows.
pub fn Gaps.share(self, first: Int, second: Int, column: Int) -> F64 {
  if @deviations[column] == 0 { return 0 }
  (one, other) = (@value(first, column), @value(second, column))
  difference = if @by_ratio.has(column) { log_ratio(one, other) } else { one - other }
  apart = difference / @deviations[column]
  apart * apart
}

pub fn Gaps.between(self, first: Int, second: Int) -> F64 {
  var total = 0.0
  for column in 0..@deviations.size { total += @share(first, second, column) }
  total.sqrt()
}

// What a made-up column holds. The first three have few values, so that gaps tie or nearly tie.
type Style = constant | whole | tenths | money | clustered | lopsided | timestamp | huge | tiny

fn Style.cell(self, edit rng: random.Rng) -> Text {
  match self {
    :constant => "0.1"
    :whole => "{rng.between(-2, 2)}"
    :tenths => "0.{rng.below(10)}"
    :money => (500 * rng.normal()).to_fixed(2)
    :clustered => "{F64(rng.below(3)) + rng.float() / 50}"
    :lopsided => "{rng.between(1, 9)}e{rng.between(-9, 9)}"
    :timestamp => "{1_800_000_000_000 + rng.below(1000)}"
    :huge => "{rng.between(-99, 99)}e300"
    :tiny => "{rng.between(-99, 99)}e-300"
  }
}

const awkward_names = ["", "Bo", "Bo", "Ox, Jr", "5\" Nail", "<Al> & Co", "Zoë; Weiß", "O'Hush|"]

// Each three headings are the same once they're put in capitals.
fn heading(column: Size) -> Text { "{["maß", "mass", "MASS"][column % 3]} {column / 3}" }

// Spoils a row in one of the ways that leave it out.
fn spoil(edit cells: List<Text>, edit rng: random.Rng) {
  match rng.below(4) {
    0 => _ = cells.pop()
    1 => cells.push("7")
    2 => cells[rng.below(cells.size)] = ""
    else => cells[rng.below(cells.size)] = "n/a"
  }
}

// Makes a table with twins, awkward names and headings, and unusable rows. The spoiled lines are at
// most a third of them, so that each column stays numeric.
pub fn made_up(seed: u64, line_count: Size, column_count: Size) -> Table {
  var rng = random.new(seed), lines = List<Line>()
  styles = List.filled_by(column_count, _ => Style.all[rng.below(Style.all.size)])
  for at in 0..line_count {
    name = if rng.chance(0.3) {
      "{awkward_names[rng.below(awkward_names.size)]}"
    } else {
      "Act {at}"
    }

    cells = if at > 0 and rng.chance(0.1) {
      lines[rng.below(at)].cells
    } else {
      styles.map(style => style.cell(edit rng))
    }

    lines.push(Line { name, cells })
  }

  for _ in 0..rng.below(line_count / 3 + 1) {
    edit cells = lines[rng.below(line_count)].cells
    if cells.size == column_count { spoil(edit cells, edit rng) }
  }

  Table { columns: List.filled_by(column_count, column => heading(column)), lines }
}

// Makes a table in which up to half of each column's numbers are missing.
pub fn holed(seed: u64, line_count: Size, column_count: Size) -> Table {
  var rng = random.new(~seed), table = made_up(seed, line_count, column_count)
  whole = table.rows().filter(row => table.lines[row - 2].cells.size == column_count)
  for column in 0..column_count {
    spare = whole.size / 2 - whole.count(row => table.is_hole(row, column))
    for _ in 0..spare {
      table.lines[whole[rng.below(whole.size)] - 2].cells[column] = ["", "NA", "5 kg"][rng.below(3)]
    }
  }

  table
}

// Has the first column judged by ratio, and about half of the others. Their numbers are put above
// zero, and then up to a quarter are made zero or negative. One usable row is always spared.
pub fn with_ratios(seed: u64, take table: Table) -> Table {
  var rng = random.new(seed +% 1)
  spared = table.usable_rows()[0]
  whole = table.rows().filter(row => table.lines[row - 2].cells.size == table.columns.size)
  for column in 0..table.columns.size {
    if column > 0 and rng.chance(0.5) { continue }
    table.by_ratio.push(column)
    for row in whole {
      edit cell = table.lines[row - 2].cells[column]
      cell = if cell.to_float() == 0 { "3" } else { "{cell.trim_prefix("-")}" }
    }

    for _ in 0..rng.below(whole.size / 4 + 1) {
      row = whole[rng.below(whole.size)]
      if row != spared {
        table.lines[row - 2].cells[column] = ["0", "-0.0", "-7"][rng.below(3)]
      }
    }
  }

  if table.is_to_be_filled() { table.filled() } else { table }
}

// Like the populations and areas of countries, most of these numbers are small and a few are huge.
pub fn skewed(seed: u64, line_count: Size, column_count: Size) -> Table {
  var rng = random.new(seed)
  Table {
    columns: List.filled_by(column_count, column => "feat {column}"),
    lines: List.filled_by(line_count, _ => Line {
      name: "",
      cells: List.filled_by(column_count, _ => "{(1000 * (2 * rng.normal()).exp()).round()}"),
    }),
  }
}

// Most of these rows differ from the first in just a column of their own, so that one drop has many
// needles. The others branch off later rows, or are twins or near twins.
pub fn starry(seed: u64, line_count: Size) -> Table {
  var rng = random.new(seed), rows: List<List<F64>> = [List.filled(line_count, 0.0)]
  for own in 1..line_count {
    var row = copy rows[if rng.chance(0.8) { 0 } else { rng.below(own) }]
    if rng.chance(0.8) { row[own] = 1 } else { row[own - 1] += [0.0, 0.001][rng.below(2)] }
    rows.push(row)
  }

  Table {
    columns: List.filled_by(line_count, column => "feat {column}"),
    lines: rows.map(row => Line { name: "", cells: row.map(value => "{value}") }),
  }
}
