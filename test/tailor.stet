// Dresses a table's bare numbers as spreadsheets do, without using any of the program's code.
import random
import ./tables { Table }

const not_in_whole = ascii_set(".e")

// Writes a number that has no sign with a `decimal` mark, and perhaps in groups.
fn punctuate(edit rng: random.Rng, bare: Str, decimal: Str) -> Text {
  end = bare.bytes.find_in(not_in_whole) else bare.size
  whole = bare[..end].to_int() else panic("a made-up number begins with digits")
  grouper = ["", " ", "\u{a0}", "'", "’", if decimal == "." { "," } else { "." }][rng.below(6)]
  whole.with_commas().replace(",", grouper) + bare[end..].replace(".", decimal)
}

fn add_unit(edit rng: random.Rng, text: Str, unit: Str) -> Text {
  space = " ".repeat(rng.below(2))
  if unit == "%" or rng.chance(0.5) { "{text}{space}{unit}" } else { "{unit}{space}{text}" }
}

fn dress_number(edit rng: random.Rng, bare: Str, unit: Str, decimal: Str) -> Text {
  // An accountant writes a dash for no money at all.
  if bare.to_float() == 0 and unit != "%" and rng.chance(0.5) {
    dash = ["-", "−"][rng.below(2)]
    return add_unit(edit rng, dash, unit)
  }

  sign = if bare.starts_with("-") { ["-#", "−#", "(#)"][rng.below(3)] } else { "#" }
  digits = punctuate(edit rng, bare.trim_prefix("-"), decimal)
  match rng.below(3) {
    0 => sign.replace("#", digits)
    1 => sign.replace("#", add_unit(edit rng, digits, unit))
    else => add_unit(edit rng, sign.replace("#", digits), unit)
  }
}

// Each column gets one unit, and each cell its own cut. A cell is quoted if it has the separator.
pub fn dress(seed: u64, take table: Table, decimal: Str, separator: Str) -> Table {
  var rng = random.new(seed)
  for edit line in table.lines {
    for column, edit cell in line.cells {
      if cell.to_float() is none { continue }
      cell = dress_number(edit rng, cell, ["$", "%", "€", "£", "¥"][column % 5], decimal)
      if cell.contains(separator) { cell = "\"{cell}\"" }
    }
  }

  table
}
