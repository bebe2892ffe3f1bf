// Reads a number as a spreadsheet dresses it, such as $1,200.50, 22 % or (5).

pub table Unit | symbol: Str | is_currency: Bool {
  dollar       | "$"         | true
  euro         | "€"         | true
  pound        | "£"         | true
  yen          | "¥"         | true
  percent      | "%"         | false
}

// Whichever of the point and the comma isn't the decimal mark may group the digits.
pub table DecimalMark | symbol: Str | grouper: Str {
  point               | "."         | ","
  comma               | ","         | "."
}

pub data Numeral { value: F64, unit: Unit? }

fn strip_unit(text: Str) -> (Unit?, Str) {
  for unit in Unit.all {
    if unit.is_currency and text.strip_prefix(unit.symbol) is some(rest) {
      return (unit, rest.trim_prefix(" "))
    }

    if text.strip_suffix(unit.symbol) is some(rest) { return (unit, rest.trim_suffix(" ")) }
  }

  (none, text)
}

// Returns whether the sign is a minus, and the rest.
fn strip_sign(text: Str) -> (Bool, Str) {
  negated = text.strip_prefix("-")
    else text.strip_prefix("−")
    else text.strip_prefix("(")?.strip_suffix(")")
  if negated is some(rest) { (true, rest) } else { (false, text.trim_prefix("+")) }
}

fn is_digits(text: Str) -> Bool { text.bytes.all(byte => byte.is_digit()) }

// Returns the digits of a whole number, without the marks that group them.
fn ungroup(whole: Str, decimal: DecimalMark) -> Text? {
  if is_digits(whole) { return whole }
  mark = try [decimal.grouper, " ", "'", "’"].first_where(mark => whole.contains(mark))
  groups = whole.split_text(mark).list()
  is_in_threes = 1 <= groups[0].size <= 3 and groups[1..].all(group => group.size == 3)
  digits = groups.join("")
  if is_in_threes and is_digits(digits) and not digits.starts_with("0") { digits } else { none }
}

const exponent_marks = ascii_set("eE")

// The digits are parsed just as a bare number's are, so that dress can't change how they round.
fn read_unsigned(text: Str, decimal: DecimalMark) -> F64? {
  end = text.bytes.find_in(exponent_marks) else text.size
  (whole, fraction) = text[..end].cut_text(decimal.symbol)
  "{try ungroup(whole, decimal)}.{fraction else ""}{text[end..]}".to_float()
}

pub fn read(cell: Str, decimal: DecimalMark) -> Numeral? {
  // Most cells are bare, and this is much quicker.
  if not cell.contains(decimal.grouper) and cell.to_float() is some(value) {
    return Numeral { value, unit: none }
  }

  // The unit may stand outside the sign, as in $-5, or inside it, as in -$5.
  (outer, signed) = strip_unit(cell)

  // Accounts have a dash for no money at all.
  if outer is some(unit) and unit.is_currency and signed is "-" | "−" {
    return Numeral { value: 0, unit }
  }

  (is_negative, unsigned) = strip_sign(signed)
  (inner, bare) = strip_unit(unsigned)
  if outer is not none and inner is not none { return none }
  size = try read_unsigned(bare, decimal)
  Numeral { value: if is_negative { -size } else { size }, unit: outer else inner }
}

pub fn is_number(cell: Str, decimal: DecimalMark) -> Bool { read(cell, decimal) is not none }
