fn value(cell: Str) -> F64? { read(cell, :point)?.value }

test "digits may be grouped in threes" {
  expect value("1,200.5") == 1200.5 and value(each("1 200", "1'200", "1’200")) == 1200
  expect value("123,456,789") == 123456789 and value("$1,200e3") == 1.2e6
  expect read(each("12,34,567", "0,125", "1,200 000", "1234,567", "1.200,000"), :point) is none
}

test "a unit doesn't change the value" {
  expect read(each("22%", "22 %"), :point) == Numeral { value: 22, unit: :percent }
  expect read(each("£22", "£ 22", "22£", "22 £"), :point) == Numeral { value: 22, unit: :pound }
  expect value(each("€22", "22 ¥")) == 22
  expect read(each("5 kg", "$5%", "%5", "$", "", "$NaN", "$1e999"), :point) is none
}

test "there are many ways to write minus five" {
  expect value(each("-$5", "$-5", "−5", "(5)", "($5)", "$(5)")) == -5
  expect read(each("(-5)", "-(5)", "(5", "5-"), :point) is none
}

test "with the comma, the two marks swap jobs" {
  expect read(each("1.200,5", "1 200,50 €", "1,2005e3"), :comma)?.value == 1200.5
  expect read("1.200", :comma)?.value == 1200 and read("1,200", :comma)?.value == 1.2
  expect read(each("1.5", "0.125", "1,200.5", "1.5e3", "e3", ","), :comma) is none
}

// Returns every text of up to `most` pieces.
fn all_texts(pieces: [Str], most: Size) -> List<Text> {
  if most == 0 { return [""] }
  var texts: List<Text> = [""]
  for rest in all_texts(pieces, most - 1) {
    for piece in pieces { texts.push("{piece}{rest}") }
  }

  texts
}

// Writes out every way to dress a 5 in dollars or as a percentage.
fn wardrobe() -> Map<Text, Numeral> {
  var outfits = Map<Text, Numeral>()
  for (sign, value) in [("#", 5.0), ("+#", 5.0), ("-#", -5.0), ("−#", -5.0), ("(#)", -5.0)] {
    outfits[sign.replace("#", "5")] = Numeral { value, unit: none }
    for form in ["$#", "$ #", "#$", "# $", "#%", "# %"] {
      dressed = Numeral { value, unit: if form.contains("$") { :dollar } else { :percent } }
      outfits[sign.replace("#", form).replace("#", "5")] = dressed
      outfits[form.replace("#", sign).replace("#", "5")] = dressed
    }
  }

  outfits
}

test "of all the ways to put signs and units around a number, only the listed ones are read" {
  decimal = each(DecimalMark.all)
  (outfits, trimmings) = (wardrobe(), all_texts(["$", "%", " ", "+", "-", "−", "(", ")"], 3))
  for before in trimmings {
    for after in trimmings {
      cell = "{before}5{after}"
      expect read(cell, decimal) == outfits.get(cell)
    }
  }
}

test "of all the cells with no digit, only a currency sign with one dash is read, as zero" {
  var zeros = Map<Text, Numeral>()
  for (sign, unit) in [("$", Unit.dollar), ("€", Unit.euro), ("£", Unit.pound), ("¥", Unit.yen)] {
    for form in ["#-", "# -", "-#", "- #", "#−", "# −", "−#", "− #"] {
      zeros[form.replace("#", sign)] = Numeral { value: 0, unit }
    }
  }

  decimal = each(DecimalMark.all)
  for cell in all_texts(["$", "€", "£", "¥", "%", " ", "+", "-", "−", "–", "(", ")", "."], 4) {
    expect read(cell, decimal) == zeros.get(cell)
  }
}

test "marks among the digits are only read where writing the number out would put them" {
  for cell in all_texts(["0", "1", "222", ",", ".", " ", "'", "’"], 6) {
    (whole, fraction) = cell.cut('.')
    digits = whole.replace(",", "").replace(" ", "").replace("'", "").replace("’", "")
    grouped = digits.to_int()?.with_commas() else ""
    is_written_out = [",", " ", "'", "’"].any(mark => whole == grouped.replace(",", mark))
    expected = if is_written_out { "{digits}.{fraction else ""}" } else { cell }
    expect value(cell) == expected.to_float()

    swapped = cell.replace(",", "#").replace(".", ",").replace("#", ".")
    expect read(swapped, :comma) == read(cell, :point)
  }
}

test "any text is read or refused, and a number is finite" (cell: Text, decimal: DecimalMark) {
  if read(cell, decimal) is some(found) { expect found.value.is_finite() }
}
