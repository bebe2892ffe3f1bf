import ./rows { Entry, Flaw }
import ./stagehands { filling }

fn names(sheet: Sheet) -> List<Text> { sheet.rows.map(row => row.name) }

fn Sheet.judged(self) -> List<Text> { @columns.map(column => column.heading) }

fn entry(value: F64, text: Str) -> Entry { Entry { value, text, is_filled: false } }

test "numeric columns are judged, and the most varied of the others names the rows" {
  sheet = read("kind,name,age,mass\ncat, Tom ,3,4.5\ncat,\"Cy,\n Jr\",-1e2, 7\n")
  expect sheet.judged() == ["age", "mass"] and sheet.unjudged == ["kind", "name"]
  expect sheet.rows == [
    Row { number: 2, name: "Tom", entries: [entry(3, "3"), entry(4.5, "4.5")] },
    Row { number: 3, name: "Cy, Jr", entries: [entry(-100, "-1e2"), entry(7, "7")] },
  ]
}

test "a row with a gap, a word or the wrong width is left out, with its reason" {
  sheet = read("n,x,y\na,1,2\nb,,2\n\nc,1,NaN\nd,1\ne,1,2,3\nf,1,2,,\ng,1e999,2\n")
  expect names(sheet) == ["a", "f"]
  expect sheet.left_out == [
    LeftOut { number: 3, name: "b", flaw: :no_number("x") },
    LeftOut { number: 5, name: "c", flaw: :no_number("y") },
    LeftOut { number: 6, name: "d", flaw: :wrong_width },
    LeftOut { number: 7, name: "e", flaw: :wrong_width },
    LeftOut { number: 9, name: "g", flaw: :no_number("x") },
  ]
}

test "dressed numbers make a column numeric, and a row usable" {
  sheet = read("n,x,y\na,\"$1,200\",5%\nb,(7),−2 %\nc,1\u{a0}000,1\u{202f}000\u{202f}%\nd,5 kg,1\n")
  expect sheet.rows.map(row => row.values()) == [[1200.0, 5.0], [-7.0, -2.0], [1000.0, 1000.0]]
  expect sheet.left_out == [LeftOut { number: 5, name: "d", flaw: :no_number("x") }]
}

test "a judged column can't mix units, even in a row that would be left out" {
  text = "n,x,y\na,1%,5\nb,2,£6\nc,3%,£7\nd,?,8¥\ne,4%,$9\n"
  expect read(text) fails :mixed_units("y", :pound, :yen)
  expect read(text + "f,$5,1\n") fails :mixed_units("x", :percent, :dollar)
  expect read(text, each(Choices { ignored: ["y"] }, Choices { label: "y" })).judged() == ["x"]
}

test "units don't clash in a column of words, or from a row of the wrong width" {
  expect read("n,x\n$1,$1\n€2,2\nc,3\nd,4\ne,5\nf,€6,7\n").rows.size == 5
}

test "the comma is only taken if more cells are numbers with it, or if the user says so" {
  expect read("x;y\n1.200;1,5\n2;2.5\n3;3\n").decimal == :point
  expect read("x;y\n1.200;1,5\n2;2.5\n3;3,5\n").rows[0].values() == [1200.0, 1.5]
  expect read("x\n1.200\n").rows[0].values() == [1.2]
  expect read("x\n1.200\n", Choices { decimal: :comma }).rows[0].values() == [1200.0]
}

test "the header, rows of the wrong width and named columns have no say in the decimal mark" {
  expect read("x;1,5\n1;2\n").decimal == :point
  expect read("x;y\n1;2\n3;4\n1,5;2,5;3,5\n").decimal == :point
  expect read("x;y\n1;2,5\n", each(Choices { label: "y" }, Choices { ignored: ["y"] })).decimal
    == :point

  // Any other column has, even if it turns out to hold the names.
  expect read("n;x\n1,5;1\nb;2\nc;3\n").decimal == :comma
}

test "a column that's mostly empty doesn't cost the other rows their place" {
  sheet = read("x,bonus\n1,\n2,\n3,5\n")
  expect sheet.judged() == ["x"] and sheet.rows.size == 3
}

test "empty rows are left out, and don't stop a column from being numeric" {
  sheet = read("n,x\na,1\n,\n,\n,\n")
  expect names(sheet) == ["a"] and sheet.left_out.size == 3
}

fn filled(value: F64, text: Str) -> Entry { Entry { value, text, is_filled: true } }

test "a row with half of its numbers is filled, and one with fewer is left out" {
  sheet = read("n,w,x,y,z\na,1,2,3,4\nb,1,2,3,4\nc,5,,5 kg,6\nd,7,,,\n,,,,\ne,1,2,3\n", filling)
  expect names(sheet) == ["a", "b", "c"]
  expect sheet.rows[2].entries == [entry(5, "5"), filled(2, "2"), filled(3, "3"), entry(6, "6")]
  expect sheet.left_out.map(row => row.flaw) == [:no_number("x"), :no_number("w"), :wrong_width]
}

test "the median is the lower middle, counts left-out rows, and is written like its first cell" {
  sheet = read("x,y,z\n$30.0,,\n9,1,1\n40,1,1\n30,1,1\n,1,1\n100,,\n50,,\n1,1\n", filling)
  expect sheet.rows.last()?.entries[0] == filled(30, "$30.0")
}

test "minus nothing and nothing are the same median" {
  expect read("x,y\n0,1\n(0),1\n,1\n", filling).rows[2].entries[0] == filled(0, "0")
}

test "filling doesn't make a column judged" {
  expect read("x,bonus\n1,\n2,\n3,5\n", filling) == read("x,bonus\n1,\n2,\n3,5\n")
}

const ratio = Choices { ratio_names: ["x"] }
const ratio_filling = Choices { ..ratio, fill: true }

test "by ratio, only a number above zero will do, and other columns keep their own rule" {
  sheet = read("n,w,x\na,0,5e-324\nb,1,0\nc,1,(0)\nd,1,-$5\ne,1,\nf,1,?\ng,,0\nh,-1,2\n", ratio)
  expect names(sheet) == ["a", "h"] and sheet.rows[1].entries == [entry(-1, "-1"), entry(2, "2")]
  expect sheet.left_out.map(row => row.flaw)
    == List.filled(5, Flaw.none_above_zero("x")) + [Flaw.no_number("w")]
}

test "numbers that won't do by ratio still make a column numeric, and count for marks and units" {
  sheet = read("x;y\n0;1\n-1,5;2\n-2;3\n4;4\n", ratio)
  expect sheet.judged() == ["x", "y"] and sheet.decimal == :comma and names(sheet) == ["Row 5"]
  expect read("x\n$1\n€0\n", ratio) fails :mixed_units("x", :dollar, :euro)
}

table Reading | text: Str {
  above       | "2"
  comma       | "1,5"
  zero        | "0"
  below       | "-1,5"
  missing     | "?"
}

test "judging by ratio never changes which columns are judged, or the decimal mark" (
  body: List<(Reading, Reading)>,
  fill: Bool,
) {
  text = "x;y\n1;1\n" + body.map(((x, y)) => "{x.text};{y.text}\n").join("")
  plain = read(text, Choices { fill }) catch :no_numeric_column { return }
  choices = Choices { ..ratio, fill }
  if not plain.judged().has("x") {
    expect read(text, choices) fails :ratio_not_judged("x")
    return
  }

  sheet = read(text, choices)
  expect sheet.judged() == plain.judged() and sheet.decimal == plain.decimal
}

// Returns which of the judged columns are judged by ratio, counting from 0.
fn ratio_places(text: Str, ratio_names: List<Text>) -> List<Int> {
  judged = read(text, Choices { ratio_names }).columns
  List.filled_by(judged.size, at => at).filter(at => judged[at].measure is :by_ratio)
}

test "columns to judge by ratio are found as ignored ones are" {
  text = "n,T,t,x,x,x\na,1,2,3,four,5\n"
  expect ratio_places(text, ["t"]) == [1] and ratio_places(text, [" t"]) == [0, 1]
  expect ratio_places(text, ["X", "T", "x"]) == [0, 2, 3]
  expect ratio_places(text, ["x", "z"]) fails :no_such_column("z")
}

test "each name to judge by ratio has to mean a judged column" {
  expect ratio_places("n,x\na,1\n", ["x", "N"]) fails :ratio_not_judged("N")
  expect ratio_places("T,t\n1,a\n", ["t"]) fails :ratio_not_judged("t")
  expect read(
    each("x,y\n1,2\n", "n,x\na,1\n"),
    each(Choices { ..ratio, label: "x" }, Choices { ..ratio, ignored: ["x"] }),
  ) fails :ratio_not_judged("x")
}

test "by ratio, a hole gets the median of the numbers above zero, and a zero is never filled" {
  sheet = read("n,w,x\na,1,0\nb,1,-3\nc,,0\nd,1,5\ne,1,7\nf,1,9\ng,1,\n", ratio_filling)
  expect names(sheet) == ["d", "e", "f", "g"] and sheet.rows[3].entries[1] == filled(7, "7")
  expect sheet.left_out.map(row => row.flaw) == List.filled(3, Flaw.none_above_zero("x"))
}

test "a table is refused if no row will do by ratio, even if there's no median to fill with" {
  expect read("x,y\n0,1\n-1,2\n,3\n", each(ratio, ratio_filling)) fails :no_usable_row_by_ratio
}

test "rows and columns with no names are called by their numbers" {
  expect names(read("x\n5\n6\n")) == ["Row 2", "Row 3"]
  expect read(",x\n1,2\n").judged() == ["column 1", "x"]
}

test "the user can choose the label, and ignore columns" {
  sheet = read("id,who,x,y\n7,a,1,2\n", Choices { label: "ID", ignored: ["y"] })
  expect names(sheet) == ["7"] and sheet.judged() == ["x"]
  expect read("x\n1\n", Choices { ignored: ["z"] }) fails :no_such_column("z")
}

test "a column's exact name wins, and otherwise all that are alike are meant" {
  text = "T,t,x\n1,2,3\n"
  expect read(text, Choices { ignored: ["t"] }).judged() == ["T", "x"]
  expect read(text, Choices { label: "t" }).rows
    == [Row { number: 2, name: "2", entries: [entry(1, "1"), entry(3, "3")] }]
  expect read(text, Choices { ignored: [" t"] }).judged() == ["x"]
  expect names(read(text, Choices { label: " t" })) == ["1"]
}

test "other separators, line endings and stray quotes are read" {
  text = each("n;x\r\n5\" nail;1\r\n", "\u{feff}n\tx\n5\" nail\t1", "n,x\r5\" nail,1\r")
  expect read(text).rows == [Row { number: 2, name: "5\" nail", entries: [entry(1, "1")] }]
}

test "a short row and another separator in the names don't hide the header's own" {
  (separator, other) = (each(",", ";", "\t", "|"), each(",", ";", "\t", "|"))
  if separator == other { return }
  sheet = read(["n", "x\nshort\na{other}b", "1\nc{other}d", "2\n"].join(separator))
  expect sheet.judged() == ["x"] and sheet.rows.map(row => row.number) == [3, 4]
  expect sheet.left_out == [LeftOut { number: 2, name: "short", flaw: :wrong_width }]
}

test "commas in the headings and the names don't hide a table's tabs" {
  sheet = read("last, first\tmass, kg\nOx, Al\t93\nLee, Bo\t67\n")
  expect sheet.judged() == ["mass, kg"] and names(sheet) == ["Ox, Al", "Lee, Bo"]
}

type SeparatorIndex = Int where 0 <= it <= 3
const separators = [",", ";", "\t", "|"]

// Words that are joined by separators, which are only quoted if the table's own is among them.
fn phrase(word: Str, joints: [SeparatorIndex], separator: Str) -> Text {
  text = word + joints.first_items(2).map(joint => "{separators[joint]} {word}").join("")
  if text.contains(separator) { "\"{text}\"" } else { text }
}

test "a table is split at its own separator, whichever others are in its words" (
  own: SeparatorIndex,
  headings: (List<SeparatorIndex>, List<SeparatorIndex>),
  name: List<SeparatorIndex>,
  has_short_row: Bool,
) {
  separator = separators[own]
  var text = each("", "\u{feff}", "\n", "\u{feff}\r\n")
    + "{phrase("who", headings.0, separator)}{separator}{phrase("mass", headings.1, separator)}\n"
  if has_short_row { text.add("short\n") }
  for value in 1..=3 {
    text.add("{phrase("Al", name, separator)}{separator}{value}\n")
  }

  expect read(text).rows.map(row => row.values()) == [[1.0], [2.0], [3.0]]
}

test "commas in the numbers don't hide a table's separator, though the headings have them too" {
  expect read("name\tpeople, 2020, est\nA\t1,200,000\nB\t3,400,000\n").judged()
    == ["people, 2020, est"]
  expect read("last, first;mass, kg\nOx, Al;93,5\nLee, Bo;67,2\n").judged() == ["mass, kg"]
}

table Outfit    | cell: Str         | value: F64 {
  thousands     | "1,200"           | 1200
  millions      | "($1,200,000.50)" | -1200000.5
  quoted        | "\"1,200\""       | 1200
  decimal_comma | "1.200,5 €"       | 1200.5
  exponent      | "−1,5e3"          | -1500
}

test "a table is split in the same place however its numbers are dressed" (
  own: SeparatorIndex,
  headings: (List<SeparatorIndex>, List<SeparatorIndex>),
  name: List<SeparatorIndex>,
) {
  (separator, outfit, ending) = (separators[own], each(Outfit.all), each("\n", "\r\n", "\r"))
  cell = if separator == "," { "\"{outfit.cell.trim_chars("\"")}\"" } else { "{outfit.cell}" }
  text = "{phrase("who", headings.0, separator)}{separator}{phrase("mass", headings.1, separator)}"
    + "{ending}{phrase("Al", name, separator)}{separator}{cell}".repeat(3)
  expect read(text).rows.map(row => row.values()) == List.filled(3, copy [outfit.value][..])
}

test "commas between a table's numbers still split it, though a heading has another separator" {
  expect read("x{each(";", "\t", "|")}z,y\n1,200\n3,400\n").rows.map(row => row.values())
    == [[1.0, 200.0], [3.0, 400.0]]
}

test "a first row with anything in a cell is the header, even if that's a title or a separator" {
  (first, heading) =
    each((",,Sales", "Sales"), (",,\",\"", ","), (",,\"\"\"\"", "\""), (",,;", ";"))
  sheet = read(",,\n{first}\nname,x,2024\nAnn,1,2\n")
  expect sheet.judged() == ["column 2", heading] and sheet.left_out.map(row => row.number) == [3]
}

test "a file of empty rows has no header" {
  expect read(",,\n,,\n{each("", ",,", "x,y\n")}") fails :no_rows
}

test "a decimal comma isn't taken for the separator" {
  (mass, value) = each(("1,5", 1.5), ("1.200,50", 1200.5), ("1 200,50", 1200.5), ("€1,50", 1.5))
  text = "name;mass, kg\nAl;{mass}\nBo;{mass}\n"
  expect read(text).rows.map(row => row.values()) == [[value], [value]]
  expect read(text, Choices { decimal: :point }) fails :no_numeric_column
}

test "in a table of one column, a decimal comma needs quotes" {
  sheet = read("x\n\"1,5\"\n2,5\n3\n", Choices { decimal: each(none, some(DecimalMark.comma)) })
  expect sheet.rows.map(row => row.values()) == [[1.5], [3.0]]
  expect sheet.left_out == [LeftOut { number: 3, name: "Row 3", flaw: :wrong_width }]
}

test "a heading may run over two lines" {
  expect read("\"mass,\nin kg\";x\n1;2\n").judged() == ["mass, in kg", "x"]
}

test "a lone CR counts as a line, even where it doesn't end a row" {
  expect read("n,x\nAl,1\r\r\n\rBo,2\rCy,3\nDi,4\n").run_ons
    == [RunOn { number: 3, name: "Bo", lines: Lines { first: 5, last: 6 } }]
  expect read("n,x\r\"Al\r\rOx\",1\rBo,2\r").run_ons
    == [RunOn { number: 2, name: "Al Ox", lines: Lines { first: 2, last: 4 } }]
}

test "a table with nothing to freeze is refused" {
  expect read(each("", "x,y\n")) fails :no_rows
  expect read("n\nann\n") fails :no_numeric_column
  expect read("x,y\n1,\n,2\n") fails :no_usable_row
  expect read("x\n1\n\"2\n") fails :bad_csv(_)
  expect read([0xff]) fails :not_utf8
}

table Cell | text: Str {
  one      | "1"
  half     | "0.5"
  word     | "ice"
  gap      | "NA"
}

test "every row is either used or left out, and never both" (body: List<List<Cell>>) {
  lines = body.map(cells => "r," + cells.first_items(3).map(cell => cell.text).join(","))
  sheet = read("n,x,y\n" + lines.join("\n")) catch problem {
    expect problem is :no_rows | :no_numeric_column | :wrong_widths(_, 3) | :no_usable_row
    return
  }

  numbers = sheet.rows.map(row => row.number) + sheet.left_out.map(row => row.number)
  expect numbers.sorted() == List.filled_by(body.size, at => at + 2)
}

test "a table is only said to have no numeric column if that's so of its rows as written" (
  body: List<List<Cell>>,
  ignores_x: Bool,
) {
  rows = body.map(cells => cells.first_items(3).map(cell => cell.text))
  text = "n,x,y\n" + rows.map(cells => "r," + cells.join(",")).join("\n")
  _ = read(text, Choices { ignored: if ignores_x { ["x"] } else { [] } }) catch problem {
    if problem is not :no_numeric_column { return }
    for column in 0..3 {
      expect 2 * rows.count(cells => cells.get(column)?.to_float() is not none) < rows.size
    }

    return
  }
}
