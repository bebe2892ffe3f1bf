import /test/audience { elements, small_print }
import /test/tables
import ./choices { Choices }
import ./geometry { distance }
import ./poster
import ./problem { Problem }
import ./specimens { Points, show_of }
import ./stagehands { filling, page_for }

test "the small print names the columns, the twins and the rows that were left out" {
  text = small_print(page_for("n,x,y\nAl,1,2\nBo,,2\nCy,1\nDi,1,2\nEd,?,3\n"))
  expect text.contains("in standard deviations, across x, y. Not judged: n.")
  expect text.contains("1 row repeats another's numbers.")
  expect text.ends_with(
    "left out 3 rows. With no number for x: Bo (row 3), Ed (row 6). "
      + "With the wrong number of cells: Cy (row 4)."
  )
  expect small_print(page_for("x\n1\n2\n")).ends_with("No row was left out.")
}

test "a heading that's cut short is still said to be judged by ratio" {
  heading = "population ".repeat(20)
  cast = sheet.read("x,{heading}\n1,2\n", Choices { ratio_names: [heading] })
  expect method(cast).contains("across x, population ") and method(cast).ends_with("… (by ratio).")
}

test "however many rows are left out, each is admitted" {
  var text = "x,y\n"
  for at in 0..400 { text.add("{at},1\n{at},\n") }
  expected = List.filled_by(400, at => "{2 * at + 3}").join(", ")
  expect small_print(page_for(text))
    .ends_with("left out 400 rows. With no number for y: rows {expected}.")
}

test "thirty rows that are left out are named, and one more are only numbered" {
  usable = "n,x\n" + "Al,1\n".repeat(31)
  expect small_print(page_for(usable + "Bo,?\n".repeat(30))).ends_with("Bo (row 61), Bo (row 62).")
  expect small_print(page_for(usable + "Bo,?\n".repeat(31)))
    .ends_with("With no number for x: rows 33–63.")
}

test "filled rows are listed by column, between those that are left out and those that run on" {
  text = "n,x,y,z\nAl,$1,2,3\nBo,2,,3\n\"Cy\nOx\",,2,3\nDi,?,2,3\nEd,,,3\nFa,3,2,3\n"
  expect small_print(page_for(text, filling)).ends_with(
    "With no number for x: Ed (row 6). * Filled with the column's median. "
      + "x is 2 for Cy Ox* (row 4), Di* (row 5). y is 2 for Bo* (row 3). "
      + "Quotes run 1 row over several lines of the file: Cy Ox* (row 4, lines 4–5)."
  )
  expect small_print(page_for("x\n1\n2\n", filling)) == small_print(page_for("x\n1\n2\n"))
}

test "thirty filled rows are named, however many holes they have, and one more are only numbered" {
  text = "n,w,x,y,z\n" + "Al,1,2,3,4\n".repeat(31) + "Bo,,,3,4\n".repeat(30)
  expect small_print(page_for(text, filling)).ends_with("Bo* (row 61), Bo* (row 62).")
  expect small_print(page_for(text + "Cy,1,2,3,\n", filling))
    .ends_with("median. w is 1 for rows 33–62. x is 2 for rows 33–62. z is 4 for row 63.")
}

test "rows that two ditto marks swallow are owned up to" {
  text = "name,town,x,y\nAnn,Leeds,1,2\nBob,\",3,5\nCat,York,4,4\nDan,Hull,9,1\nEve,\",7,7\nFay,Bath,2,8\n"
  expect audience.drops(page_for(text)).size == 3
  expect small_print(page_for(text)).ends_with(
    "No row was left out. Quotes run 1 row over several lines of the file: Bob (row 3, lines 3–6)."
  )
}

test "a row that runs on is listed even if it's left out, and empty lines are counted" {
  text = "name,x,y\r\nAnn,1,2\r\n\r\nBob,\",5\r\nCat,4,4\r\nDan,\",1\r\nEve,7,7\r\nFay,2,8\r\n"
  expect audience.drops(page_for(text)).size == 3
  expect small_print(page_for(text)).ends_with(
    "With no number for x: Bob (row 4). "
      + "Quotes run 1 row over several lines of the file: Bob (row 4, lines 4–6)."
  )
}

test "a header that runs on is listed first" {
  expect small_print(page_for("n,\"mass,\nin kg\"\nAl,1\n\"Bo\nOx\",2\n")).ends_with(
    "Quotes run 2 rows over several lines of the file: "
      + "the header (row 1, lines 1–2), Bo Ox (row 3, lines 4–5)."
  )
}

test "thirty rows that run on are named, and one more are only numbered" {
  rows = "Al,,1\n" + "Bo,\"a\nb\",2\n".repeat(30)
  expect small_print(page_for("n,note,x\n" + rows))
    .ends_with("Bo (row 31, lines 59–60), Bo (row 32, lines 61–62).")
  expect small_print(page_for("n,\"long\nnote\",x\n" + rows))
    .ends_with("Quotes run 31 rows over several lines of the file: rows 1, 3–32.")
}

table Ending | text: Str {
  lf         | "\n"
  crlf       | "\r\n"
  cr         | "\r"
}

// What follows the name on a line.
table Stuffing | text: Str {
  usable       | ",,1"
  unusable     | ",,?"
  ditto        | ",\",2"
  quoted       | ", \"a,b\" ,3"
}

// A line with no stuffing is empty.
type Lines = List<(Stuffing?, Ending)> where it.size <= 24

// Returns a file, and the numbers of its lines that aren't empty. The first of those is the header,
// and the others are named for their numbers.
fn file_of(lines: Lines) -> (Text, List<Int>) {
  var text = "", filled = List<Int>(), number = 0
  for (stuffing, ending) in lines {
    // An empty line that ends in LF only completes a CR before it.
    if not (stuffing is none and ending is :lf and text.ends_with("\r")) { number += 1 }
    if stuffing is some(cells) {
      text.add(if filled.is_empty() { "name{cells.text}" } else { "L{number}{cells.text}" })
      filled.push(number)
    }

    text.add(ending.text)
  }

  (text, filled)
}

// Empty lines have row numbers too, but a lone CR only ends a row if the first line ends with one.
fn header_row(file: Str, line: Int) -> Int {
  above = file.cut_text("name").0
  if above.starts_with("\r") and not above.starts_with("\r\n") {
    line
  } else {
    above.count("\n") + 1
  }
}

// Reads a list of "L4 (row 3)" and the like, as each row's first line and its number.
fn billed_lines(text: Str) -> List<(Int, Int)> {
  lines = audience.integers_after(text, " L")
  rows = audience.integers_after(text, "(row ")
  List.filled_by(lines.size, at => (lines[at], rows[at]))
}

test "every line that isn't empty begins a row on the poster, or is listed as part of one" (
  lines: Lines,
  has_byte_order_mark: Bool,
  is_cut_short: Bool,
) {
  (body, filled) = file_of(lines)
  var text = if has_byte_order_mark { "\u{feff}{body}" } else { body }
  if is_cut_short { text = "{text.trim_end()}" }
  page = page_for(text, Choices { label: "name" }) catch Problem(_) { return }
  (before, paragraph) = small_print(page).cut_text(" Quotes run ")

  var rows = billed_lines(before.cut_text("REGRETS").1 else "")
  for drop in audience.drops(page) { rows.push(billed_lines(" {drop.caption}")[0]) }
  rows.push((filled[0], header_row(body, filled[0])))
  rows.sort()

  // A row has to have taken up all the lines before the next one that's on the poster.
  var expected = List<Text>()
  for at, (first, row) in rows {
    last = filled.filter(line => rows.get(at + 1) is not some(next) or line < next.0).max() else 0
    name: Text = if at == 0 { "the header" } else { "L{first}" }
    if last != first { expected.push("{name} (row {row}, lines {first}–{last})") }
  }

  if expected.is_empty() {
    expect paragraph is none
  } else {
    count = expected.size.with_noun("row", "rows")
    expect paragraph == "{count} over several lines of the file: {expected.join(", ")}."
  }
}

test "drops that are lost in a crowd are admitted" {
  text = tables.skewed(1, 200, 3).csv()
  painted = audience.painted_drops(page_for(text))
  expect audience.count_buried(painted, (corner, above) => above.covers(corner)) > 0
  expect small_print(page_for(text)).contains(" may be hidden under others.")
}

test "a name can't turn the row numbers after it back to front" {
  expect small_print(page_for("n,x\n" + "Al,1\n".repeat(10) + "Bo\u{202e},?\n"))
    .ends_with(": Bo (row 12).")
}

test "runs of numbers are joined" { expect runs([2, 5, 6, 7, 9, 10]) == "2, 5–7, 9–10" }

test "the ruler measures every needle truly" (points: Points, choice: u8) {
  show = show_of(points, choice)
  page = elements(poster.draw(show))
  expect 240 < audience.ruler_length(page) <= 620

  scale = audience.scale(page)
  spots = audience.drops(page).map(drop => drop.center)
  for turn, drop in show.drops {
    measured = distance(spots[turn], spots[drop.anchor])
    expect measured.is_near(drop.bond.gap() * scale, 0.05)
  }
}
