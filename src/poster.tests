import random
import /test/audience { elements, within }
import /test/referee
import /test/tables { Table }
import /test/tailor
import ./choices { Choices }
import ./geometry { distance, step }
import ./numeral { DecimalMark }
import ./sheet
import ./specimens { Points, show_of }
import ./stagehands { page_for, poster_for }

test "every row is drawn once, on the stage, in the colour of its turn" (
  points: Points,
  choice: u8,
) {
  show = show_of(points, choice)
  drops = audience.drops(elements(draw(show)))
  expect drops.size == points.size
  for row in 0..points.size {
    expect drops.count(drop => drop.caption.starts_with("drop{row} ")) == 1
  }

  for turn, drop in drops {
    expect drop.caption.starts_with("{show.row(turn).name} ")
    expect drop.colour == ice.colour(turn, points.size).hex()
    expect distance(drop.center, stage.center) < stage.radius + 0.02
  }
}

test "each needle runs from a drop to the one it seized, on one scale" (
  points: Points,
  choice: u8,
) {
  show = show_of(points, choice)
  page = elements(draw(show))
  scale = Chart(show, stage).scale
  spots = audience.drops(page).map(drop => drop.center)
  needles = audience.needles(page)
  var drawn = 0
  for turn, drop in show.drops {
    if drop.bond.gap() == 0 { continue }
    (from, to) = (needles[drawn].from, needles[drawn].to)
    expect distance(from, spots[drop.anchor]) < 0.02 and distance(to, spots[turn]) < 0.02
    expect distance(from, to).is_near(scale * drop.bond.gap(), 0.02)
    drawn += 1
  }

  expect drawn == needles.size
}

test "twins and near twins are nested, so that none hides another" {
  page = page_for("x\n1\n5\n5\n{each("5", "5.001")}\n")
  radii = audience.drops(page).map(drop => drop.radius)
  expect radii[1] > radii[2] + 1 and radii[2] > radii[3] + 1 and radii[3].is_near(radii[0], 0.02)
}

test "a nest of many twins isn't blacked out by their edges" {
  page = page_for("x\n" + "5\n".repeat(40))
  radii = audience.drops(page).map(drop => drop.radius)
  expect within(page, "drop", "g").sum(drop => drop.number("stroke-width")) < radii[0] / 4
}

test "in a crowded chain, no drop is wholly painted over" {
  var rng = random.new(each(u64(1), 2, 3)), text = "x\n"
  for _ in 0..each(100, 400) { text.add("{rng.normal()}\n") }
  drops = audience.painted_drops(page_for(text))
  for at, drop in drops {
    corners = List.filled_by(6, corner => step(drop.center, F64(corner) * pi / 3, drop.radius))
    expect corners.any(corner => {
      drops[at + 1..].all(above => distance(corner, above.center) > above.radius)
    })
  }
}

test "another tap gives another pose" {
  points: Points = [(0, 0), (1, 1), (2, 1), (4, 4)]
  poses = [0, 1].map(choice => {
    audience.drops(elements(draw(show_of(points, u8(choice))))).map(drop => drop.center)
  })

  expect poses[0].any(spot => poses[1].all(other => distance(spot, other) > 50))
}

test "a name can't inject markup" {
  image = poster_for("n,<i>\n<script>&'\u{1},1\nb,2\n")
  expect not image.contains("<script") and not image.contains("<i>") and not image.contains("\u{1}")
}

test "no character from a table can steer the poster's own lettering" {
  // These are the library's list, past the control codes, of what can rearrange a line.
  var steering = ""
  for code in 0xa0..0x3000 {
    if Char.of(u32(code)) is some(letter) and letter.is_unsafe_to_print() {
      steering.push_char(letter)
    }
  }

  text = "n#,x#\nAl#,1\nBo#,2\nCy#,9\nDi#,?\n".replace("#", " {steering} z")
  image = poster_for(text)
  expect image.char_list().filter(letter => letter != '\n' and letter.is_unsafe_to_print()) == []
  expect image == poster_for(text.replace(steering, ""))
}

fn is_cold(colour: Str) -> Bool {
  if colour == "none" { return false }
  rgb = colour[1..].parse_digits(16) else panic("that should be a colour")
  rgb % 256 >= rgb / 65536
}

test "the ice and its key are cold, and all the ornament is warm" (points: Points, choice: u8) {
  for element in elements(draw(show_of(points, choice))) {
    for (name, colour) in element.tag.attributes {
      if name != "fill" and name != "stroke" or colour == paint.night { continue }
      expect is_cold(colour) == (element.groups.has("ice") or element.groups.has("colour-key"))
    }
  }
}

test "no ornament is painted on the floor, and only dashes and labels go over the ice" {
  page = page_for(each("x\n1\n", "x\n1\n2\n9\n"))
  ring = audience.floor(page)
  floor_at = page.find_where(element => element.is_floor()) else panic("there's a floor")
  ice_at = page.find_where(element => element.groups.has("ice")) else panic("there's ice")
  for element in page[floor_at + 1..ice_at] {
    expect element.landmarks().all(spot => distance(spot, ring.center) > ring.radius)
  }

  above = page[ice_at..].filter(element => not element.groups.has("ice"))
  expect above.all(element => element.groups.has("callouts"))
  for at, element in above {
    expect element.tag.name is "g" | "text" | "circle" | "path"
    if element.tag.name == "circle" {
      expect above[at - 1].fill() == "none"
        and above[at - 1].tag.get("stroke-dasharray") is not none
      expect above[at + 1].tag.name == "path" and above[at + 1].groups == element.groups
    }
  }

  expect within(above, "callouts", "path").size == within(above, "callouts", "circle").size
}

type LineCount = Int where 1 <= it <= 60
type ColumnCount = Int where 1 <= it <= 8

fn poster_of(table: Table, tapped: Int, separator: Str = ",") -> Text {
  choices = Choices { ratio_names: table.ratio_names(), fill: table.is_to_be_filled() }
  poster_for(table.csv(separator), choices, :number(tapped))
}

test "a poster is true to the table as it was written" (
  seed: u64,
  lines: LineCount,
  columns: ColumnCount,
  choice: u8,
) {
  table = tables.made_up(seed, lines, columns)
  usable = table.usable_rows()
  tapped = usable[Int(choice) % usable.size]
  separator = [",", ";", "\t", "|"][Int(seed % 4)]
  referee.judge(table, tapped, poster_of(table, tapped, separator))
}

test "a poster is true to a table whose holes are filled" (
  seed: u64,
  lines: LineCount,
  columns: ColumnCount,
  choice: u8,
) {
  table = tables.holed(seed, lines, columns).filled()
  usable = table.usable_rows()
  tapped = usable[Int(choice) % usable.size]
  referee.judge(table, tapped, poster_of(table, tapped))
}

test "the referee notices a filled number that's passed off, or a median that's wrong" {
  table = tables.holed(1, 12, 3).filled()
  tapped = table.usable_rows()[0]
  image = poster_of(table, tapped)
  expect referee.judge(table, tapped, image) succeeds
  expect referee.judge(table, tapped, image.replace("*", "")) fails referee.Complaint { .. }
  expect referee.judge(
    Table { ..table, medians: ["7", "7", "7"] },
    tapped,
    image,
  ) fails referee.Complaint { .. }
}

test "a poster is true to a table that has columns judged by ratio, and perhaps holes" (
  seed: u64,
  lines: LineCount,
  columns: ColumnCount,
  fill: Bool,
  choices: (u8, u8),
) {
  plain = if fill {
    tables.holed(seed, lines, columns).filled()
  } else {
    tables.made_up(seed, lines, columns)
  }

  table = tables.with_ratios(seed, plain)
  usable = table.usable_rows()
  expect_same_rows_joined(
    table,
    [choices.0, choices.1].map(choice => usable[Int(choice) % usable.size]),
  )
}

test "the referee notices a poster that only says that it's judged by ratio" {
  plain = tables.skewed(1, 12, 1)
  table = Table { ..plain, by_ratio: [0] }
  expect referee.judge(table, 2, poster_of(table, 2)) succeeds
  forged = poster_of(plain, 2).replace("across feat 0", "across feat 0 (by ratio)")
  expect referee.judge(table, 2, forged) fails referee.Complaint { .. }
}

test "a poster is true to a table of one row, of two, or of more than the key has swatches" {
  table = tables.made_up(each(u64(1), 2, 3), each(1, 2, 61, 250), each(1, 12))
  tapped = table.usable_rows()[0]
  expect referee.judge(table, tapped, poster_of(table, tapped)) succeeds
}

test "a poster is true to a table whose few huge numbers crowd the rest together" (
  seed: u64,
  lines: LineCount,
  columns: ColumnCount,
) {
  table = tables.skewed(seed, 3 * lines, columns)
  referee.judge(table, 2, poster_of(table, 2))
}

test "a poster is true to a small table whose needles crowd round one drop" (seed: u64) {
  table = tables.starry(seed, 20)
  for tapped in 2..=5 { referee.judge(table, tapped, poster_of(table, tapped)) }
}

// Returns the crystal and the acts, less the two numbers that are quoted from their cells.
fn substance(image: Str) -> List<Text> {
  page = elements(image)
  billed = ["pair", "leap", "last"].flat_map(act => audience.words(page, act)).map(line => {
    (heading, some(rest)) = line.cut_text(" is ") else return line
    "{heading} … {rest.cut_text(" for the most alike ").1 else rest}"
  })

  crystal = image.cut_text("<g id='ice'").1 else panic("there's ice")
  billed + ["{crystal}"]
}

test "the same numbers give the same crystal and acts, however they're dressed" (
  seed: u64,
  lines: LineCount,
  columns: ColumnCount,
  decimal: DecimalMark,
  fill: Bool,
) {
  table = if fill {
    tables.holed(seed, lines, columns)
  } else {
    tables.made_up(seed, lines, columns)
  }

  separator = [",", ";", "\t", "|"][Int(seed % 4)]
  bare = sheet.read(table.csv(separator), Choices { fill })

  // A table's cells may not show that its mark is the comma, but they never hide that it's the
  // point.
  choices = Choices { fill, decimal: if decimal is :comma { decimal } else { none } }
  dressed = sheet.read(tailor.dress(seed, table, decimal.symbol, separator).csv(separator), choices)
  expect dressed.rows.map(row => row.values()) == bare.rows.map(row => row.values())
  expect substance(draw(Show(dressed, :first))) == substance(draw(Show(bare, :first)))
}

// The referee checks that the needles are drawn where the captions say.
fn expect_same_rows_joined(table: Table, taps: [Int]) {
  joined = taps.map(tapped => {
    image = poster_of(table, tapped)
    referee.judge(table, tapped, image)
    audience.joined_rows(image)
  })

  expect joined.all(pairs => pairs == joined[0] and pairs.size == table.usable_rows().size - 1)
}

test "two posters of one table join the same rows" (
  seed: u64,
  lines: LineCount,
  columns: ColumnCount,
  choices: (u8, u8),
) {
  table = tables.made_up(seed, lines, columns)
  usable = table.usable_rows()
  taps = [choices.0, choices.1].map(choice => usable[Int(choice) % usable.size])
  expect_same_rows_joined(table, taps)
}

test "every poster of a grid joins the same rows, whether its gaps tie exactly or only on paper" {
  prefix = each("", "0.")
  lines = List.filled_by(16, at => tables.Line {
    name: "",
    cells: ["{prefix}{1 + at % 4}", "{prefix}{1 + at / 4}"],
  })

  table = Table { columns: ["x", "y"], lines }
  expect_same_rows_joined(table, table.rows())
}

test "the referee notices a poster of another tap, or of a table with one other number" {
  table = tables.made_up(1, 12, 3)
  usable = table.usable_rows()
  image = poster_of(table, usable[0])
  expect referee.judge(table, usable[0], image) succeeds
  expect referee.judge(table, usable[1], image) fails referee.Complaint { .. }

  var altered = table
  altered.lines[usable[1] - 2].cells[0] = "1e305"
  expect referee.judge(altered, usable[0], image) fails referee.Complaint { .. }
}
