// Holds a finished poster to the rules, knowing only its SVG and the table that a test wrote. Where
// gaps are within rounding of each other it accepts either, since the tie rule is proved.
import unicode
import /src/geometry { distance }
import ./audience { Drop, Element, numbers_after, integers_after, within, words }
import ./tables { Gaps, Table }

pub data Complaint { about: Text }

fn insist(is_true: Bool, about: Str) {
  if not is_true { fail Complaint { about } }
}

fn insist_on_words(printed: [Text], expected: [Text]) {
  insist(printed == expected, "it says {printed}, and not {expected}")
}

// Allows for rounding, which is coarse just above the smallest gap that counts.
fn is_at_most(gap: F64, limit: F64) -> Bool { gap <= limit * (1 + 1e-9) + 1e-160 }

// Returns the figure that's printed after `marker`, which has to be the gap to three figures.
fn figure(line: Str, marker: Str, gap: F64) -> Text {
  printed = numbers_after(line, marker)[0]
  last_place = if gap == 0 { 0.0 } else { 10.0.pow(gap.log10().floor() - 2) }
  insist(is_at_most((printed - gap).abs(), 0.500001 * last_place), "{printed} should be {gap}")
  audience.words_after(line, marker)[0]
}

// Coordinates are written to a hundredth of a pixel.
const blur = 0.02

// `turns` has the place of each row among the drops.
type Viewing {
  table: read Table,
  gaps: Gaps,
  page: List<Element>,
  drops: List<Drop>,
  turns: Map<Int, Int>,
}

fn Viewing.gap(self, drop: Drop) -> F64 { @gaps.between(drop.seizer, drop.row) }
fn Viewing.drop(self, row: Int) -> read Drop { @drops[@turns[row]] }
fn Viewing.billing(self, row: Int) -> Text { "{@table.name(row)} (row {row})" }

fn Viewing.check_captions(self, tapped: Int) {
  rows = @drops.map(drop => drop.row).sorted()
  insist(rows == @table.usable_rows(), "the drops aren't the usable rows, once each")
  insist_on_words([@drops[0].caption], ["{@billing(tapped)}: tapped"])
  for turn in 1..@drops.size {
    drop = @drops[turn]
    insist(@turns[drop.seizer] < turn, "row {drop.row} was seized by one that hadn't frozen")
    expected = "{@billing(drop.row)}: drop {turn + 1}, seized by {@billing(drop.seizer)}"
    insist_on_words([drop.caption], [expected])
  }
}

fn Viewing.check_closest_first(self) {
  // The gap from each waiting drop to the closest frozen one.
  var nearest = List.filled(@drops.size, F64.infinity())
  for turn in 1..@drops.size {
    var closest = F64.infinity()
    for waiting in turn..@drops.size {
      gap = @gaps.between(@drops[turn - 1].row, @drops[waiting].row)
      nearest[waiting] = min(nearest[waiting], gap)
      closest = min(closest, nearest[waiting])
    }

    insist(is_at_most(@gap(@drops[turn]), closest), "drop {turn + 1} wasn't the closest")
  }
}

fn Viewing.check_needles(self) {
  (needles, scale) = (audience.needles(@page), audience.scale(@page))
  var drawn = 0
  for drop in @drops[1..] {
    (from, length) = (@drop(drop.seizer).center, scale * @gap(drop))

    // The ruler is over 240 pixels long, and its own rounding grows with what it measures.
    slack = blur + length * 0.005 / 240
    apart = distance(from, drop.center)
    insist(apart.is_near(length, slack), "row {drop.row} is {apart} pixels out, and not {length}")
    if length > 0
        and needles.get(drawn) is some(needle)
        and distance(needle.from, from) < blur
        and distance(needle.to, drop.center) < blur
        and needle.colour == drop.colour {
      drawn += 1
    } else {
      insist(length < blur, "row {drop.row} has no needle")
    }
  }

  insist(drawn == needles.size, "a needle joins no rows")
}

// In a small crystal, needles that leave one drop, or twins, or drops that are nearly as alike, are
// at least 10 degrees apart.
fn Viewing.check_angles(self) {
  if @drops.size > 20 { return }
  scale = audience.scale(@page)
  radius = @drops.map(drop => drop.radius).min() else panic("a poster has drops")

  // Each needle that reaches beyond a drop, by its rows, as it's seen from either end.
  rays = @drops
    .filter(drop => scale * @gap(drop) > radius)
    .flat_map(drop => copy [(drop.seizer, drop.row), (drop.row, drop.seizer)][..])
  for at, (from, to) in rays {
    for (other_from, other_to) in rays[..at] {
      if scale * @gaps.between(from, other_from) > radius { continue }
      degrees = audience.degrees_between(
        @drop(to).center - @drop(from).center,
        @drop(other_to).center - @drop(other_from).center,
      )
      insist(degrees >= 10, "the needles to rows {to} and {other_to} are {degrees} degrees apart")
    }
  }
}

fn Viewing.check_pair(self) {
  patter = audience.pair(@page).patter
  (first, second) = (integers_after(patter, "Rows ")[0], integers_after(patter, " and ")[0])
  gap = @gaps.between(first, second)
  marvel = if gap == 0 { "no gap at all" } else { "a gap of only {figure(patter, "only ", gap)}" }
  insist_on_words(words(@page, "pair"), [
    "THE INSEPARABLE PAIR",
    @table.name(first),
    "& {@table.name(second)}",
    "Rows {first} and {second}: {marvel}. No two are closer!",
  ])

  insist(first < second, "the Pair aren't two rows in the table's order")
  insist(@drop(first).seizer == second or @drop(second).seizer == first, "the Pair aren't joined")

  // The ice took the closest first, so no two rows are closer than its shortest needle.
  insist(@drops[1..].all(drop => is_at_most(gap, @gap(drop))), "two rows are closer than the Pair")
  @check_callout("THE PAIR", first, second)
}

fn Viewing.check_leap(self) {
  patter = audience.leap(@page).patter
  landing = @drop(integers_after(patter, "to row ")[0])
  (from, to, gap) = (landing.seizer, landing.row, @gap(landing))
  insist_on_words(words(@page, "leap"), [
    "THE DEATH-DEFYING LEAP",
    "from {@table.name(from)}",
    "to {@table.name(to)}",
    "Row {from} to row {to}: a gap of {figure(patter, "a gap of ", gap)}, without a net!",
  ])

  insist(from != to, "the Leap isn't a needle")
  insist(@drops.all(drop => is_at_most(@gap(drop), gap)), "a needle is longer than the Leap")
  @check_callout("THE LEAP", from, to)
}

fn Viewing.check_strangeness(self, last: Int, headline: Text, evidence: Text) {
  others = @drops[..@drops.size - 1].map(drop => @gaps.between(last, drop.row))
  nearest = others.filter(gap => gap > 0).min() else {
    expected = ["NOT STRANGE IN THE LEAST", "Every row has the same numbers."].map(line => "{line}")
    return insist_on_words([headline, evidence], expected)
  }

  rival = integers_after(evidence, "(row ")[0]
  gap = @gaps.between(last, rival)
  insist(gap > 0 and is_at_most(gap, nearest), "row {rival} isn't the most like the Last Drop")

  // Capitals can't tell t from T, so the column is known by its heading as it's written.
  column = @table.columns.find_where(name => evidence.starts_with("Its {name} is "))
    else fail Complaint { about: "no column is named by {evidence}" }
  heading = @table.columns[column]
  insist_on_words([headline], ["MADE STRANGE BY {unicode.upper(heading)}"])

  shares = List.filled_by(@table.columns.size, each => @gaps.share(last, rival, each))
  insist(shares.all(share => is_at_most(share, shares[column])), "another column is stranger")

  percent = integers_after(evidence, "That's ")[0]
  insist(F64(percent).is_near(100 * shares[column] / (gap * gap), 0.500001), "it isn't {percent}%")

  kin = if others.has(0) { "but its twins" } else { "of all" }
  expected = "Its {heading} is {@table.quote(last, column)}, against {@table.quote(rival, column)} "
    + "for the most alike {kin}, {@billing(rival)}. That's {percent}% of their difference!"
  insist_on_words([evidence], [expected])
}

fn Viewing.check_last_drop(self) {
  (finale, last) = (audience.finale(@page), @drops[@drops.size - 1].row)
  insist_on_words(
    [finale.opening, finale.title, finale.name],
    [
      "AND FINALLY, ALL THE WAY FROM ROW {last}",
      "THE LAST DROP TO FREEZE",
      unicode.upper(@table.name(last)),
    ],
  )

  @check_strangeness(last, finale.headline, finale.evidence)
  @check_callout("THE LAST DROP", last, last)
}

// A callout points halfway between two rows.
fn Viewing.check_callout(self, label: Str, first: Int, second: Int) {
  at = words(@page, "callouts").find_where(each => each == label)
    else fail Complaint { about: "nothing points out {label}" }
  hoop = within(@page, "callouts", "circle")[at]
  target = @drop(first).center.mix(@drop(second).center, 0.5)
  is_true = distance(hoop.circle().center, target) < blur
  insist(is_true, "the callout misses {label}")
}

fn Viewing.check_acts(self) {
  @check_callout("THE TAP", @drops[0].row, @drops[0].row)
  if @drops.size == 1 {
    insist(words(@page, "pair").is_empty() and words(@page, "leap").is_empty(), "one row has acts")
    return insist_on_words([audience.soloist(@page)], [unicode.upper(@table.name(@drops[0].row))])
  }

  @check_pair()
  @check_leap()
  @check_last_drop()
}

// A drop can't be seen if it's off the floor, or under a larger one.
fn Viewing.check_in_sight(self) {
  painted = audience.painted_drops(@page)
  for at in 1..painted.size {
    is_smaller = painted[at].radius < painted[at - 1].radius + blur
    insist(is_smaller, "row {painted[at].row} is painted over smaller drops")
  }

  floor = audience.floor(@page)
  for drop in @drops {
    reach = distance(drop.center, floor.center) + drop.radius
    insist(drop.radius > 0.5 and reach < floor.radius, "row {drop.row} is out of sight")
  }
}

// The small print admits each drop that's buried, and none that stands clear of the others' edges.
fn Viewing.check_hidden(self) {
  painted = audience.painted_drops(@page)
  least = audience.count_buried(painted, (corner, above) => above.covers(corner))
  most = audience.count_buried(painted, (corner, above) => {
    distance(corner, above.center) < 1.2 * above.radius + 4 * blur
  })

  text = audience.small_print(@page).replace(",", "")
  admitted = integers_after(text, "In the crush ").first() else 0
  insist(least <= admitted <= most, "it admits {admitted} hidden drops, and not {least} to {most}")
}

// Colour moves on from white to orchid, and never goes back to one that it has left.
fn Viewing.check_colours(self) {
  var colours = @drops.map(drop => drop.colour)
  colours.dedup()
  insist(colours[0] == "#ffffff", "the tapped drop isn't white")
  insist(@drops.size == 1 or colours.last() == "#eb7dff", "the Last Drop isn't orchid")
  insist(Set.of(colours).size == colours.size, "a colour comes back")
  insist(colours.size >= min(@drops.size, 300), "too many drops share a colour")
}

// From left to right, the swatches have the colours of evenly spaced drops, from first to last.
fn Viewing.check_colour_key(self) {
  swatches = within(@page, "colour-key", "path")
  insist(swatches.size == min(@drops.size, 60), "the key has {swatches.size} swatches")
  for at, swatch in swatches {
    left = swatches[0].left() + F64(at) * 620 / F64(swatches.size)
    insist(swatch.left().is_near(left, blur), "swatch {at + 1} is out of place")
    (steps, spans) = (at * (@drops.size - 1), max(swatches.size - 1, 1))
    nearby = @drops[steps / spans..steps.ceil_div(spans) + 1]
    insist(nearby.any(drop => drop.colour == swatch.fill()), "swatch {at + 1} is out of order")
  }
}

fn Viewing.check_ballyhoo(self, tapped: Int) {
  lines = words(@page, "")
  ribbon = "ALL FROZEN BY ONE TAP UPON {unicode.upper(@table.name(tapped))}"
  insist_on_words(lines.filter(line => line.starts_with("ALL FROZEN")), [ribbon])

  count = @table.usable_rows().size
  rosette = lines.find("STARRING") else fail Complaint { about: "there's no rosette" }
  noun: Text = if count == 1 { "DROP" } else { "DROPS" }
  insist_on_words(lines[rosette + 1..rosette + 3], [count.with_commas(), noun])
  insist(lines.has("COLOUR IS THE ORDER OF FREEZING, FIRST TO LAST"), "the key has no legend")
}

fn Viewing.check_admissions(self, text: Str) {
  left_out = @table.rows().filter(row => @table.flaw(row) is not none)
  if left_out.is_empty() {
    return insist(text.ends_with(" No row was left out."), "it has regrets")
  }

  sentences = text.trim_suffix(".").split_text(". With ").list()
  insist(integers_after(text.replace(",", ""), "left out ") == [left_out.size], "it miscounts")
  var admitted = List<Int>()
  for sentence in sentences[1..] {
    (reason, some(list)) = sentence.cut_text(": ") else fail Complaint { about: sentence }
    rows = left_out.filter(row => @table.flaw(row) == reason)
    if left_out.size <= 30 {
      insist_on_words(["{list}"], [rows.map(row => @billing(row)).join(", ")])
    } else {
      insist(audience.numbers_in_runs(list.cut(' ').1 else "") == rows, "other rows have {reason}")
    }

    admitted.extend(rows)
  }

  insist(admitted.sorted() == left_out, "the small print doesn't admit each row once")
}

fn Viewing.check_footnote(self, footnote: Str?) {
  filled = @table.rows().filter(row => @table.is_filled(row))
  insist(filled.is_empty() == (footnote is none), "it's wrong about whether rows were filled")
  var sentences = (footnote else return).trim_suffix(".").split_text(". ").list()
  for column, heading in @table.columns {
    rows = filled.filter(row => @table.is_hole(row, column))
    if rows.is_empty() { continue }
    opening = "{heading} is {@table.medians[column]} for "
    list = sentences.first()?.strip_prefix(opening)
      else fail Complaint { about: "it lacks {opening}" }
    if filled.size <= 30 {
      insist_on_words(["{list}"], [rows.map(row => @billing(row)).join(", ")])
    } else {
      insist(audience.numbers_in_runs(list.cut(' ').1 else "") == rows, "it isn't {opening}{rows}")
    }

    _ = sentences.remove(0)
  }

  insist(sentences.is_empty(), "it lists a column that has no holes")
}

fn Viewing.check_small_print(self) {
  text = audience.small_print(@page)
  var listed = @table.columns
  for column in @table.by_ratio { listed[column].add(" (by ratio)") }
  insist(text.contains("across {listed.join(", ")}. "), "it lists other columns")

  twins = @drops[1..].count(drop => @gap(drop) == 0)
  repeats = if twins == 0 { "A gap is" } else { twins.with_noun("row repeats", "rows repeat") }
  insist(text.contains("are nested. {repeats} "), "it miscounts the twins")
  (above, footnote) = text.cut_text(" * Filled with the column's median. ")
  @check_admissions(above)
  @check_footnote(footnote)

  bottom = @page[0].tag.get("viewBox")?.words().last()?.to_float() else 0
  lines = within(@page, "small-print", "text")
  insist(lines.all(line => line.number("y") < bottom - 28), "the small print runs off the poster")
}

// Fails with a complaint unless `image` is a true poster of `table`, tapped at that row's number.
pub fn judge(table: Table, tapped: Int, image: Str) {
  page = audience.elements(image)
  drops = audience.drops(page)
  var turns = Map<Int, Int>()
  for turn, drop in drops { turns[drop.row] = turn }
  viewing = Viewing { table, gaps: Gaps(table), page, drops, turns }
  viewing.check_captions(tapped)
  viewing.check_closest_first()
  viewing.check_needles()
  viewing.check_angles()
  viewing.check_in_sight()
  viewing.check_hidden()
  viewing.check_colours()
  viewing.check_colour_key()
  viewing.check_acts()
  viewing.check_ballyhoo(tapped)
  viewing.check_small_print()
}
