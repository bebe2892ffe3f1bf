// The key and the small print, which say how to read the crystal and what isn't in it.
import markup
import unicode/wrapping
import ./geometry { point }
import ./ice
import ./lettering { line }
import ./mention { Mention }
import ./paint
import ./phrase { Phrase, star }
import ./rows { LeftOut }
import ./sheet { RunOn, Sheet }
import ./show { Show }
import ./svg { Area, number }

// Returns the largest of 1, 2 or 5 times a power of ten that's at most `limit`.
fn round_gap(limit: F64) -> F64 {
  power = 10.0.pow(limit.log10().floor())
  power * if 5 * power <= limit { 5.0 } else if 2 * power <= limit { 2.0 } else { 1.0 }
}

// `scale` is the pixels in a gap of 1.
fn ruler(scale: F64, area: Area) -> Html {
  gap = round_gap(area.width / scale)
  left = area.middle(16) - point(gap * scale / 2, 0)
  bar = Area { left: left.x, top: left.y, width: gap * scale, height: 8 }
  parts = [
    svg.rectangle(bar, paint.gold),
    line(
      "A NEEDLE THIS LONG IS A GAP OF {gap.round_to(12)}",
      :gold,
      18,
      area.middle(56),
      area.width,
    ),
  ]

  "<g id='ruler'>{svg.lines(parts)}</g>"
}

fn colour_key(count: Size, area: Area) -> Html {
  swatches = min(count, 60)
  width = area.width / F64(swatches)
  parts = List.filled_by(swatches, swatch => {
    turn = if swatch == 0 { 0 } else { swatch * (count - 1) / (swatches - 1) }
    patch = Area { left: area.left + width * F64(swatch), top: area.top + 10, width, height: 20 }
    svg.rectangle(patch, ice.colour(turn, count).hex())
  })

  label =
    line("COLOUR IS THE ORDER OF FREEZING, FIRST TO LAST", :gold, 18, area.middle(56), area.width)
  "<g id='colour-key' shape-rendering='crispEdges'>{parts}</g>{label}"
}

pub const key_height = 96.0

pub fn key(count: Size, scale: F64, area: Area) -> Html {
  left = Area { ..area, left: area.left + 60, top: area.top + 16, width: area.width / 2 - 120 }
  svg.lines([
    svg.rectangle(area, paint.night),
    svg.border(area, paint.old_gold, 4),
    ruler(scale, left),
    colour_key(count, Area { ..left, left: left.left + area.width / 2 }),
  ])
}

// Writes rising numbers with their runs joined, as in "2, 5–9".
fn runs(numbers: [Int]) -> Text {
  var parts = List<Text>(), first = 0
  for at, last in numbers {
    if numbers.get(at + 1) == last + 1 { continue }
    parts.push(if at == first { "{last}" } else { "{numbers[first]}–{last}" })
    first = at + 1
  }

  parts.join(", ")
}

// In ems. No word may be too long for a line.
const longest_name = 40.0

fn brief(words: Str) -> Text { lettering.shorten(Phrase { words }, 1, longest_name) }

const most_named = 30

// Lists some of the `total` rows that a paragraph is about. If there are too many to name them all,
// it gives only their numbers.
fn list_rows<T>(
  rows: [T],
  total: Size,
  number_of: fn(T) -> Int,
  mention: fn(T) -> Mention,
) -> Text {
  if total <= most_named {
    return rows.map(row => mention(row).shortened(longest_name)).join(", ")
  }

  "{if rows.size == 1 { "row" } else { "rows" }} {runs(rows.map(row => number_of(row)))}"
}

fn mention_left_out(row: LeftOut) -> Mention {
  Mention { name: Phrase { words: row.name }, number: row.number }
}

fn admissions(left_out: [LeftOut]) -> List<Text> {
  if left_out.is_empty() { return ["No row was left out."] }
  var paragraphs: List<Text> = [
    "THE MANAGEMENT REGRETS that it left out {left_out.size.with_noun("row", "rows")}.",
  ]
  for reason, rows in left_out.group_by(row => row.flaw.description()) {
    listed = list_rows(rows, left_out.size, row => row.number, row => mention_left_out(row))
    paragraphs.push("With {brief(reason)}: {listed}.")
  }

  paragraphs
}

fn footnote(cast: Sheet) -> Text? {
  // These are positions and not rows, so that a wide row isn't copied for each of its holes.
  filled = List.filled_by(cast.rows.size, at => at).filter(at => cast.rows[at].is_filled())
  if filled.is_empty() { return none }
  var text = "{star} Filled with the column's median."
  for place, column in cast.columns {
    holes = filled.filter(at => cast.rows[at].entries[place].is_filled)
    first = holes.first() else continue
    median = cast.rows[first].entries[place].text
    listed = list_rows(holes, filled.size, at => cast.rows[at].number, at => Mention(cast.rows[at]))
    text.add(" {brief(column.heading)} is {brief(median)} for {listed}.")
  }

  text
}

fn mention_run_on(cast: Sheet, row: RunOn) -> Mention {
  name = cast.rows.first_where(usable => usable.number == row.number)?.billed_name()
    else Phrase { words: row.name else "the header" }
  Mention { name, number: row.number, lines: row.lines }
}

// A table can't say whether such a row is a long note, or a slip that has swallowed other rows.
fn run_on_warning(cast: Sheet) -> Text? {
  rows = cast.run_ons
  if rows.is_empty() { return none }
  listed = list_rows(rows, rows.size, row => row.number, row => mention_run_on(cast, row))
  "Quotes run {rows.size.with_noun("row", "rows")} over several lines of the file: {listed}."
}

fn method(cast: Sheet) -> Text {
  judged = cast.columns.map(column => {
    brief(column.heading) + if column.measure is :by_ratio { " (by ratio)" } else { "" }
  })

  var text = "A gap is the straight-line distance between two rows, in standard deviations, across "
    + "{judged.join(", ")}."
  if not cast.unjudged.is_empty() {
    text.add(" Not judged: {cast.unjudged.map(name => brief(name)).join(", ")}.")
  }

  text
}

fn reading(show: Show, hidden: Int) -> Text {
  var text = "Each hexagon is one row, and each needle is as long as the gap between its two rows. "
    + "Angles, widths, the spaces between branches and all gold in the ring are only for show. "
  if hidden > 0 {
    text.add("In the crush, {hidden.with_noun("drop", "drops")} may be hidden under others. ")
  }

  text.add("Twins and near twins are nested.")
  twins = show.drops[1..].count(drop => drop.bond.gap() == 0)
  if twins > 0 {
    text.add(" {twins.with_noun("row repeats", "rows repeat")} another's numbers.")
  }

  text
}

const type_size = 17.0
const leading = 25.0
const margin = 30.0

// The small print takes as many lines as it needs, and the poster grows to hold them.
pub data Notice { lines: List<Text> }

pub fn Notice.new(show: Show, hidden: Int, width: F64) -> Notice {
  var paragraphs: List<Text> = [reading(show, hidden), method(show.cast)]
  if show.cast.decimal is :comma { paragraphs.push("Commas are read as decimal marks.") }
  paragraphs.push(admissions(show.cast.left_out).join(" "))
  if footnote(show.cast) is some(note) { paragraphs.push(note) }
  if run_on_warning(show.cast) is some(warning) { paragraphs.push(warning) }
  Notice {
    lines: paragraphs.flat_map(paragraph => {
      wrapping.at_spaces(paragraph, width - 2 * margin, word => lettering.width(word, type_size))
    }),
  }
}

pub fn Notice.height(self) -> F64 { leading * F64(@lines.size) + margin }

pub fn Notice.draw(self, area: Area) -> Html {
  var parts = List<Html>()
  for at, text in @lines {
    baseline = area.middle(leading * F64(at + 1) + 8)
    parts.push("<text x='{number(baseline.x)}' y='{number(baseline.y)}'>{text}</text>")
  }

  """
    {svg.rectangle(area, paint.cream)}{svg.border(area, paint.old_gold, 4)}
    <g id='small-print' fill='{paint.ink}' font-size='{number(type_size)}' font-weight='normal' text-anchor='middle'>
    {svg.lines(parts)}</g>
    """
}
