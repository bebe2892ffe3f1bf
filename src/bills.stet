// Bills the acts, in red and gold.
import markup
import unicode
import ./acts { Acts }
import ./geometry { point }
import ./lettering { line }
import ./ornament
import ./paint
import ./rows { Entry, Row }
import ./show { Show }
import ./svg { Area }

// No other type on the poster may be as large as this.
const top_billing = 124.0

// Writes a gap to three significant figures.
pub fn figure(gap: F64) -> Text {
  if gap == 0 { return "0" }
  power = gap.log10().floor().to_int() else panic("a gap is finite")
  rounded = (gap / 10.0.powi(power - 2)).round()
  (digits, exponent) = if rounded == 1000 { (100.0, power + 1) } else { (rounded, power) }
  if exponent < -6 { return "{(digits / 100).to_fixed(2)}e{exponent}" }
  (digits * 10.0.powi(exponent - 2)).to_fixed(max(2 - exponent, 0))
}

pub fn tapped(show: Show, area: Area) -> Html {
  row = show.row(0)
  words = "ALL FROZEN BY ONE TAP UPON {unicode.upper(row.name)}"
  svg.lines([
    ornament.ribbon(area),
    line(words, :gold, 40, area.middle(51), area.width - 50, row.mark()),
  ])
}

// A line that ends with a row's name, and the mark that follows it.
data Credit { words: Text, mark: Text }

fn credit(lead: Str, row: Row) -> Credit { Credit { words: lead + row.name, mark: row.mark() } }

// The words on a card for two performers.
data Duet { title: Str, first: Credit, second: Credit, patter: Text }

fn card(id: Str, duet: Duet, area: Area) -> Html {
  room = area.width - 70
  parts = [
    ornament.placard(area, paint.cream, paint.red),
    line(duet.title, :red_wood, 54, area.middle(78), room),
    line(duet.first.words, :red, 36, area.middle(130), room, duet.first.mark),
    line(duet.second.words, :red, 36, area.middle(172), room, duet.second.mark),
    line(duet.patter, :ink, 20, area.middle(208), room),
  ]

  "<g class='{id}'>{svg.lines(parts)}</g>"
}

fn pair(show: Show, turn: Size) -> Duet {
  drop = show.drops[turn]
  (first, second) = (show.cast.rows[drop.bond.low], show.cast.rows[drop.bond.high])
  gap = drop.bond.gap()
  marvel = if gap == 0 { "no gap at all" } else { "a gap of only {figure(gap)}" }
  Duet {
    title: "THE INSEPARABLE PAIR",
    first: credit("", first),
    second: credit("& ", second),
    patter: "Rows {first.number} and {second.number}: {marvel}. No two are closer!",
  }
}

fn leap(show: Show, turn: Size) -> Duet {
  drop = show.drops[turn]
  (from, to) = (show.row(drop.anchor), show.row(turn))
  Duet {
    title: "THE DEATH-DEFYING LEAP",
    first: credit("from ", from),
    second: credit("to ", to),
    patter: "Row {from.number} to row {to.number}: a gap of {figure(drop.bond.gap())}, without a net!",
  }
}

// Quotes one of two numbers that share `spare` ems. Neither is cut unless they can't both fit.
fn quote(entry: Entry, beside: Entry, spare: F64) -> Text {
  room = max(spare / 2, spare - lettering.width(beside.text + beside.mark(), 1))
  lettering.shorten(entry.text, 1, room, entry.mark())
}

// Returns a headline for the column that set the last drop apart, and the evidence, which has to
// fit in `ems`.
fn strangeness(show: Show, found: Acts, ems: F64) -> (Text, Text) {
  oddity = found.oddity else return ("NOT STRANGE IN THE LEAST", "Every row has the same numbers.")
  (last, rival) = (show.row(found.last), show.row(oddity.rival))
  kin = if show.drops[found.last].bond.gap() == 0 { "but its twins" } else { "of all" }

  // Capitals can't tell t from T, so the evidence has the heading as it's written.
  heading = show.cast.columns[oddity.column].heading
  opening = "Its {lettering.shorten(heading, 1, 22)} is"
  closing = "for the most alike {kin}, {lettering.shorten(rival.name, 1, 22, rival.mark())} (row {rival.number}). "
    + "That's {(100 * oddity.share).round()}% of their difference!"
  spare = (ems - lettering.width("{opening} , against  {closing}", 1)).floor()
  (own, other) = (last.entries[oddity.column], rival.entries[oddity.column])
  (
    "MADE STRANGE BY {unicode.upper(heading)}",
    "{opening} {quote(own, other, spare)}, against {quote(other, own, spare)} {closing}",
  )
}

const evidence_size = 22.0

fn finale(show: Show, found: Acts, area: Area) -> Html {
  (last, room) = (show.row(found.last), area.width - 90)
  (headline, evidence) = strangeness(show, found, lettering.capacity(evidence_size, room))
  parts = [
    ornament.placard(area, paint.red, paint.gold),
    line("AND FINALLY, ALL THE WAY FROM ROW {last.number}", :cream, 26, area.middle(60), room),
    line("THE LAST DROP TO FREEZE", :gold_wood, top_billing - 10, area.middle(168), room),
    line(unicode.upper(last.name), :cream_wood, top_billing, area.middle(292), room, last.mark()),
    line(headline, :gold, 46, area.middle(360), room - 140),
    line(evidence, :cream, evidence_size, area.middle(400), room),
    ornament.star(area.middle(344) - point(room / 2 - 28, 0), 24, paint.gold),
    ornament.star(area.middle(344) + point(room / 2 - 28, 0), 24, paint.gold),
  ]

  "<g class='last'>{svg.lines(parts)}</g>"
}

fn solo(show: Show, area: Area) -> Html {
  (only, room) = (show.row(0), area.width - 90)
  parts = [
    ornament.placard(area, paint.red, paint.gold),
    line("THE FIRST AND", :gold, 60, area.middle(170), room),
    line("LAST DROP TO FREEZE", :gold_wood, top_billing - 10, area.middle(300), room),
    line(unicode.upper(only.name), :cream_wood, top_billing, area.middle(440), room, only.mark()),
    line(
      "The Pair and the Leap are cancelled, for want of a second row.",
      :cream,
      30,
      area.middle(560),
      room,
    ),
  ]

  "<g class='last'>{svg.lines(parts)}</g>"
}

pub const height = 700.0

pub fn draw(show: Show, found: Acts?, area: Area) -> Html {
  billed = found else return solo(show, area)
  left = Area { ..area, width: area.width / 2 - 12, height: 240 }
  right = Area { ..left, left: area.left + area.width / 2 + 12 }
  svg.lines([
    card("pair", pair(show, billed.pair), left),
    card("leap", leap(show, billed.leap), right),
    finale(show, billed, Area { ..area, top: area.top + 264, height: height - 264 }),
  ])
}
