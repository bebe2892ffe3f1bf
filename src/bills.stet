// Bills the acts, in red and gold.
import markup
import unicode
import ./acts { Acts }
import ./geometry { point }
import ./lettering { line, phrase_line }
import ./mention { Mention }
import ./ornament
import ./paint
import ./phrase { Phrase }
import ./show { Show }
import ./svg { Area }

// No other type on the poster may be as large as this.
const top_billing = 124.0

// Writes a gap to three significant figures.
pub fn figure(gap: F64) -> Text {
  if gap == 0 { return "0" }
  power = gap.log10().floor().to_int() else panic("a gap is finite")
  rounded = (gap / 10.0.powi(power - 2)).round()
  (digits, exponent) = if rounded == 1000 { (100.0, power + 1) } else { (rounded, power) }
  if exponent < -6 { return "{(digits / 100).to_fixed(2)}e{exponent}" }
  (digits * 10.0.powi(exponent - 2)).to_fixed(max(2 - exponent, 0))
}

pub fn tapped(show: Show, area: Area) -> Html {
  words = show.row(0).billed_name().in_capitals().after("ALL FROZEN BY ONE TAP UPON ")
  svg.lines([
    ornament.ribbon(area),
    phrase_line(words, :gold, 40, area.middle(51), area.width - 50),
  ])
}

// The words on a card for two performers.
data Duet { title: Str, first: Phrase, second: Phrase, patter: Text }

fn card(id: Str, duet: Duet, area: Area) -> Html {
  room = area.width - 70
  parts = [
    ornament.placard(area, paint.cream, paint.red),
    line(duet.title, :red_wood, 54, area.middle(78), room),
    phrase_line(duet.first, :red, 36, area.middle(130), room),
    phrase_line(duet.second, :red, 36, area.middle(172), room),
    line(duet.patter, :ink, 20, area.middle(208), room),
  ]

  "<g class='{id}'>{svg.lines(parts)}</g>"
}

fn pair(show: Show, turn: Size) -> Duet {
  drop = show.drops[turn]
  (first, second) = (show.cast.rows[drop.bond.low], show.cast.rows[drop.bond.high])
  gap = drop.bond.gap()
  marvel = if gap == 0 { "no gap at all" } else { "a gap of only {figure(gap)}" }
  Duet {
    title: "THE INSEPARABLE PAIR",
    first: first.billed_name(),
    second: second.billed_name().after("& "),
    patter: "Rows {first.number} and {second.number}: {marvel}. No two are closer!",
  }
}

fn leap(show: Show, turn: Size) -> Duet {
  drop = show.drops[turn]
  (from, to) = (show.row(drop.anchor), show.row(turn))
  Duet {
    title: "THE DEATH-DEFYING LEAP",
    first: from.billed_name().after("from "),
    second: to.billed_name().after("to "),
    patter: "Row {from.number} to row {to.number}: a gap of {figure(drop.bond.gap())}, without a net!",
  }
}

// Quotes one of two numbers that share `spare` ems. Neither is cut unless they can't both fit.
fn quote(number: Phrase, beside: Phrase, spare: F64) -> Text {
  lettering.shorten(number, 1, max(spare / 2, spare - lettering.width(beside.text(), 1)))
}

// The heading and the rival's name each get this many ems of the evidence.
const name_room = 22.0

// Returns a headline for the column that set the last drop apart, and the evidence, which has to
// fit in `ems`.
fn strangeness(show: Show, found: Acts, ems: F64) -> (Text, Text) {
  oddity = found.oddity else return ("NOT STRANGE IN THE LEAST", "Every row has the same numbers.")
  (last, rival) = (show.row(found.last), show.row(oddity.rival))
  kin = if show.drops[found.last].bond.gap() == 0 { "but its twins" } else { "of all" }

  // Capitals can't tell t from T, so the evidence has the heading as it's written.
  heading = show.cast.columns[oddity.column].heading
  opening = "Its {lettering.shorten(Phrase { words: heading }, 1, name_room)} is"
  closing = "for the most alike {kin}, {Mention(rival).shortened(name_room)}. "
    + "That's {(100 * oddity.share).round()}% of their difference!"
  spare = (ems - lettering.width("{opening} , against  {closing}", 1)).floor()
  own = last.entries[oddity.column].billed_text()
  other = rival.entries[oddity.column].billed_text()
  (
    "MADE STRANGE BY {unicode.upper(heading)}",
    "{opening} {quote(own, other, spare)}, against {quote(other, own, spare)} {closing}",
  )
}

const evidence_size = 22.0

fn finale(show: Show, found: Acts, area: Area) -> Html {
  (last, room) = (show.row(found.last), area.width - 90)
  (headline, evidence) = strangeness(show, found, lettering.capacity(evidence_size, room))
  parts = [
    ornament.placard(area, paint.red, paint.gold),
    line("AND FINALLY, ALL THE WAY FROM ROW {last.number}", :cream, 26, area.middle(60), room),
    line("THE LAST DROP TO FREEZE", :gold_wood, top_billing - 10, area.middle(168), room),
    phrase_line(last.billed_name().in_capitals(), :cream_wood, top_billing, area.middle(292), room),
    line(headline, :gold, 46, area.middle(360), room - 140),
    line(evidence, :cream, evidence_size, area.middle(400), room),
    ornament.star(area.middle(344) - point(room / 2 - 28, 0), 24, paint.gold),
    ornament.star(area.middle(344) + point(room / 2 - 28, 0), 24, paint.gold),
  ]

  "<g class='last'>{svg.lines(parts)}</g>"
}

fn solo(show: Show, area: Area) -> Html {
  (only, room) = (show.row(0), area.width - 90)
  parts = [
    ornament.placard(area, paint.red, paint.gold),
    line("THE FIRST AND", :gold, 60, area.middle(170), room),
    line("LAST DROP TO FREEZE", :gold_wood, top_billing - 10, area.middle(300), room),
    phrase_line(only.billed_name().in_capitals(), :cream_wood, top_billing, area.middle(440), room),
    line(
      "The Pair and the Leap are cancelled, for want of a second row.",
      :cream,
      30,
      area.middle(560),
      room,
    ),
  ]

  "<g class='last'>{svg.lines(parts)}</g>"
}

pub const height = 700.0

pub fn draw(show: Show, found: Acts?, area: Area) -> Html {
  billed = found else return solo(show, area)
  left = Area { ..area, width: area.width / 2 - 12, height: 240 }
  right = Area { ..left, left: area.left + area.width / 2 + 12 }
  svg.lines([
    card("pair", pair(show, billed.pair), left),
    card("leap", leap(show, billed.leap), right),
    finale(show, billed, Area { ..area, top: area.top + 264, height: height - 264 }),
  ])
}
