// Holds a finished poster to the rules, knowing only its SVG and the table that a test wrote. Where
// gaps are within rounding of each other it accepts either, since the tie rule is proved.
import /src/geometry { distance }
import ./audience { Drop, Element }
import ./tables { Gaps, Table }

pub data Complaint { about: Text }

fn insist(is_true: Bool, about: Str) {
  if not is_true { fail Complaint { about } }
}

fn insist_on_words(printed: [Text], expected: [Text]) {
  insist(printed == expected, "it says {printed}, and not {expected}")
}

// Allows for rounding, which is coarse just above the smallest gap that counts.
fn is_at_most(gap: F64, limit: F64) -> Bool { gap <= limit * (1 + 1e-9) + 1e-160 }

// Coordinates are written to a hundredth of a pixel.
const blur = 0.02

// `turns` has the place of each row among the drops.
type Viewing {
  table: read Table,
  gaps: Gaps,
  page: List<Element>,
  drops: List<Drop>,
  turns: Map<Int, Int>,
}

fn Viewing.gap(self, drop: Drop) -> F64 { @gaps.between(drop.seizer, drop.row) }
fn Viewing.drop(self, row: Int) -> read Drop { @drops[@turns[row]] }
fn Viewing.billing(self, row: Int) -> Text { "{@table.name(row)} (row {row})" }

fn Viewing.check_captions(self, tapped: Int) {
  rows = @drops.map(drop => drop.row).sorted()
  insist(rows == @table.usable_rows(), "the drops aren't the usable rows, once each")
  insist_on_words([@drops[0].caption], ["{@billing(tapped)}: tapped"])
  for turn in 1..@drops.size {
    drop = @drops[turn]
    insist(@turns[drop.seizer] < turn, "row {drop.row} was seized by one that hadn't frozen")
    expected = "{@billing(drop.row)}: drop {turn + 1}, seized by {@billing(drop.seizer)}"
    insist_on_words([drop.caption], [expected])
  }
}

fn Viewing.check_closest_first(self) {
  // The gap from each waiting drop to the closest frozen one.
  var nearest = List.filled(@drops.size, F64.infinity())
  for turn in 1..@drops.size {
    var closest = F64.infinity()
    for waiting in turn..@drops.size {
      gap = @gaps.between(@drops[turn - 1].row, @drops[waiting].row)
      nearest[waiting] = min(nearest[waiting], gap)
      closest = min(closest, nearest[waiting])
    }

    insist(is_at_most(@gap(@drops[turn]), closest), "drop {turn + 1} wasn't the closest")
  }
}

fn Viewing.check_needles(self) {
  (needles, scale) = (audience.needles(@page), audience.scale(@page))
  var drawn = 0
  for drop in @drops[1..] {
    (from, length) = (@drop(drop.seizer).center, scale * @gap(drop))

    // The ruler is over 240 pixels long, and its own rounding grows with what it measures.
    slack = blur + length * 0.005 / 240
    apart = distance(from, drop.center)
    insist(apart.is_near(length, slack), "row {drop.row} is {apart} pixels out, and not {length}")
    if length > 0
        and needles.get(drawn) is some(needle)
        and distance(needle.from, from) < blur
        and distance(needle.to, drop.center) < blur
        and needle.colour == drop.colour {
      drawn += 1
    } else {
      insist(length < blur, "row {drop.row} has no needle")
    }
  }

  insist(drawn == needles.size, "a needle joins no rows")
}

// Fails with a complaint unless `image` is a true poster of `table`, tapped at that row's number.
pub fn judge(table: Table, tapped: Int, image: Str) {
  page = audience.elements(image)
  drops = audience.drops(page)
  var turns = Map<Int, Int>()
  for turn, drop in drops { turns[drop.row] = turn }
  viewing = Viewing { table, gaps: Gaps(table), page, drops, turns }
  viewing.check_captions(tapped)
  viewing.check_closest_first()
  viewing.check_needles()
}
