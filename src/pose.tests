import /test/tables
import ./freeze { freeze }
import ./likeness { Likeness }
import ./sample
import ./sheet
import ./specimens { Points, likeness_of }

test "every needle is as long as its gap" (points: Points, choice: u8) {
  drops = freeze(likeness_of(points), Int(choice) % points.size)
  spots = pose(drops)
  for turn, drop in drops {
    expect distance(spots[turn], spots[drop.anchor]).is_near(drop.bond.gap(), 1e-9)
  }
}

test "even a needle that's too short to see isn't stretched" (seed: u64) {
  table = tables.made_up(seed, 40, 1 + Int(seed % 3))
  gaps = tables.Gaps(table)
  rows = table.usable_rows()
  drops = freeze(Likeness(rows.filter_map(row => table.values(row))), 0)
  spots = pose(drops)
  for turn, drop in drops {
    gap = gaps.between(rows[drop.row], rows[drops[drop.anchor].row])
    expect distance(spots[turn], spots[drop.anchor]).is_near(gap, 1e-12)
  }
}

test "drops share a spot only if their rows are the same" (points: Points, choice: u8) {
  drops = freeze(likeness_of(points), Int(choice) % points.size)
  spots = pose(drops)
  for turn, drop in drops {
    for other in 0..turn {
      are_twins = points[drop.row] == points[drops[other].row]
      expect (distance(spots[turn], spots[other]) < 1e-6) == are_twins
    }
  }
}

test "sixty needles from one drop each get their own direction" {
  rows = List.filled_by(61, row => List.filled_by(60, column => if row == column + 1 {
    1.0
  } else {
    0.0
  }))

  spots = pose(freeze(Likeness(rows), 0))
  for turn in 1..61 {
    for other in 1..turn { expect distance(spots[turn], spots[other]) > 0.1 }
  }
}

test "no needles cross in the first performance" {
  drops = freeze(Likeness(sheet.read(sample.table_text()).rows.map(row => row.values())), 0)
  spots = pose(drops)
  needles =
    List.filled_by(drops.size, turn => Segment { from: spots[drops[turn].anchor], to: spots[turn] })
  expect needles.all(needle => not needles.any(other => needle.crosses(other)))
}
