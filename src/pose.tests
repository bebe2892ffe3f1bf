import random
import /test/audience { degrees_between, elements }
import /test/tables
import ./freeze { freeze }
import ./likeness { Bond }
import ./poster
import ./sample
import ./sheet
import ./specimens { Points, likeness_of, plain_likeness, show_of }

test "every needle is as long as its gap" (points: Points, choice: u8) {
  drops = freeze(likeness_of(points), Int(choice) % points.size)
  spots = pose(drops)
  for turn, drop in drops {
    expect distance(spots[turn], spots[drop.anchor]).is_near(drop.bond.gap(), 1e-9)
  }
}

test "even a needle that's too short to see isn't stretched" (seed: u64) {
  table = tables.made_up(seed, 40, 1 + Int(seed % 3))
  gaps = tables.Gaps(table)
  rows = table.usable_rows()
  drops = freeze(plain_likeness(rows.filter_map(row => table.values(row))), 0)
  spots = pose(drops)
  for turn, drop in drops {
    gap = gaps.between(rows[drop.row], rows[drops[drop.anchor].row])
    expect distance(spots[turn], spots[drop.anchor]).is_near(gap, 1e-12)
  }
}

test "drops share a spot only if their rows are the same" (points: Points, choice: u8) {
  drops = freeze(likeness_of(points), Int(choice) % points.size)
  spots = pose(drops)
  for turn, drop in drops {
    for other in 0..turn {
      are_twins = points[drop.row] == points[drops[other].row]
      expect (distance(spots[turn], spots[other]) < 1e-6) == are_twins
    }
  }
}

// Makes a crystal of any shape, often with one busy drop, in which some drops are twins or near
// twins.
fn any_crystal(edit rng: random.Rng, size: Size) -> List<Drop> {
  gaps = [1.0, 1 + rng.float() / 2, 0.0, 0.001, 2.0, 1 + 4 * rng.float()]
  (hub, pull, variety) = (rng.below(3), rng.float().sqrt(), 1 + rng.below(gaps.size))
  List.filled_by(size, turn => {
    anchor = if turn == 0 {
      0
    } else if rng.chance(pull) {
      min(hub, turn - 1)
    } else {
      rng.below(turn)
    }

    gap = if turn == 0 { 0.0 } else { gaps[rng.below(variety)] }
    Drop { row: turn, anchor, bond: Bond { strain: (gap * gap).bits(), low: anchor, high: turn } }
  })
}

// Needles meet if they have ends in the same family, which is a drop with its twins and near twins.
fn expect_needles_apart(drops: [Drop]) {
  spots = pose(drops)
  var families = List<Size>(), rays = List<(Size, Point)>()
  for turn, drop in drops {
    if turn > 0 and drop.bond.gap() < 0.01 {
      families.push(families[drop.anchor])
      continue
    }

    families.push(turn)
    if turn == 0 { continue }
    rays.push((families[drop.anchor], spots[turn] - spots[drop.anchor]))
    rays.push((turn, spots[drop.anchor] - spots[turn]))
  }

  for at, (family, ray) in rays {
    for (other_family, other_ray) in rays[..at] {
      if family == other_family { expect degrees_between(ray, other_ray) >= 10 }
    }
  }
}

test "in any crystal of up to 20 drops, needles that meet are 10 degrees apart" (seed: u64) {
  var rng = random.new(seed)
  for size in 3..=20 { expect_needles_apart(any_crystal(edit rng, size)) }
}

test "in a small crystal, needles meet across any gap at which two drops would touch" (
  points: Points,
  choice: u8,
) {
  show = show_of(copy points.first_items(small_crystal), choice)
  longest_chain = measure_longest_chain(survey(show.drops))
  if longest_chain == 0 { return }
  page = elements(poster.draw(show))
  radius = audience.drops(page).map(drop => drop.radius).min() else panic("a poster has drops")
  expect touching * longest_chain * audience.scale(page) > 2 * radius
}

test "nineteen needles from one drop are 10 degrees apart, whichever drop is tapped" {
  rows = List.filled_by(20, row => List.filled_by(19, column => F64(Int(row == column))))
  expect_needles_apart(freeze(plain_likeness(rows), each(0..20)))
}

test "sixty needles from one drop each get their own direction" {
  rows = List.filled_by(61, row => List.filled_by(60, column => if row == column + 1 {
    1.0
  } else {
    0.0
  }))

  spots = pose(freeze(plain_likeness(rows), 0))
  for turn in 1..61 {
    for other in 1..turn { expect distance(spots[turn], spots[other]) > 0.1 }
  }
}

test "no needles cross in the first performance" {
  drops = freeze(plain_likeness(sheet.read(sample.table_text()).rows.map(row => row.values())), 0)
  spots = pose(drops)
  needles =
    List.filled_by(drops.size, turn => Segment { from: spots[drops[turn].anchor], to: spots[turn] })
  expect needles.all(needle => not needles.any(other => needle.crosses(other)))
}
