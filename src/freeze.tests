import ./specimens { Points, likeness_of, plain_likeness }

test "the ice takes the drop most like any that's frozen, not just the latest" {
  drops = freeze(plain_likeness([[0.0], [10.0], [12.0], [7.0], [30.0]]), 1)
  expect drops.map(drop => drop.row) == [1, 2, 3, 0, 4]
  expect drops.map(drop => drops[drop.anchor].row) == [1, 1, 1, 3, 2]
}

// Follows the spec's words, and tries every frozen row against every other at each step. It returns
// each row with the one that seized it.
fn slow_freeze(likeness: Likeness, tapped: Size) -> List<(Size, Size)> {
  var seized: List<(Size, Size)> = [(tapped, tapped)]
  loop {
    var offers = List<(Size, Size)>()
    for row in 0..likeness.size() {
      if seized.any(pair => pair.0 == row) { continue }
      for (frozen, _) in seized { offers.push((row, frozen)) }
    }

    best = offers.min_by(((row, frozen)) => {
      (likeness.shares(row, frozen).sum(), min(row, frozen), max(row, frozen))
    }) else return seized

    seized.push(best)
  }
}

test "freezing matches a slow model" (points: Points, choice: u8) {
  likeness = likeness_of(points)
  tapped = Int(choice) % points.size
  drops = freeze(likeness, tapped)
  expect drops.map(drop => (drop.row, drops[drop.anchor].row)) == slow_freeze(likeness, tapped)
}

fn joined_rows(drops: [Drop]) -> Set<(Size, Size)> {
  Set.of(drops[1..].map(drop => {
    (min(drop.row, drops[drop.anchor].row), max(drop.row, drops[drop.anchor].row))
  }))
}

test "the same rows stay joined whichever is tapped" (points: Points) {
  likeness = likeness_of(points)
  for tapped in 1..points.size {
    expect joined_rows(freeze(likeness, tapped)) == joined_rows(freeze(likeness, 0))
  }
}
