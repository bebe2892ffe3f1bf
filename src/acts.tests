import ./sample
import ./specimens { Points, show_of }
import ./stagehands { show_for }

fn acts_of(show: Show) -> Acts { find(show) else panic("there should be acts") }

fn ends(show: Show, turn: Size) -> List<Text> {
  [show.row(show.drops[turn].anchor).name, show.row(turn).name].sorted()
}

test "the acts of a small table" {
  show = show_for("n,same,x\na,7,0\nb,7,1\nc,7,50\nd,7,53\ne,7,60\n")
  acts = acts_of(show)
  expect ends(show, acts.pair) == ["a", "b"] and ends(show, acts.leap) == ["b", "c"]
  expect show.row(acts.last).name == "e"
  expect acts.oddity == Oddity { rival: 3, column: 1, share: 1 }
}

test "of equal gaps, the Pair has the first and the Leap the last, whichever row is tapped" {
  show = show_for("n,x\na,1\nb,2\nc,3\nd,4\n", tap: :number(each(2..=5)))
  expect ends(show, acts_of(show).pair) == ["a", "b"]
  expect ends(show, acts_of(show).leap) == ["c", "d"]
}

test "decimals that are equally far apart on paper are told apart by rounding, for any tap alike" {
  show = show_for("n,x\na,0.1\nb,0.2\nc,0.3\n", tap: :number(each(2..=4)))
  expect ends(show, acts_of(show).pair) == ["b", "c"]
  expect ends(show, acts_of(show).leap) == ["a", "b"]
}

test "the odd column is judged in standard deviations, not in its own units" {
  show = show_for("grams,legs\n1000,4\n2000,4\n3000,4\n3500,6\n")
  expect acts_of(show).oddity?.column == 1
}

test "of columns with equal shares, the first is billed" {
  expect acts_of(show_for("x,y\n0,0\n1,1\n")).oddity == Oddity { rival: 0, column: 0, share: 0.5 }
}

test "one row has no acts, and rows that are all the same have no odd column" {
  expect find(show_for("x\n1\n")) is none
  expect acts_of(show_for("x\n1\n1\n1\n", tap: :number(each(2, 3, 4)))).oddity is none
}

test "the acts hold up against every pair of rows" (points: Points, choice: u8) {
  show = show_of(points, choice)
  acts = find(show) else return
  gap = show.drops[acts.pair].bond.gap()
  for first in 0..points.size {
    for second in 0..first { expect gap <= show.likeness.bond(first, second).gap() }
  }

  expect show.drops.all(drop => drop.bond.gap() <= show.drops[acts.leap].bond.gap())

  last = show.drops[acts.last].row
  gaps = List.filled_by(points.size, row => show.likeness.bond(last, row).gap())
  expect acts.oddity.map(oddity => gaps[show.drops[oddity.rival].row])
    == gaps.filter(each => each > 0).min()
}

test "the first performance has three different acts" {
  show = show_for(sample.table_text())
  acts = acts_of(show)
  expect ends(show, acts.pair) == ["Pip Tuppence", "Pop Tuppence"]
  expect show.row(acts.last).name == "Baron von Splat" and acts.leap != acts.last
  expect acts.oddity.map(oddity => show.cast.columns[oddity.column].heading) == "custard pies"
}
