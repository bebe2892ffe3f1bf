// Finds the discoveries that the poster bills.
import ./freeze { Drop, between }
import ./show { Show }

// What set the last drop apart from its `rival`, the most alike row that isn't its twin. `share` is
// the column's part of their squared gap, from 0 to 1.
pub data Oddity { rival: Size, column: Size, share: F64 }

// Drops are given by their turns, and a needle by the turn of the drop that it seized.
pub data Acts { pair: Size, leap: Size, last: Size, oddity: Oddity? }

fn shortest_needle(drops: [Drop]) -> Size {
  require drops.size > 1
  claim 1 <= result < drops.size
  claim every turn in 1..drops.size { not drops[turn].bond.is_closer_than(drops[result].bond) }

  var shortest: Size = 1
  for turn in 2..drops.size {
    if drops[turn].bond.is_closer_than(drops[shortest].bond) { shortest = turn }
  }

  shortest
}

fn longest_needle(drops: [Drop]) -> Size {
  require drops.size > 1
  claim 1 <= result < drops.size
  claim every turn in 1..drops.size { not drops[result].bond.is_closer_than(drops[turn].bond) }

  var longest: Size = 1
  for turn in 2..drops.size {
    if drops[longest].bond.is_closer_than(drops[turn].bond) { longest = turn }
  }

  longest
}

pub spec fn is_largest(shares: [F64], column: Size) -> Bool {
  column < shares.size and every share in shares { not (share > shares[column]) }
}

// Returns none if every row is the same.
fn find_oddity(show: Show, last: Size) -> Oddity? {
  require 1 <= last < show.drops.size
  claim if show.drops[last].bond.gap() != 0 { result?.rival == show.drops[last].anchor }
  claim if result is some(oddity) {
    oddity.rival < last
      and is_largest(
        show.likeness.shares(show.drops[last].row, show.drops[oddity.rival].row),
        oddity.column,
      )
  }

  // Twins freeze straight after each other, so the first of them has the needle that they share.
  var turn = last
  while turn > 0 and show.drops[turn].bond.gap() == 0 {
    invariant turn <= last and (turn == last or show.drops[last].bond.gap() == 0)

    turn = show.drops[turn].anchor
  }

  if turn == 0 { return none }

  rival = show.drops[turn].anchor
  shares = show.likeness.shares(show.drops[last].row, show.drops[rival].row)
  column = shares.find_max_by(share => share) else panic("a gap has a column")
  Oddity { rival, column, share: shares[column] / shares.sum() }
}

// Returns none for a table of one row, which has no needles.
pub fn find(show: Show) -> Acts? {
  claim (result is none) == (show.drops.size < 2)
  claim if result is some(acts) {
    1 <= acts.pair < show.drops.size
      and 1 <= acts.leap < show.drops.size
      and acts.last == show.drops.size - 1
  }

  // No two rows are more alike than the Pair, whether or not a needle joins them.
  claim if result is some(acts) {
    every later in 1..show.drops.size {
      every earlier in 0..later {
        show.drops[acts.pair].bond.strain
          <= between(show.likeness, show.drops, earlier, later).strain
      }
    }
  }

  // No needle is longer than the Leap.
  claim if result is some(acts) {
    every drop in show.drops[1..] { drop.bond.strain <= show.drops[acts.leap].bond.strain }
  }

  // Unless the Last Drop has a twin, its rival is the most alike of all the other rows.
  claim if result is some(acts) and show.drops[acts.last].bond.gap() != 0 {
    acts.oddity is some(oddity) and oddity.rival < acts.last and every other in 0..acts.last {
      between(show.likeness, show.drops, oddity.rival, acts.last).strain
        <= between(show.likeness, show.drops, other, acts.last).strain
    }
  }

  // No column has a larger share of their gap than the one that's billed.
  claim if result is some(acts) and acts.oddity is some(oddity) {
    (last_row, rival_row) = (show.drops[acts.last].row, show.drops[oddity.rival].row)
    is_largest(show.likeness.shares(last_row, rival_row), oddity.column)
  }

  // Of equal gaps, the Pair has the first in the table, and the Leap has the last needle's.
  claim if result is some(acts) {
    every later in 1..show.drops.size {
      not show.drops[acts.leap].bond.is_closer_than(show.drops[later].bond)
        and every earlier in 0..later {
          not between(show.likeness, show.drops, earlier, later)
            .is_closer_than(show.drops[acts.pair].bond)
        }
    }
  }

  if show.drops.size < 2 { return none }
  last = show.drops.size - 1
  Acts {
    pair: shortest_needle(show.drops),
    leap: longest_needle(show.drops),
    last,
    oddity: find_oddity(show, last),
  }
}
