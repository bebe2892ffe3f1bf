// Spreads the ice from the tapped row. This is Prim's algorithm, so the crystal is the table's
// minimum spanning tree.
part proofs/joined

import ./likeness { Bond, Likeness, bonds_are_mutual }

// A crystal is a list of drops in the order that they froze, and a drop's place there is its turn.
// `anchor` is the turn of the drop that seized this one, and `bond` is the needle between them. The
// tapped drop is its own anchor.
pub data Drop { row: Size, anchor: Size, bond: Bond }

pub spec fn has_each_row_once(likeness: Likeness, drops: [Drop]) -> Bool {
  drops.size == likeness.size()
    and (every drop in drops { drop.row < likeness.size() })
    and (every row in 0..drops.size {
      any drop in drops { drop.row == row }
    })
    and (every a in 0..drops.size {
      every b in 0..a { drops[a].row != drops[b].row }
    })
}

// The bond between the drops at two turns.
pub spec fn between(likeness: Likeness, drops: [Drop], first: Int, second: Int) -> Bond {
  require 0 <= first < drops.size and drops[first].row < likeness.size()
  require 0 <= second < drops.size and drops[second].row < likeness.size()

  likeness.bond(drops[first].row, drops[second].row)
}

// The drop at `turn` holds its bond to one of the first `frozen` drops.
spec fn is_anchored(likeness: Likeness, drops: [Drop], turn: Int, frozen: Int) -> Bool {
  require 0 <= turn < drops.size and frozen <= drops.size
  require every drop in drops { drop.row < likeness.size() }

  drops[turn].anchor < frozen
    and drops[turn].bond == between(likeness, drops, drops[turn].anchor, turn)
}

// Each of the first `frozen` drops was seized by an earlier one, and at that moment no waiting drop
// was closer to any frozen one.
pub spec fn froze_closest_first(likeness: Likeness, drops: [Drop], frozen: Int) -> Bool {
  require frozen <= drops.size and every drop in drops { drop.row < likeness.size() }

  (every turn in 1..frozen { is_anchored(likeness, drops, turn, turn) })
    and every turn in 1..frozen {
      every earlier in 0..turn {
        every later in turn..drops.size {
          not between(likeness, drops, earlier, later).is_closer_than(drops[turn].bond)
        }
      }
    }
}

// Each drop from `from` on holds its closest bond to the first `frozen` drops.
spec fn hold_best_offers(likeness: Likeness, drops: [Drop], from: Int, frozen: Int) -> Bool {
  require 0 <= from and frozen <= drops.size and every drop in drops { drop.row < likeness.size() }

  (every waiting in from..drops.size { is_anchored(likeness, drops, waiting, frozen) })
    and every waiting in from..drops.size {
      every earlier in 0..frozen {
        not between(likeness, drops, earlier, waiting).is_closer_than(drops[waiting].bond)
      }
    }
}

fn find_closest(drops: [Drop], from: Size) -> Size {
  require from < drops.size
  claim from <= result < drops.size
  claim every turn in from..drops.size { not drops[turn].bond.is_closer_than(drops[result].bond) }

  var closest = from
  for turn in from + 1..drops.size {
    if drops[turn].bond.is_closer_than(drops[closest].bond) { closest = turn }
  }

  closest
}

// Moves the closest of the waiting drops to `turn`, which freezes it.
fn seize_closest(edit drops: List<Drop>, likeness: Likeness, turn: Size) {
  proved require 1 <= turn < drops.size and has_each_row_once(likeness, drops)
  proved require froze_closest_first(likeness, drops, turn)
  proved require hold_best_offers(likeness, drops, turn, turn)
  claim has_each_row_once(likeness, drops) and drops[0] == (old drops)[0]
  claim froze_closest_first(likeness, drops, turn + 1)
  claim hold_best_offers(likeness, drops, turn, turn)

  drops.swap(turn, find_closest(drops, turn))
}

spec fn after_offer(likeness: Likeness, drops: [Drop], turn: Size, waiting: Int) -> Drop {
  require turn < drops.size and 0 <= waiting < drops.size
  require every drop in drops { drop.row < likeness.size() }

  bond = between(likeness, drops, turn, waiting)
  is_better = waiting > turn and bond.is_closer_than(drops[waiting].bond)
  if is_better { Drop { row: drops[waiting].row, anchor: turn, bond } } else { drops[waiting] }
}

// Offers the drop that has just frozen as an anchor to all those still waiting.
fn offer_anchor(edit drops: List<Drop>, likeness: Likeness, turn: Size) {
  proved require turn < drops.size and every drop in drops { drop.row < likeness.size() }
  claim drops.size == (old drops).size
  claim every at in 0..drops.size { drops[at] == after_offer(likeness, old drops, turn, at) }

  for waiting in turn + 1..drops.size {
    row = drops[waiting].row
    bond = likeness.bond(drops[turn].row, row)
    if bond.is_closer_than(drops[waiting].bond) {
      drops[waiting] = Drop { row, anchor: turn, bond }
    }
  }
}

pub fn freeze(likeness: Likeness, tapped: Size) -> List<Drop> {
  require tapped < likeness.size()
  claim has_each_row_once(likeness, result) and result[0].row == tapped
  claim froze_closest_first(likeness, result, result.size)

  // The drops before `turn` are frozen, and each of the rest holds its closest bond to one of them.
  var drops = List<Drop>()
  for row in 0..likeness.size() {
    invariant every at in 0..row {
      drops[at] == Drop { row: at, anchor: 0, bond: likeness.bond(tapped, at) }
    }

    drops.push(Drop { row, anchor: 0, bond: likeness.bond(tapped, row) })
  }

  drops.swap(0, tapped)
  for turn in 1..drops.size {
    invariant has_each_row_once(likeness, drops) and drops[0].row == tapped  // No row is lost.
    invariant froze_closest_first(likeness, drops, turn)  // The ice so far is right.
    invariant hold_best_offers(likeness, drops, turn, turn)

    seize_closest(edit drops, likeness, turn)
    offer_anchor(edit drops, likeness, turn)
  }

  drops
}

pub spec fn has_needle(drops: [Drop], bond: Bond) -> Bool {
  any turn in 1..drops.size { drops[turn].bond == bond }
}
