// Spreads the ice from the tapped row. This is Prim's algorithm, so the crystal is the table's
// minimum spanning tree.
import ./likeness { Bond, Likeness }

// A crystal is a list of drops in the order that they froze, and a drop's place there is its turn.
// `anchor` is the turn of the drop that seized this one, and `bond` is the needle between them. The
// tapped drop is its own anchor.
pub data Drop { row: Size, anchor: Size, bond: Bond }

fn find_closest(drops: [Drop], from: Size) -> Size {
  var closest = from
  for turn in from + 1..drops.size {
    if drops[turn].bond.is_closer_than(drops[closest].bond) { closest = turn }
  }

  closest
}

// Offers the drop that has just frozen as an anchor to all those still waiting.
fn offer_anchor(edit drops: List<Drop>, likeness: Likeness, turn: Size) {
  for waiting in turn + 1..drops.size {
    row = drops[waiting].row
    bond = likeness.bond(drops[turn].row, row)
    if bond.is_closer_than(drops[waiting].bond) {
      drops[waiting] = Drop { row, anchor: turn, bond }
    }
  }
}

pub fn freeze(likeness: Likeness, tapped: Size) -> List<Drop> {
  require tapped < likeness.size()

  // The drops before `turn` are frozen, and each of the rest holds its closest bond to one of them.
  var drops = List<Drop>()
  for row in 0..likeness.size() {
    drops.push(Drop { row, anchor: 0, bond: likeness.bond(tapped, row) })
  }

  drops.swap(0, tapped)
  for turn in 1..drops.size {
    drops.swap(turn, find_closest(drops, turn))
    offer_anchor(edit drops, likeness, turn)
  }

  drops
}
