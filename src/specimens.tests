// Small tables for generated tests. They have few values, so that ties and twins are common.
import ./likeness { Likeness, Measure }
import ./show { Show }
import ./stagehands { show_for }

type Value = Int where 0 <= it <= 4
pub type Points = List<(Value, Value)> where 1 <= it.size <= 24

// Measures rows in which no column is judged by ratio.
pub fn plain_likeness(rows: [List<F64>]) -> Likeness {
  Likeness(rows, List.filled(rows[0].size, Measure.plain))
}

pub fn likeness_of(points: Points) -> Likeness {
  plain_likeness(points.map(((x, y)) => copy [F64(x), F64(y * y)][..]))
}

pub fn show_of(points: Points, choice: u8) -> Show {
  var text = "name,x,y\n"
  for at, (x, y) in points { text.add("drop{at},{x},{y * y}\n") }
  show_for(text, tap: :number(2 + Int(choice) % points.size))
}
