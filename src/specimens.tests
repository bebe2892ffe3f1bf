// Small tables for generated tests. They have few values, so that ties and twins are common.
import ./likeness { Likeness }

type Value = Int where 0 <= it <= 4
pub type Points = List<(Value, Value)> where 1 <= it.size <= 24

pub fn likeness_of(points: Points) -> Likeness {
  Likeness(points.map(((x, y)) => copy [F64(x), F64(y * y)][..]))
}
