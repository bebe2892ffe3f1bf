// One performance: a table, and the crystal that grew from the row that was tapped.
import ./freeze { Drop, freeze, froze_closest_first, has_each_row_once }
import ./likeness { Likeness }
import ./sheet { Row, Sheet }

pub type Tap = first | name(Text) | number(Int)

pub type BadTap = unknown(Tap) | ambiguous(name: Text, numbers: List<Int>) | left_out(sheet.LeftOut)

pub fn BadTap.message(self) -> Text {
  match self {
    :unknown(:name(name)) => "no row is called \"{name}\" (try --label or --row)"
    :unknown(:number(number)) => "there's no row {number} to tap (the header is row 1)"
    :unknown(:first) => "there's no row to tap"
    :ambiguous(name, numbers) => {
      examples = numbers.first_items(5).map(number => "{number}").join(", ")
      "{numbers.size} rows are called \"{name}\": choose one with --row, such as {examples}"
    }
    :left_out(row) => "row {row.number} can't be tapped, since it has {row.flaw.description()}"
  }
}

// Returns the numbers of the rows with this name. Case only matters if it tells two names apart.
fn rows_called(cast: Sheet, name: Str) -> List<Int> {
  everyone =
    cast.rows.map(row => (row.number, row.name)) + cast.left_out.map(row => (row.number, row.name))
  wanted = sheet.name_key(name)
  alike = everyone.filter(row => sheet.name_key(row.1) == wanted)
  exact = alike.filter(row => row.1 == name)
  (if exact.is_empty() { alike } else { exact }).map(row => row.0)
}

fn find_tapped(cast: Sheet, tap: Tap) -> Size {
  number = match tap {
    :first => return 0
    :number(given) => given
    :name(name) => {
      numbers = rows_called(cast, name)
      if numbers.size > 1 { fail BadTap.ambiguous(name, numbers.sorted()) }
      numbers.first() else fail BadTap.unknown(tap)
    }
  }

  if cast.left_out.first_where(row => row.number == number) is some(row) {
    fail BadTap.left_out(row)
  }

  cast.rows.find_where(row => row.number == number) else fail BadTap.unknown(tap)
}

pub type Show {
  pub readonly cast: Sheet,
  pub readonly likeness: Likeness,
  pub readonly drops: List<Drop>,
}
  claim @likeness.size() == @cast.rows.size and has_each_row_once(@likeness, @drops)
  claim froze_closest_first(@likeness, @drops, @drops.size)

pub fn Show.new(take cast: Sheet, tap: Tap) -> Show {
  tapped = find_tapped(cast, tap)
  likeness = Likeness(cast.rows.map(row => row.values))
  drops = freeze(likeness, tapped)
  Show { cast, likeness, drops }
}

// Returns the row that froze at this turn.
pub fn Show.row(self, turn: Size) -> read Row { @cast.rows[@drops[turn].row] }
