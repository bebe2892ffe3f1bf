// One performance: a table, and the crystal that grew from the row that was tapped.
import ./freeze {
  Drop, freeze, froze_closest_first, has_each_row_once, has_needle, needle_is_shared,
}
import ./likeness { Likeness }
import ./names { name_key }
import ./rows { LeftOut, Row }
import ./sheet { Sheet }

pub type Tap = first | name(Text) | number(Int)

pub type BadTap = unknown(Tap) | ambiguous(name: Text, numbers: List<Int>) | left_out(LeftOut)

pub fn BadTap.message(self) -> Text {
  match self {
    :unknown(:name(name)) => "no row is called \"{name}\" (try --label or --row)"
    :unknown(:number(number)) => "there's no row {number} to tap (the header is row 1)"
    :unknown(:first) => "there's no row to tap"
    :ambiguous(name, numbers) => {
      examples = numbers.first_items(5).map(number => "{number}").join(", ")
      "{numbers.size} rows are called \"{name}\": choose one with --row, such as {examples}"
    }
    :left_out(row) => "row {row.number} can't be tapped, since it has {row.flaw.description()}"
  }
}

fn find_named(cast: Sheet, name: Str) -> Size {
  wanted = names.wanted(name, cast.rows.map(row => row.name) + cast.left_out.map(row => row.name))
  usable = cast.rows.filter(row => wanted.means(row.name))
  unusable = cast.left_out.filter(row => wanted.means(row.name))
  if usable.size + unusable.size > 1 {
    numbers = usable.map(row => row.number) + unusable.map(row => row.number)
    fail BadTap.ambiguous(name, numbers.sorted())
  }

  if unusable.first() is some(row) { fail BadTap.left_out(row) }
  cast.rows.find_where(row => wanted.means(row.name)) else fail BadTap.unknown(:name(name))
}

fn find_numbered(cast: Sheet, number: Int) -> Size {
  if cast.rows.find_where(row => row.number == number) is some(at) { return at }
  row = cast.left_out.first_where(row => row.number == number)
    else fail BadTap.unknown(:number(number))
  fail BadTap.left_out(row)
}

fn find_tapped(cast: Sheet, tap: Tap) -> Size {
  match tap {
    :first => 0
    :number(number) => find_numbered(cast, number)
    :name(name) => find_named(cast, name)
  }
}

pub type Show {
  pub readonly cast: Sheet,
  pub readonly likeness: Likeness,
  pub readonly drops: List<Drop>,
}
  // The gaps are those of its own rows, so they owe nothing to the tap.
  claim identical(
    @likeness,
    Likeness(@cast.rows.map(row => row.values()), @cast.columns.map(column => column.measure)),
  )
  claim @likeness.size() == @cast.rows.size and has_each_row_once(@likeness, @drops)
  claim froze_closest_first(@likeness, @drops, @drops.size)

// Whether a row with the name `own` is one that the user means by `name`.
pub spec fn is_meant(cast: Sheet, own: Str, name: Str) -> Bool {
  if (any row in cast.rows { row.name == name })
      or (any row in cast.left_out { row.name == name }) {
    own == name
  } else {
    name_key(own) == name_key(name)
  }
}

pub fn Show.new(take cast: Sheet, tap: Tap) -> Show {
  // The table is the one that was given, and the ice starts at the row that was asked for.
  claim if succeeds { identical(result.cast, old cast) }
  claim if succeeds {
    match tap {
      :first => result.drops[0].row == 0
      :number(number) => result.cast.rows[result.drops[0].row].number == number
      :name(name) => is_meant(old cast, result.cast.rows[result.drops[0].row].name, name)
    }
  }

  // A tap is refused unless it means one usable row, and is never refused if it does.
  claim succeeds == match tap {
    :first => true
    :number(number) => (old cast).rows.any(row => row.number == number)
    :name(name) => (old cast).rows.count(row => is_meant(old cast, row.name, name)) == 1
      and not (old cast).left_out.any(row => is_meant(old cast, row.name, name))
  }

  tapped = find_tapped(cast, tap)
  likeness =
    Likeness(cast.rows.map(row => row.values()), cast.columns.map(column => column.measure))
  drops = freeze(likeness, tapped)
  Show { cast, likeness, drops }
}

// Returns the row that froze at this turn.
pub fn Show.row(self, turn: Size) -> read Row { @cast.rows[@drops[turn].row] }

// Whether one of two rows seized the other. They're given by their places among the usable rows.
pub spec fn are_joined(show: Show, first: Size, second: Size) -> Bool {
  any turn in 1..show.drops.size {
    (seized, seizer) = (show.drops[turn].row, show.drops[show.drops[turn].anchor].row)
    (seized == first and seizer == second) or (seized == second and seizer == first)
  }
}

// Two performances of one table join the same rows, whichever row each of them tapped.
pub proof fn any_tap_joins_the_same_rows(one: Show, other: Show, first: Size, second: Size) {
  require identical(one.cast, other.cast) and are_joined(one, first, second)
  claim are_joined(other, first, second)

  prove every turn in 1..one.drops.size { has_needle(other.drops, one.drops[turn].bond) } by {
    needle_is_shared(one.likeness, one.drops, other.drops, turn)
  }
}
