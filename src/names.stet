// Matches a name on the command line to the rows or the columns that it means.
import unicode
import ./split/record { tidy }

// Names that differ only in case or spacing have the same key.
pub fn name_key(name: Str) -> Text { unicode.name_key(tidy(name)) }

// What a name on the command line is matched by.
pub type Wanted = exactly(name: Text) | alike(key: Text)

// An exact name wins, so case and spacing only matter if one of `names` is just what was typed.
pub fn wanted(typed: Str, names: [Text]) -> Wanted {
  if names.any(name => name == typed) { :exactly(typed) } else { :alike(name_key(typed)) }
}

pub fn Wanted.means(self, own_name: Str) -> Bool {
  match self {
    :exactly(name) => own_name == name
    :alike(key) => name_key(own_name) == key
  }
}
