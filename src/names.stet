// Matches a name on the command line to the rows or the columns that it means.
import unicode
import ./split/record { tidy }

// Names that differ only in case or spacing have the same key.
pub fn name_key(name: Str) -> Text { unicode.name_key(tidy(name)) }
