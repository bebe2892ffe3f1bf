// Words that may end with a name or a number that was filled. Its star stays with them however
// they're reworded or cut short, so that a filled number is never passed off as the user's.
import unicode

pub const star = "*"

pub data Phrase { words: Text, has_star: Bool = false }

// What follows the words, or what's left of them.
pub fn Phrase.ending(self) -> Str {
  if @has_star { star } else { "" }
}

pub fn Phrase.text(self) -> Text { @words + @ending() }

pub fn Phrase.after(self, lead: Str) -> Phrase { Phrase { ..self, words: lead + @words } }

pub fn Phrase.in_capitals(self) -> Phrase { Phrase { ..self, words: unicode.upper(@words) } }
