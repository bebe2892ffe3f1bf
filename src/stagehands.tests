// Takes the text of a table as far as a test needs: to its crystal, its poster, or the page that an
// audience reads.
import /test/audience { Element }
import ./choices { Choices }
import ./poster
import ./sheet
import ./show { Show, Tap }

pub const filling = Choices { fill: true }

pub fn show_for(text: Str, choices: Choices = Choices {}, tap: Tap = :first) -> Show {
  Show(sheet.read(text, choices), tap)
}

pub fn poster_for(text: Str, choices: Choices = Choices {}, tap: Tap = :first) -> Text {
  poster.draw(show_for(text, choices, tap))
}

pub fn page_for(text: Str, choices: Choices = Choices {}) -> List<Element> {
  audience.elements(poster_for(text, choices))
}
