// Sets type. The viewer chooses the font, so widths are estimated for the widest likely one.
import markup
import math { pi }
import unicode
import ./geometry { Point, point, step }
import ./paint
import ./phrase { Phrase }
import ./svg { number }

pub const fonts = "Rockwell, Georgia, DejaVu Serif, serif"

// The accented, Greek and Cyrillic letters that are about as wide as an M, and those wider still.
const wide_letters = "ÆæŉœŴͶΉΎΜωώЋМЦЪжшщыюљњҗҠҢҥҧҴӂӔӕӝӹ"
const widest_letters = "ŒЉЊЖШЩЫЮҖҤҦӁӜӸ"

// In ems.
fn char_width(letter: Char) -> F64 {
  match letter {
    ' ' | '.' | ',' | '\'' | ':' | ';' | 'i' | 'j' | 'l' => 0.37
    'I' | 'J' | 'f' | 'r' | 't' | '-' | '!' | '(' | ')' => 0.49
    'M' | 'W' | 'm' | 'w' | '@' | '%' | '—' | '…' => 1.1
    'C' | 'E' | 'F' | 'L' | 'P' | 'S' | 'T' | 'Y' | 'Z' | 'A' | 'V' => 0.77
    'a'..='z' | '0'..='9' => 0.7
    _ if wide_letters.contains("{letter}") => 1.1
    _ if widest_letters.contains("{letter}") => 1.3
    else => if unicode.char_width(letter) == 2 {
      1.25
    } else {
      0.9 * F64(unicode.char_width(letter))
    }
  }
}

pub fn width(text: Str, size: F64) -> F64 {
  size * text.char_list().sum(letter => char_width(letter))
}

// Cuts a phrase short, with an ellipsis, if it's too wide.
pub fn shorten(phrase: Phrase, size: F64, room: F64) -> Text {
  claim if phrase.has_star { result.ends_with("*") }

  if width(phrase.text(), size) <= room { return phrase.text() }
  var kept = "", used = width("…" + phrase.ending(), size)
  for letter in unicode.graphemes(phrase.words) {
    used += width(letter, size)
    if used > room { break }
    kept.add(letter)
  }

  kept + "…" + phrase.ending()
}

// Wood type has an outline and a block shadow.
pub table Face | fill: Str   | outline: Str   | is_wood: Bool {
  red_wood     | paint.red   | paint.gold     | true
  gold_wood    | paint.gold  | paint.deep_red | true
  cream_wood   | paint.cream | paint.deep_red | true
  red          | paint.red   | "none"         | false
  gold         | paint.gold  | "none"         | false
  cream        | paint.cream | "none"         | false
  ink          | paint.ink   | "none"         | false
}

// Sets a text with the middle of its baseline at the origin of `transform`.
fn set(text: Str, face: Face, size: F64, transform: Str) -> Html {
  var layers = List<Html>()
  if face.is_wood {
    (edge, drop) = (number(0.09 * size), number(0.045 * size))
    layers.push(
      "<text x='{drop}' y='{drop}' fill='{paint.ink}' stroke='{paint.ink}' stroke-width='{edge}'>{text}</text>"
    )
    layers.push(
      "<text fill='{face.outline}' stroke='{face.outline}' stroke-width='{edge}'>{text}</text>"
    )
  }

  layers.push("<text fill='{face.fill}'>{text}</text>")
  "<g transform='{transform}' font-size='{number(size)}' text-anchor='middle' stroke-linejoin='round'>{layers}</g>"
}

const narrowest = 0.7
const smallest = 0.6

// Returns how many ems of text a line can take before it's cut.
pub fn capacity(size: F64, room: F64) -> F64 { room / (size * narrowest * smallest) }

// Centers one line in `room`. If it's too wide, it's condensed, then made smaller, and then cut.
pub fn phrase_line(phrase: Phrase, face: Face, size: F64, baseline: Point, room: F64) -> Html {
  shown = shorten(phrase, size * narrowest * smallest, room)
  fit = min(room / width(shown, size), 1)
  squeeze = max(fit, narrowest)
  set(
    shown,
    face,
    size * fit / squeeze,
    "translate({svg.pair(baseline)}) scale({number(squeeze)},1)",
  )
}

// Sets a line that can't have a star.
pub fn line(words: Str, face: Face, size: F64, baseline: Point, room: F64) -> Html {
  phrase_line(Phrase { words }, face, size, baseline, room)
}

// Bends a line over the top of a circle.
pub fn arch(text: Str, face: Face, size: F64, center: Point, radius: F64) -> Html {
  tracking = 0.05 * size
  var along = -(width(text, size) + tracking * F64(text.char_count())) / 2, letters = List<Html>()
  for letter in text.chars {
    advance = size * char_width(letter) + tracking
    angle = (along + advance / 2) / radius
    spot = step(center, angle - pi / 2, radius)
    place = "translate({svg.pair(spot)}) rotate({number(angle.to_degrees())})"
    if letter != ' ' { letters.push(set("{letter}", face, size, place)) }
    along += advance
  }

  "<g role='img' aria-label='{text}'>{letters}</g>"
}
