test "a text is only cut if it's too wide, and then it fits" (text: Text) {
  shown = shorten(Phrase { words: text }, 10, 60)
  expect width(shown, 10) <= 60.000001
  if width(text, 10) <= 60 { expect shown == text } else { expect shown.ends_with("…") }
}

test "a star follows a text even if it's cut, and fits too" (text: Text) {
  shown = shorten(Phrase { words: text, has_star: true }, 10, 60)
  expect width(shown, 10) <= 60.000001 and (shown == text + "*" or shown.ends_with("…*"))
}

fn fitted(room: F64) -> Text { line("0000000000", :red, 10, point(0, 0), room).into_text() }

test "a line is condensed before it's made smaller" {
  expect fitted(100).contains("scale(1,1)' font-size='10'")
  expect fitted(56).contains("scale(0.8,1)' font-size='10'")
  expect fitted(39.2).contains("scale(0.7,1)' font-size='8'")
}
