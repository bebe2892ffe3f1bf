fn found(text: Str) -> Text {
  Header(text).joints.map(joint => "{Char(joint.separator)}").join("")
}

test "a separator inside a quoted heading doesn't count, whichever one comes before the quote" {
  expect found("\"a;b\", \"c|\"\",\nd\"|\"e,f\" g\n1;2") == ",|"
}

test "a quote hides no separator if it's in the middle of a heading, or is never closed" {
  expect found("5\";6\"|x\n") == ";|" and found("a;\"b,c\n1,2") == ";,"
}

test "only the tabs straight after a comma are padding" {
  expect found("a,\t\t\"b;c\"") == "," and found("a,\tb\tc") == ",\t"
  expect found("a, \tb") == ",\t" and found("a;\tb") == ";\t"
}

test "a separator is only spaced if a space follows it every time" {
  header = Header("a, \"b,c\", d; e;f|\n")
  expect header.always_spaces(',')
  expect not header.always_spaces(';') and not header.always_spaces('|')
  expect not Header("a,\tb").always_spaces(',')
}

test "a lone CR ends the header, unless an empty line above it ends with LF" {
  expect found("{each("", "\r", "\u{feff}\r")}a,b\rc;d\n|") == ","
  expect found("{each("\n", "\r\n")}a,b\rc;d\r\n|") == ",;"
}

test "the separators of empty rows aren't the header's, and their line breaks aren't rows" {
  header = Header(";;\n\"\n\"|\na,b\n")
  expect header.joints == [Joint { separator: ',', is_spaced: false }]
  expect header.first_line() == "a,b"
  expect header.split_at(',').map(row => (row.number, row.lines.first)) == [(3, 4)]
}

test "a second byte-order mark doesn't stop a quote from opening" {
  expect found("\u{feff}\u{feff}\"a;b\",c") == ","
}
