table Scrap | text: Str {
  figure    | "7"
  comma     | ","
  quote     | "\""
  space     | " "
  lf        | "\n"
  cr        | "\r"
}

test "however a file is punctuated, each line that isn't empty is in exactly one record" (
  scraps: List<Scrap>,
) {
  text = scraps.map(scrap => scrap.text).join("")
  records = split_records(text, ',') catch _ { return }
  lines = text.replace("\r\n", "\n").replace("\r", "\n").split('\n').map(line => "{line}")
  var done = 0
  for record in records {
    own = lines[record.lines.first - 1..record.lines.last]
    expect lines[done..record.lines.first - 1].all(line => line.is_empty())
    expect own.first() != "" and own.last() != ""
    expect own.sum(line => line.count("7")) == record.cells.sum(cell => cell.count("7"))
    done = record.lines.last
  }

  expect lines[done..].all(line => line.is_empty())
}
