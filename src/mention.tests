test "a mention keeps its star and its numbers, even if the name is cut short" {
  mention = Mention { name: Phrase { words: "Anastasia", has_star: true }, number: 1200 }
  expect mention.in_full() == "Anastasia* (row 1200)" and mention.shortened(40) == mention.in_full()
  expect Mention { ..mention, lines: Lines { first: 7, last: 9 } }.shortened(4.5)
    == "Ana…* (row 1200, lines 7–9)"
}
