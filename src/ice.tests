test "colour runs from white for the tapped drop to orchid for the last" {
  count = each(2, 7, 100_000)
  expect colour(0, count).hex() == "#ffffff" and colour(count - 1, count).hex() == "#eb7dff"
  expect colour(0, 1).hex() == "#ffffff"
}

test "no two turns in a crystal of 300 have the same colour" {
  expect Set.of(List.filled_by(300, turn => colour(turn, 300).hex())).size == 300
}
