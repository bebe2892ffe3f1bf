import ./sheet

test "the company has its own names, its star, and two rows that can't be used" {
  company = sheet.read(table_text())
  expect company.columns.size == 6 and company.rows.size == 714
  expect Set.of(company.rows.map(row => row.name)).size == 714
  expect company.rows[0].name == star
  expect company.left_out.map(row => row.name) == ["The Invisible Man", "Houdini's Cousin"]
}
