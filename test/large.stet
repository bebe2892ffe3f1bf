// Runs the built program on large, wide and awkward tables, and has the referee read each poster.
import exec
import io
import random
import ./audience
import ./referee { Complaint }
import ./tables { Line, Table }

// Rows and columns count from 1 here.
fn table_of(rows: Size, columns: Size, cell: fn(Int, Int) -> F64) -> Table {
  Table {
    columns: List.filled_by(columns, column => "c{column + 1}"),
    lines: List.filled_by(rows, row => Line {
      name: "",
      cells: List.filled_by(columns, column => "{cell(row + 1, column + 1)}"),
    }),
  }
}

fn poster(table: Table, tapped: Int) -> Text {
  program = Env.get("PROGRAM") else panic("PROGRAM should name the built program")
  var command: List<Text> = ["{program}", "table.csv", "--row", "{tapped}", "-o", "poster.svg"]
  for name in table.ratio_names() { command.push("--ratio={name}") }
  if table.is_to_be_filled() { command.push("--fill") }
  _ = exec.output(exec.any_command(command), timeout: 2m)

  image = io.read_text("poster.svg")
  if ["NaN", "Infinity", "inf"].any(word => image.contains(word)) {
    fail Complaint { about: "a number isn't finite" }
  }

  image
}

fn perform(title: Str, table: Table) {
  Console.print(title)
  io.save("table.csv", table.csv(), durable: false)
  usable = table.usable_rows()
  tapped = usable[2 * usable.size / 3]
  image = poster(table, tapped)
  referee.judge(table, tapped, image)
  if audience.joined_rows(image) != audience.joined_rows(poster(table, usable[0])) {
    fail Complaint { about: "another tap joins other rows" }
  }
}

fn main() {
  var rng = random.new(1)
  perform(
    "seven plumes",
    table_of(10_000, 6, (row, column) => F64(row % 7 * (column % 2)) + rng.float()),
  )
  perform("one chain, in which every gap ties", table_of(10_000, 1, (row, _) => F64(row)))
  perform("thousands of twins", table_of(10_000, 2, (row, _) => F64(row % 3)))
  perform("a wide table", table_of(1000, 200, (_, _) => rng.float()))
  perform("gaps of every size", table_of(600, 1, (row, _) => 3.0.powi(row)))
  perform("tenths, which tie only on paper", table_of(3000, 3, (_, _) => F64(rng.below(20)) / 10))

  giants = table_of(5000, 2, (_, _) => (1000 * (4 * rng.normal()).exp()).round())
  perform("a few giants and many zeros, by ratio", Table { ..giants, by_ratio: [0] })
  ladder = table_of(2000, 1, (row, _) => 1.0.ldexp(row - 1000))
  perform("doublings of every size, by ratio", Table { ..ladder, by_ratio: [0] })

  untidy = tables.made_up(5, 6000, 9)
  if untidy.usable_rows().size > 5000 { panic("over a thousand rows should be left out") }
  perform("every kind of number, and many rows left out", untidy)
  perform("most rows filled", tables.holed(6, 2000, 9).filled())
  perform(
    "several columns by ratio, with their holes filled",
    tables.with_ratios(7, tables.holed(7, 500, 9).filled()),
  )
}
