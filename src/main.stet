// The command: it reads a table, and lists its rows in the order that they freeze.
import cli
import io
import system
import ./sample
import ./sheet
import ./show

// Reads a CSV table. With no FILE, a made-up circus company performs.
data Options {
  file: cli.FileOrDash?,  // a CSV table with a header, or - for standard input
  tap: Text?,             // the name of the row to tap (by default, the first usable row)
  row: Int?,              // tap by number instead, as in a spreadsheet, where the header is row 1
  label: Text?,           // the column that names the rows
  ignore: List<Text>,     // a column to leave out of the judging (may be repeated)
  sample: Bool,           // print the made-up table as CSV
}
  where not sample or file is none, "--sample takes no FILE",
    tap is none or row is none, "give --tap or --row, but not both"

Options is cli.Cli {
  file as "FILE",
  tap as "-t --tap NAME",
  row as "--row N",
  label as "--label COLUMN",
  ignore as "--ignore COLUMN"
}

fn Options.chosen_tap(self) -> show.Tap {
  if @tap is some(name) { return :name(name) }
  if @row is some(number) { :number(number) } else { :first }
}

fn read_table(file: cli.FileOrDash?) -> List<u8> {
  named = file else return sample.table_text().into_bytes()
  input = io.reader_or_stdin(named.path())
  input.read_all()
}

fn run(options: Options) {
  if options.sample {
    io.write_stdout(sample.table_text())
    return
  }

  choices = sheet.Choices { label: options.label, ignored: options.ignore }
  performance = show.Show(sheet.read(read_table(options.file), choices), options.chosen_tap())
  for turn in 0..performance.drops.size { Console.print(performance.row(turn).name) }
}

fn report(exit_code: u8, message: Str) -> u8 {
  io.report(exit_code, "ice-chart: {system.unquoted_line(message)}")
}

fn main() -> u8 {
  options = cli.read<Options>("ice-chart") catch error { return cli.report(error) }
  run(options) catch failure {
    return match failure {
      sheet.Problem(problem) => report(1, problem.message())
      show.BadTap(problem) => report(1, problem.message())
      io.Error(error) => report(2, "{error}")
    }
  }

  0
}
