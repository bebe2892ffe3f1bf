// The command: it reads a table, and says how much of it can be used.
import cli
import io
import system
import ./sheet

// Reads a CSV table.
data Options {
  file: cli.FileOrDash,  // a CSV table with a header, or - for standard input
  label: Text?,          // the column that names the rows
  ignore: List<Text>,    // a column to leave out of the judging (may be repeated)
}

Options is cli.Cli {
  file as "FILE", label as "--label COLUMN", ignore as "--ignore COLUMN"
}

fn run(options: Options) {
  input = io.reader_or_stdin(options.file.path())
  choices = sheet.Choices { label: options.label, ignored: options.ignore }
  troupe = sheet.read(input.read_all(), choices)
  Console.print("{troupe.rows.size} usable, {troupe.left_out.size} left out")
}

fn report(exit_code: u8, message: Str) -> u8 {
  io.report(exit_code, "ice-chart: {system.unquoted_line(message)}")
}

fn main() -> u8 {
  options = cli.read<Options>("ice-chart") catch error { return cli.report(error) }
  run(options) catch failure {
    return match failure {
      sheet.Problem(problem) => report(1, problem.message())
      io.Error(error) => report(2, "{error}")
    }
  }

  0
}
