// The command: it reads a table, and says how much of it can be used.
import cli
import io
import system
import ./sample
import ./sheet

// Reads a CSV table. With no FILE, a made-up circus company performs.
data Options {
  file: cli.FileOrDash?,  // a CSV table with a header, or - for standard input
  label: Text?,           // the column that names the rows
  ignore: List<Text>,     // a column to leave out of the judging (may be repeated)
  sample: Bool,           // print the made-up table as CSV
} where not sample or file is none, "--sample takes no FILE"

Options is cli.Cli {
  file as "FILE", label as "--label COLUMN", ignore as "--ignore COLUMN"
}

fn read_table(file: cli.FileOrDash?) -> List<u8> {
  named = file else return sample.table_text().into_bytes()
  input = io.reader_or_stdin(named.path())
  input.read_all()
}

fn run(options: Options) {
  if options.sample {
    io.write_stdout(sample.table_text())
    return
  }

  choices = sheet.Choices { label: options.label, ignored: options.ignore }
  troupe = sheet.read(read_table(options.file), choices)
  Console.print("{troupe.rows.size} usable, {troupe.left_out.size} left out")
}

fn report(exit_code: u8, message: Str) -> u8 {
  io.report(exit_code, "ice-chart: {system.unquoted_line(message)}")
}

fn main() -> u8 {
  options = cli.read<Options>("ice-chart") catch error { return cli.report(error) }
  run(options) catch failure {
    return match failure {
      sheet.Problem(problem) => report(1, problem.message())
      io.Error(error) => report(2, "{error}")
    }
  }

  0
}
