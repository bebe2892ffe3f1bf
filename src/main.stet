// The command: it reads a table, and prints or saves its poster.
import cli
import file_details
import io
import system
import ./choices { Choices }
import ./numeral { DecimalMark }
import ./poster
import ./sample
import ./sheet
import ./show
import ./problem { Problem }

// There's one way to change a file, and it's only taken once that file has been found safe to
// write.
claim never uses files except [files.read, io.save_or_print]

claim before io.save_or_print(out, _) {
  if out is some(path) { last is_safe_to_write(path, _) returned true }
}

// Freezes a CSV table into a crystal on a circus poster, as SVG. With no FILE, a made-up circus
// company performs.
data Options {
  file: cli.FileOrDash?,  // a CSV table with a header, or - for standard input
  tap: Text?,             // the name of the row to tap (by default, the first usable row)
  row: Int?,              // tap by number instead, as in a spreadsheet, where the header is row 1
  out: cli.File?,         // save to this file, instead of printing
  label: Text?,           // the column that names the rows
  ignore: List<Text>,     // a column to leave out of the judging
  ratio: List<Text>,      // a column to judge by ratio, so that every doubling counts the same
  decimal: DecimalMark?,  // the decimal mark (by default, whichever reads more cells as numbers)
  fill: Bool,             // fill a row's holes with medians, if it has at least half of its numbers
  sample: Bool,           // print the made-up table as CSV
}
  where not sample or file is none, "--sample takes no FILE",
    tap is none or row is none, "give --tap or --row, but not both"

Options is cli.Cli {
  file as "FILE", tap as "-t --tap NAME", row as "--row N", out as "-o --out FILE"
  label as "--label COLUMN", ignore as "--ignore COLUMN", ratio as "--ratio COLUMN"
  decimal as "--decimal"
}

fn Options.chosen_tap(self) -> show.Tap {
  if @tap is some(name) { return :name(name) }
  if @row is some(number) { :number(number) } else { :first }
}

fn Options.choices(self) -> Choices {
  Choices { label: @label, ignored: @ignore, ratio_names: @ratio, decimal: @decimal, fill: @fill }
}

table WouldOverwrite | message: Str {
  own_table          | "--out is the table itself"
  other_file         | "--out would replace a file that isn't a poster"
}

// Standard input may be redirected from the very file that's about to be saved.
fn read_standard_input(out: Path?) -> List<u8> {
  file = io.open_stdin() else return io.read_stdin()
  if out is some(path) and io.stat(path) is some(saved) and saved.is_same_file(file.stat()) {
    fail WouldOverwrite.own_table
  }

  file.read_all()
}

fn read_table(file: cli.FileOrDash?, out: Path?) -> List<u8> {
  named = file else return sample.table_text().into_bytes()
  input = named.path() else return read_standard_input(out)
  if out is some(path) and io.is_same_file(input, path) { fail WouldOverwrite.own_table }
  io.reader(input).read_all()
}

fn has_contents(path: Path, contents: [u8]) -> Bool {
  found = io.stat(path) else return false
  found.kind is :file and found.size == contents.size and io.read(path) == contents
}

fn rehearse(options: Options, out: Path?) -> show.Show {
  input = read_table(options.file, out)
  cast = sheet.read(input, options.choices())

  // A pipe doesn't say which file it came from, so only the contents can tell.
  if out is some(path) and has_contents(path, input) { fail WouldOverwrite.own_table }
  show.Show(cast, options.chosen_tap())
}

const standard_streams: List<Text> = [
  "/dev/stdout", "/dev/fd/1", "/proc/self/fd/1", "/dev/stderr", "/dev/fd/2", "/proc/self/fd/2",
]

// A stream that's redirected to a file looks just like that file, so only its name can tell.
fn is_standard_stream(path: Path) -> Bool {
  if standard_streams.has(path.display()) { return true }
  target = file_details.link_target(path) catch _ { return false }
  standard_streams.has(target.utf8_lossy())
}

const poster_opening = "<svg"

// Only an ordinary file is replaced. A pipe, a device or a stream is just written to.
fn is_safe_to_write(path: Path, output: [u8]) -> Bool {
  found = io.stat(path) else return true
  if found.kind is not :file or found.size == 0 or is_standard_stream(path) { return true }
  io.open(path).read_exact(0, poster_opening.size) == poster_opening.bytes
    or has_contents(path, output)
}

fn deliver(out: Path?, output: [u8]) {
  if out is some(path) and not is_safe_to_write(path, output) { fail WouldOverwrite.other_file }
  io.save_or_print(out, add => add(output))
}

fn own_up(cast: sheet.Sheet) {
  (left_out, filled) = (cast.left_out.size, cast.rows.count(row => row.is_filled()))
  if left_out == 0 and filled == 0 { return }
  total = cast.rows.size + left_out
  Log.line("ice-chart: of {total} rows, {left_out} left out and {filled} filled")
}

fn run(options: Options) {
  out = options.out?.path()
  if options.sample { return deliver(out, sample.table_text()) }
  performance = rehearse(options, out)
  deliver(out, poster.draw(performance))
  own_up(performance.cast)
}

fn report(exit_code: u8, message: Str) -> u8 {
  io.report(exit_code, "ice-chart: {system.unquoted_line(message)}")
}

fn main() -> u8 {
  options = cli.read<Options>("ice-chart") catch error { return cli.report(error) }
  run(options) catch failure {
    return match failure {
      Problem(problem) => report(1, problem.message())
      show.BadTap(problem) => report(1, problem.message())
      WouldOverwrite(loss) => report(2, loss.message)
      io.Error(error) => report(2, "{error}")
    }
  }

  0
}
