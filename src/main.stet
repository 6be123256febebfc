// The command: it reads the options and the scores, and writes what the other modules make.
import cli
import io
import system
import ./cells { BadInput, QuoteCount }
import ./chart
import ./machine { Year }
import ./reference { NoScoreInUse, NoSuchMachine }
import ./report
import ./rows
import ./sheet { Sheet }
import ./survey { NoMachineFrom, Survey }

// Puts scores from many old benchmarks on one speed scale, and draws it as an SVG chart.
data Options {
  file: cli.File?,  // CSV of machine, year, benchmark, score, and optionally better and aside
  out: cli.File?,  // save to this file, in place of printing
  reference: Text?,  // the machine whose speed is 1
  from: Year?,  // show only the machines of this year or later
  title: Text = "Old benchmarks on one scale",  // the chart's heading
  sift: Bool,  // set aside up to 20 scores that are off by more than 4 standard errors
  report: Bool,  // write the figures and conversion factors as text, in place of the chart
}

Options is cli.Cli {
  file as "FILE",
  out as "-o --out FILE",
  reference as "-r --reference MACHINE",
  from as "--from YEAR"
}

data Output { text: Text, ignored_columns: List<Text> }

fn make_output(input: [u8], options: Options) -> Output {
  sheet = Sheet.read(rows.as_text(input))
  ignored_columns = copy sheet.ignored_columns
  var found = Survey.of_sheet(sheet, options.reference, sifts: options.sift)
  if options.from is some(year) { found.show_from(year) }
  text = if options.report { report.write(found) } else { chart.draw(found, options.title) }
  Output { text, ignored_columns }
}

fn would_overwrite_scores(options: Options, input: [u8]) -> Bool {
  out = options.out?.path() else return false
  if options.file is some(named) and io.is_same_file(named.path(), out) { return true }

  // Pipes and devices are never read, since that could wait forever, or use up what's in them.
  found = io.stat(out) else return false
  if found.kind is not :file or found.size == 0 { return false }
  if rows.names_required_columns(read_first_row(out)) { return true }

  // Standard input has no name to compare, so its file is known by what it holds.
  found.size == input.size and io.read(out) == input
}

// It stops at the first line break outside quotes, since the rest of the file may be huge.
fn read_first_row(path: Path) -> List<u8> {
  var file = io.reader(path), row = List<u8>(), quotes = QuoteCount()
  while file.read_line() is some(line) {
    if row.is_empty() and line.is_empty() { continue }
    row.extend(line)
    row.push('\n')
    if quotes.ends_row(line) { break }
  }

  row
}

fn report_error(exit_code: u8, message: Str) -> u8 {
  io.report(exit_code, "onescale: {system.unquoted_line(message)}")
}

fn main() -> u8 {
  // Nothing is saved until the whole output is made, and --out is known not to hold scores.
  claim before io.save_or_print(_, _) {
    make_output returned _ and would_overwrite_scores returned false
  }

  claim never uses files except [files.read, io.save_or_print]

  options = cli.read<Options>("onescale") catch e { return cli.report(e) }
  input = io.reader_or_stdin(options.file?.path()).read_all() catch e {
    return report_error(2, "{e}")
  }

  overwrites = would_overwrite_scores(options, input) catch e { return report_error(3, "{e}") }
  if overwrites { return report_error(2, "--out would overwrite the scores") }

  output = make_output(input, options) catch e {
    return match e {
      BadInput(bad) => report_error(1, bad.message)
      NoSuchMachine(unknown) => report_error(2, "no machine is called \"{unknown.name}\"")
      NoScoreInUse(unused) => report_error(
        2,
        "\"{unused.name}\" can't be the reference, since all its scores are set aside",
      )
      NoMachineFrom(late) => report_error(2, "no machine on the scale is from {late.year} or later")
    }
  }

  io.save_or_print(options.out?.path(), add => add(output.text)) catch e {
    return report_error(3, "{e}")
  }

  // This isn't logged as the errors are, since a log would cut a long list short.
  if not output.ignored_columns.is_empty() {
    io.print_error("onescale: ignored columns: {output.ignored_columns.join(", ")}")
  }

  0
}
