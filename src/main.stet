// The `toolpath` command. It prints the report on standard output as it reads the program, and then
// lists any problems on standard error, where a long path can't scroll them out of sight.
must only panic explicitly

import cli
import io
import ./checker { Checker }
import ./length { Units }
import ./report { Report }
import ./tolerance { Tolerance }
import ./totals { Totals }

// Checks an ISO 6983 (G-code) program, and prints its toolpath. Exits with 1 if the program has
// problems, and with 2 if it couldn't be checked.
data Options {
  file: cli.FileOrDash,  // the program, or - for standard input
  // how far an arc's radii may differ, as in 0.002mm or 0.0005in
  tolerance: Tolerance = tolerance.usual,
  report_units: Units = :mm,  // units for the report only
}

Options is cli.Cli {
  file as "FILE", tolerance as "-t --tolerance LENGTH", report_units as "-u --report-units"
}

fn print_report(options: Options) -> Checker {
  var input = io.reader_or_stdin(options.file.path())
  layout = Report { units: options.report_units }
  var checker = Checker.new(options.tolerance.length), totals = Totals {}
  io.with_stdout(print => {
    print(layout.heading(options.tolerance.length))
    while input.read_line() is some(line) {
      segment = checker.read(line) else continue
      totals.add(segment)
      print(layout.segment(checker.line, segment))
    }

    print(layout.totals(totals))
    print(report.verdict(checker, totals))
  })

  checker
}

fn main() -> u8 {
  options = cli.read<Options>("toolpath") catch e { return cli.report(e) }
  checker = print_report(options) catch e { return io.report(2, "toolpath: {e}") }
  for finding in checker.findings {
    io.print_error("line {finding.line}: {finding.problem.message()}")
  }

  if checker.findings.is_empty() { 0 } else { 1 }
}
