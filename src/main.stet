// The `toolpath` command. It prints the report on standard output as it reads the program, and then
// lists any problems on standard error, where a long path can't scroll them out of sight.
must only panic explicitly

import cli
import io
import ./checker { Checker }
import ./end_mark
import ./home { Home }
import ./length { Units }
import ./moves_only { goes_nowhere, moves_are_unbroken, moves_in }
import ./report { Report }
import ./segment { Segment, is_unbroken }
import ./tolerance { Tolerance }
import ./totals { Totals }

// Checks an ISO 6983 (G-code) program, and prints its toolpath. Exits with 1 if the program has
// problems, and with 2 if it couldn't be checked.
data Options {
  file: cli.FileOrDash,  // the program, or - for standard input
  // how far an arc's radii may differ, as in 0.002mm or 0.0005in
  tolerance: Tolerance = tolerance.usual,
  report_units: Units = :mm,  // units for the report only
  // machine zero in the program's coordinates, where the cutter starts, as in -300,-200,6in
  home: Home?,
  moves_only: Bool,  // leave out the rows that end where they start, except full circles
}

Options is cli.Cli {
  file as "FILE"
  tolerance as "-t --tolerance LENGTH"
  report_units as "-u --report-units"
  home as "--home X,Y,Z"
  moves_only as "--moves-only"
}

spec fn is_all_clean() -> Bool {
  every Checker.read(_, text) returned path { checker.is_clean(text, path) }
}

// Says that a block was read, and that if a `%` was, so was the program's end.
spec fn is_whole() -> Bool { has_read_block() and not is_left_open() }

spec fn has_read_block() -> Bool {
  any Checker.read(_, text) returned _ { checker.is_block(text) }
}

spec fn is_left_open() -> Bool {
  has_percent_sign = any Checker.read(_, text) returned _ { checker.is_percent_sign(text) }
  has_end = any Checker.read(afterward, _) returned _ { afterward.has_ended() }
  has_percent_sign and not has_end
}

spec fn holds_each_segment(totals: Totals, moves_only: Bool) -> Bool {
  every Checker.read returned path {
    every segment in path {
      totals.takes_in(segment)
        or (moves_only and segment.shape is :straight and segment.start == segment.end)
    }
  }
}

fn print_report(options: Options) -> Checker {
  claim if succeeds { io.Reader.read_line returned none }
  claim if succeeds and result.findings.is_empty() { is_all_clean() and is_whole() }

  // What's missing from the whole file is looked for once, after the last line, whatever was found.
  claim if succeeds { Checker.finish.calls.size == 1 }
  claim before Checker.finish(_) { io.Reader.read_line returned none }

  var input = io.reader_or_stdin(options.file.path())
  layout = Report { units: options.report_units }
  var checker = Checker.new(options.tolerance.length, options.home?.point)
  io.with_stdout(print => {
    print(layout.heading(options.tolerance.length, checker.position()))
    totals = print_path(edit input, edit checker, layout, options.moves_only, print)
    checker.finish()
    print(layout.totals(totals))
    print(report.verdict(checker))
  })

  checker
}

// Prints a row for each segment that isn't left out, and returns their totals.
fn print_path(
  edit input: io.Reader,
  edit checker: Checker,
  layout: Report,
  moves_only: Bool,
  print: fn([u8]) fails io.Error,
) -> Totals {
  proved require not checker.has_block and not checker.has_begun()

  claim if succeeds { io.Reader.read_line returned none }
  claim if succeeds and checker.findings.is_empty() { is_all_clean() }
  claim if succeeds { holds_each_segment(result, moves_only) }
  claim if succeeds and checker.findings.is_empty() {
    checker.has_block == has_read_block() and (checker.awaits_end() or not is_left_open())
  }

  // The rows that are added up and printed are those that each line gave.
  claim before Totals.add_all(_, added) { last read_rows returned rows and added == rows }
  claim before Report.path(_, _, shown) { last read_rows returned rows and shown == rows }
  claim if succeeds { Report.path.calls.size == Checker.read.calls.size }

  var totals = Totals {}
  while end_mark.read_line(edit input) is some(line) {
    invariant holds_each_segment(totals, moves_only)
    invariant if checker.findings.is_empty() {
      checker.has_block == has_read_block() and (checker.awaits_end() or not is_left_open())
    }

    rows = read_rows(edit checker, line, moves_only)
    totals.add_all(rows)
    print(layout.path(checker.line, rows))
  }

  totals
}

// The checker isn't told of `moves_only`, so it finds the same problems either way.
fn read_rows(edit checker: Checker, line: [u8], moves_only: Bool) -> List<Segment> {
  // Only what goes nowhere is left out, and only on request.
  claim last Checker.read returned path and result == if moves_only { moves_in(path) } else { path }

  // The rows lead without a gap from where the last line left the cutter to where this one does.
  claim is_unbroken(result, old checker.position(), checker.position())

  spec start = checker.position()
  var rows = checker.read(line)
  proof moves_are_unbroken(rows, start, checker.position())
  if moves_only { rows.retain(segment => not goes_nowhere(segment)) }
  rows
}

fn main() -> u8 {
  // The checker is given each line as it was read, and no other.
  claim before Checker.read(_, text) { last end_mark.read_line returned line and line == text }
  claim before end_mark.read_line(_) { Checker.read.calls.size == end_mark.read_line.calls.size }
  claim never uses io.Reader.read_line except [end_mark.read_line]

  // The check passes only if the input was read to its end, and nothing was wrong with any line.
  claim if result == 0 and cli.report never called {
    io.Reader.read_line returned none and is_all_clean()
  }

  // Nor does it pass unless the program was all there.
  claim result != 0 or cli.report called or is_whole()

  // Once the report is out, it fails only if a problem was found.
  claim every print_report returned checked {
    result == if checked.findings.is_empty() { 0 } else { 1 }
  }

  options = cli.read<Options>("toolpath") catch e { return cli.report(e) }
  checker = print_report(options) catch e { return io.report(2, "toolpath: {e}") }
  for finding in checker.findings {
    io.print_error("line {finding.line}: {finding.problem.message()}")
  }

  if checker.findings.is_empty() { 0 } else { 1 }
}
