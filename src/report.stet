// Words the report: a row for each segment, the totals and a verdict.
import ./arc { Arc }
import ./block { Distance, Motion }
import ./checker { Checker }
import ./length { Length, Units }
import ./segment { Segment }
import ./space { Axis, Plane, Point }
import ./totals { Tally, Totals }

// Every length in the report is in these units, whichever the program was using.
pub data Report { units: Units }

const number_width = 10

table motion_name(motion: Motion) -> Str {
  :rapid                       => "rapid"
  :linear                      => "line"
  :circular(:clockwise)        => "arc cw"
  :circular(:counterclockwise) => "arc ccw"
}

table distance_name(distance: Distance) -> Str {
  :absolute    => "abs"
  :incremental => "inc"
}

// Each row starts where the row above it ends, so the first gives the starting position.
pub fn Report.heading(self, tolerance: Length, start: Point) -> Text {
  "Lengths: {@units.symbol}. Feeds: {@units.symbol}/min. "
    + "Arc tolerance: {@units.format(tolerance, 8).without_trailing_zeros()} {@units.symbol}.\n\n"
    + row("line", "move", "modes", ["to X", "to Y", "to Z", "length", "feed"])
    + row("", "start", "", @coordinates(start))
}

pub fn Report.path(self, line: Int, path: [Segment]) -> Text {
  var text = ""
  for segment in path { text += @segment(line, segment) }
  text
}

fn Report.segment(self, line: Int, segment: Segment) -> Text {
  modes = segment.modes
  var numbers = @coordinates(segment.end)
  numbers.push(
    if segment.measure() is some(measures) { @measured(measures.length) } else { "REJECTED" }
  )
  if segment.motion is not :rapid {
    numbers.push(if modes.feed is some(feed) { @units.format(feed.per_minute, 2) } else { "unset" })
  }

  mode_names = "{modes.plane.label} {modes.units.symbol} {distance_name(modes.distance)}"
  row("{line}", motion_name(segment.motion), mode_names, numbers)
    + if segment.shape is :arc(curve) { @arc_details(curve, modes.plane) } else { "" }
}

fn Report.arc_details(self, curve: Arc, plane: Plane) -> Text {
  center = Axis.all
    .filter(axis => axis != plane.normal)
    .map(axis => "{axis.letter}{@exact(curve.center.on(axis))}")
  start_radius = @exact(curve.start_radius)
  end_radius = @exact(curve.end_radius)
  radius = if start_radius == end_radius { start_radius } else { "{start_radius} to {end_radius}" }
  degrees = curve.sweep().to_degrees().to_fixed(3)
  "          center {center.join(" ")}, radius {radius}, sweep {degrees} degrees\n"
}

pub fn Report.totals(self, totals: Totals) -> Text {
  "\n"
    + total_row("", ["segments", "length"])
    + @tally("rapid", totals.rapid)
    + @tally("cutting", totals.cutting)
    + @tally("total", totals.all)
    + @extent("overall extent", totals.all)
    + @extent("cutting extent", totals.cutting)
}

pub fn verdict(checker: Checker) -> Text {
  claim result.starts_with(if checker.findings.is_empty() { "\nOK" } else { "\nFAILED" })

  if checker.findings.is_empty() { return "\nOK: no problems found.\n" }
  var text = "\nFAILED: {checker.findings.size.with_noun("problem", "problems")}."
  rejected = checker.findings.count(finding => finding.problem is :rejected_arc(_, _))
  if rejected > 0 {
    text += " The totals leave out {rejected.with_noun("rejected arc", "rejected arcs")}."
  }

  if checker.stopped_at is some(line) {
    text += " The path and totals leave out everything from line {line} on."
  }

  text + "\n"
}

fn Report.tally(self, name: Str, tally: Tally) -> Text {
  total_row(name, ["{tally.count}", @exact(tally.picometers())])
}

fn Report.extent(self, title: Str, tally: Tally) -> Text {
  extent = tally.extent else return ""
  var text = "\n" + total_row(title, ["min", "max", "size"])
  for axis in Axis.all {
    span = extent.on(axis)
    sides = [span.low, span.high, span.high - span.low]
    text += total_row(axis.letter, sides.map(side => @exact(side)))
  }

  text
}

fn Report.coordinates(self, point: Point) -> List<Text> {
  Axis.all.map(axis => @exact(point.on(axis)))
}

fn Report.exact(self, picometers: i128) -> Text { @units.format(picometers, @units.places) }

// It's rounded as a count of last places, since a float holds a tie exactly only in that form.
fn Report.measured(self, picometers: F64) -> Text {
  places_per_unit = F64(10.pow(@units.places))
  last_place = F64(@units.picometers) / places_per_unit
  ((picometers / last_place).round() / places_per_unit).to_fixed(@units.places)
}

fn row(line: Str, move: Str, modes: Str, numbers: [Text]) -> Text {
  "{line.pad_start(6)}  {move.pad_end(7)} {modes.pad_end(9)}{columns(numbers)}\n"
}

fn total_row(name: Str, numbers: [Text]) -> Text { "{name.pad_end(14)}{columns(numbers)}\n" }

// Widths are fixed, so that a row can be printed before the next is known. A number that's too wide
// pushes the rest along, and is never cut.
fn columns(numbers: [Text]) -> Text {
  numbers.map(number => " {number.pad_start(number_width)}").join("")
}
