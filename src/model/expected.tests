// What the model expects the command to print.
import ./arcs { ChosenArc }
import ./codes { MotionCode, Unit }
import ./options { Options }
import ./state { State }
import ./walk { Walk, chosen }

pub data Expected {
  rows: List<Text> = [],
  rapid: Walk = Walk {},
  cutting: Walk = Walk {},
  problems: List<Text> = [],
  rejected: Int = 0,
  stopped_at: Int? = none,
}

// A hole with two cuts has its problem only once.
pub fn Expected.add_problem(edit self, line: Int, message: Str) {
  _ = @problems.push_unique("line {line}: {message}")
}

// `state` is that at the row's end, and `walk` is none for a rejected arc.
pub fn Expected.add_row(
  edit self,
  line: Int,
  motion: MotionCode,
  state: State,
  walk: Walk?,
  shown: Unit,
) {
  modes = "{state.plane.label} {state.units.label} {state.distance.label}"
  var cells: List<Text> = ["{line} {motion.label} {modes}"]
  cells.append(chosen(state.at).map(position => shown.near(position)))
  cells.push(walk.map(path => shown.near(path.length)) else "REJECTED")
  if motion is not :g0 {
    feed = state.feed.map(given => (given.millimeters / shown.millimeters).to_fixed(2))
    cells.push(feed else "unset")
  }

  @rows.push(cells.join(" "))
  if walk is some(path) {
    if motion is :g0 { @rapid.add(path) } else { @cutting.add(path) }
  }
}

pub fn Expected.add_arc_details(edit self, arc: ChosenArc, shown: Unit) {
  center = [arc.plane.right, arc.plane.up].sorted()
    .map(axis => "{Char("XYZ"[axis])} {shown.near(arc.center()[axis])}")
  radii = "{shown.near(arc.radius)} to {shown.near(arc.radius + arc.stray)}"
  degrees = F64(arc.sweep) / 100
  @rows.push(
    "center {center.join(" ")} radius {radii} sweep {degrees - 0.005}~{degrees + 0.005} degrees"
  )
}

pub fn Expected.report(self, options: Options) -> List<Text> {
  shown = options.shown
  tolerance = "{shown.near(options.tolerance.millimeters)} {shown.label}"
  start = chosen(options.start()).map(position => shown.near(position))
  var all = copy @rapid
  all.add(@cutting)
  var lines: List<Text> = [
    "Lengths: {shown.label}. Feeds: {shown.label}/min. Arc tolerance: {tolerance}.",
    "line move modes to X to Y to Z length feed",
    "start {start.join(" ")}",
  ]
  lines.extend(@rows)
  lines.push("segments length")
  for (name, walk) in [("rapid", @rapid), ("cutting", @cutting), ("total", all)] {
    lines.push("{name} {walk.count} {shown.near(walk.length)}")
  }

  lines.append(extent("overall", all, shown))
  lines.append(extent("cutting", @cutting, shown))
  lines.push(@verdict())
  lines
}

fn extent(name: Str, walk: Walk, shown: Unit) -> List<Text> {
  if walk.count == 0 { return [] }
  var lines: List<Text> = ["{name} extent min max size"]
  for axis, letter in ["X", "Y", "Z"] {
    (low, high, stray) = (walk.low[axis], walk.high[axis], walk.stray)
    lines.push(
      "{letter} {shown.range(low - stray, low)} {shown.range(high, high + stray)}"
        + " {shown.range(high - low, high - low + 2 * stray)}"
    )
  }

  lines
}

fn Expected.verdict(self) -> Text {
  outcome = match @problems.size {
    0 => "OK: no problems found."
    1 => "FAILED: 1 problem."
    else => "FAILED: {@problems.size} problems."
  }

  left_out = match @rejected {
    0 => ""
    1 => " The totals leave out 1 rejected arc."
    else => " The totals leave out {@rejected} rejected arcs."
  }

  stop = @stopped_at.map(line => " The path and totals leave out everything from line {line} on.")
  outcome + left_out + (stop else "")
}
