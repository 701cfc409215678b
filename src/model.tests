// Compares all that's printed with a model that works the other way round. It chooses a path first,
// walks it a degree at a time in floats, and then writes the program that should cut it, and the
// report that should come of that. It calls none of the checker's code.
import server/scenarios { run_command }
import ./command/tool { with_tool }
import ./messages
import ./model/arcs { ChosenArc, choose_arc }
import ./model/codes { CycleCode, DistanceCode, HomeCode, MotionCode, PlaneCode, RetractCode, Unit }
import ./model/compare { expect_lines }
import ./model/steps { CamStep, Coordinate, Hole, Move, Step }
import ./model/walk { Place, Point, Walk, chosen, origin, place, walk_through, zero }

table ToleranceOption | text: Str      | millimeters: F64 {
  usual               | ""             | 0.01
  tight               | " -t 0.005"    | 0.005
  in_inches           | " -t 0.0005in" | 0.0127
}

data Model {
  tolerance: ToleranceOption,
  shown: Unit,
  moves_only: Bool,
  motion: MotionCode = :g0,
  plane: PlaneCode = :g17,
  units: Unit = :mm,
  distance: DistanceCode = :g90,
  feed: F64? = none,
  feed_units: Unit = :mm,
  has_started_spindle: Bool = false,
  is_spindle_stopped: Bool = false,
  is_speed_zero: Bool = false,
  home: Point? = none,
  at: Point = origin,
  has_used_g43: Bool = false,
  is_length_cancelled: Bool = false,
  is_height_lost: Bool = false,
  cycle: OpenCycle? = none,
  retract: RetractCode = :g98,
  rapid: Walk = Walk {},
  cutting: Walk = Walk {},
  program: Text,
  rows: List<Text> = [],
  problems: List<Text> = [],
  rejected: Int = 0,
  mistake: Text? = none,  // Why the line that's being written would stop the path.
  stopped_at: Int? = none,
}

fn Model.take_step(edit self, line: Int, step: Step) {
  @write_settings(step)
  if step.move is some(move) {
    @end_cycle()
    if @motion.direction == 0 { @go_straight(line, move) } else { @go_round(line, move) }
  }

  @program += "\n"
}

fn Model.write_settings(edit self, step: Step) {
  if step.motion is some(code) {
    @motion = code
    @cycle = none
    @program += "{code.name} "
  }

  if step.plane is some(code) {
    @plane = code
    @program += "{code.name} "
  }

  if step.units is some(code) {
    @units = code.unit
    @program += "{code.name} "
  }

  if step.distance is some(code) {
    @distance = code
    @program += "{code.name} "
  }

  if step.feed is some(feed) {
    @feed = F64(feed) * @units.millimeters
    @feed_units = @units
    @program += "F{feed} "
  }

  if step.spindle is some(code) {
    @is_spindle_stopped = code is :m5
    if code is not :m5 { @has_started_spindle = true }
    @program += "{code.name} "
  }

  if step.speed is some(speed) {
    @is_speed_zero = speed == 0
    @program += "S{speed} "
  }
}

fn Model.go_straight(edit self, line: Int, move: Move) {
  if move.to.all(to => to is none) { return }
  var end = copy @at
  for axis, to in move.to { end[axis] = @write_position(axis, F64(to else continue)) }
  if move.to[2] is not none and @distance is :g90 { @is_height_lost = false }
  if @motion is :g1 { @need_height() }
  @go_to(line, @motion, end)
}

fn Model.go_round(edit self, line: Int, move: Move) {
  arc = choose_arc(chosen(@at), @plane, @motion, move)
  end = @write_arc(arc, is_helix: move.to[arc.plane.depth] is not none)
  @need_height()
  if arc.rejection(@units, @tolerance.millimeters) is some(reason) {
    @add_row(line, arc.motion, end, none)
    @rejected += 1
    @problems.push("line {line}: {reason}")
  } else {
    @add_row(line, arc.motion, end, arc.walk())
    @add_arc_details(arc)
  }
}

// Returns the arc's end.
fn Model.write_arc(edit self, arc: ChosenArc, is_helix: Bool) -> Point {
  (right, up, depth) = (arc.plane.right, arc.plane.up, arc.plane.depth)
  to = arc.point_at(1)
  var end = copy @at

  // A full circle names neither end, since rounding one would leave a gap.
  if arc.sweep < arcs.full_turn {
    for axis in [right, up] { end[axis] = @write_position(axis, to[axis]) }
  }

  if is_helix { end[depth] = @write_position(depth, to[depth]) }
  if arc.uses_r {
    @write('R', if arc.sweep < arcs.half_turn { arc.radius } else { -arc.radius })
  } else {
    for axis in [right, up] { @write("IJK"[axis], arc.center()[axis] - arc.start[axis]) }
  }

  end
}

fn Model.add_arc_details(edit self, arc: ChosenArc) {
  center = [arc.plane.right, arc.plane.up].sorted()
    .map(axis => "{Char("XYZ"[axis])} {@shown.near(arc.center()[axis])}")
  radii = "{@shown.near(arc.radius)} to {@shown.near(arc.radius + arc.stray)}"
  degrees = F64(arc.sweep) / 100
  @rows.push(
    "center {center.join(" ")} radius {radii} sweep {degrees - 0.005}~{degrees + 0.005} degrees"
  )
}

// `walk` is none for a rejected arc.
fn Model.add_row(edit self, line: Int, motion: MotionCode, end: Point, walk: Walk?) {
  var cells: List<Text> = ["{line} {motion.label} {@plane.label} {@units.label} {@distance.label}"]
  cells.append(chosen(end).map(position => @shown.near(position)))
  cells.push(walk.map(path => @shown.near(path.length)) else "REJECTED")
  if motion is not :g0 {
    cells.push(@feed.map(feed => (feed / @shown.millimeters).to_fixed(2)) else "unset")
  }

  if walk is not none and motion is not :g0 and @why_cut_is_unsafe() is some(reason) {
    _ = @problems.push_unique("line {line}: {reason}")
  }

  start = replace(edit @at, end)
  ends_at_start = [0, 1, 2].all(axis => start[axis].written == end[axis].written)
  is_circle = motion.direction != 0 and walk is not none
  if @moves_only and ends_at_start and not is_circle { return }
  @rows.push(cells.join(" "))
  if walk is some(path) {
    if motion is :g0 { @rapid.add(path) } else { @cutting.add(path) }
  }
}

fn Model.why_cut_is_unsafe(self) -> Text? {
  if (@feed else 0) == 0 { return messages.no_feed }
  if @feed_units != @units { return messages.stale_feed }
  is_still = (@is_spindle_stopped or @is_speed_zero) and @cycle?.code != :g84
  if is_still { messages.spindle_stopped } else { none }
}

// Returns the place that the word leads to.
fn Model.write_position(edit self, axis: Int, to: F64) -> Place {
  if axis == 2 and @distance is :g90 { @need_tool_length() }
  @write_place("XYZ"[axis], to, if @distance is :g91 { @at[axis] } else { zero })
}

fn Model.write_place(edit self, letter: u8, to: F64, from: Place = zero) -> Place {
  @write(letter, to - from.chosen)
  place(to, @units, from)
}

fn Model.write(edit self, letter: u8, millimeters: F64) {
  @program += "{Char(letter)}{@units.number(millimeters)} "
}

fn Model.arguments(self) -> Text {
  "- -u {@shown.name}{@tolerance.text}{if @moves_only { " --moves-only" } else { "" }}"
}

fn Model.report(self) -> List<Text> {
  unit = @shown.label
  start = chosen(@home else origin).map(position => @shown.near(position))
  var all = copy @rapid
  all.add(@cutting)
  var lines: List<Text> = [
    "Lengths: {unit}. Feeds: {unit}/min. Arc tolerance: {@shown.near(@tolerance.millimeters)} {unit}.",
    "line move modes to X to Y to Z length feed",
    "start {start.join(" ")}",
  ]
  lines.extend(@rows)
  lines.push("segments length")
  for (name, walk) in [("rapid", @rapid), ("cutting", @cutting), ("total", all)] {
    lines.push("{name} {walk.count} {@shown.near(walk.length)}")
  }

  for (name, walk) in [("overall", all), ("cutting", @cutting)] {
    if walk.count == 0 { continue }
    lines.push("{name} extent min max size")
    for axis, letter in ["X", "Y", "Z"] {
      (low, high, stray) = (walk.low[axis], walk.high[axis], walk.stray)
      lines.push(
        "{letter} {@shown.range(low - stray, low)} {@shown.range(high, high + stray)}"
          + " {@shown.range(high - low, high - low + 2 * stray)}"
      )
    }
  }

  verdict = match @problems.size {
    0 => "OK: no problems found."
    1 => "FAILED: 1 problem."
    else => "FAILED: {@problems.size} problems."
  }

  left_out = match @rejected {
    0 => ""
    1 => " The totals leave out 1 rejected arc."
    else => " The totals leave out {@rejected} rejected arcs."
  }

  stop = @stopped_at.map(line => " The path and totals leave out everything from line {line} on.")
  lines.push(verdict + left_out + (stop else ""))

  lines
}

data OpenCycle {
  code: CycleCode,
  depth: Place? = none,
  r_level: Place? = none,
  first_height: Place,
}

// This is exact in both units, and is never a height that another kind of move ends at.
fn height_of(level: Int) -> F64 { 1.27 * F64(level) + 0.00254 }

fn Model.take_cam_step(edit self, line: Int, cam: CamStep) {
  if cam.retract is some(code) {
    @retract = code
    @program += "{code.name} "
  }

  if cam.tool is some(words) {
    @program += words.text
    if words is :m6 | :g43_with_m6 and @has_started_spindle { @is_spindle_stopped = true }
    if words is not :g43 and @has_used_g43 { @is_height_lost = true }
    if words.applies { (@has_used_g43, @is_length_cancelled) = (true, false) }
    if words.cancels and @has_used_g43 { @is_length_cancelled = true }
  }

  step = cam.step
  hole: Hole = match cam.action {
    :plain => {
      if cam.ends_cycle { @end_cycle() }
      @take_step(line, step)
      return @refuse_g43_in_cycle(cam)
    }
    :g28(to) | :g53(to) => {
      if cam.ends_cycle { @end_cycle() }
      @write_settings(step)
      @go_by_home(line, if cam.action is :g28(_) { :g28 } else { :g53 }, to)
      @program += "\n"
      return @refuse_g43_in_cycle(cam)
    }
    :new_hole(given, code, depth, r_level) => {
      @write_settings(Step { ..step, motion: none, plane: :g17, distance: :g90 })
      Hole { ..given, code, depth, r_level }
    }
    :next_hole(given) => {
      @write_settings(Step { ..step, motion: none, plane: none })
      given
    }
  }

  @write_cycle_code(hole)
  @refuse_g43_in_cycle(cam)
  if hole.has_words() { @write_hole(line, hole) }
  @program += "\n"
}

fn Model.end_cycle(edit self) {
  if @cycle is not none { @program += "G80 " }
  @cycle = none
}

fn Model.refuse(edit self, reason: Str) {
  if @mistake is none { @mistake = reason }
}

fn Model.refuse_g43_in_cycle(edit self, cam: CamStep) {
  if @cycle is not none and cam.tool is some(words) and words.applies {
    @refuse(messages.during_cycle("G43"))
  }
}

fn Model.need_tool_length(edit self) {
  if @is_length_cancelled { @refuse(messages.no_tool_length) }
}

fn Model.need_height(edit self) {
  if @is_height_lost { @refuse(messages.lost_height) }
}

fn Model.go_by_home(edit self, line: Int, code: HomeCode, to: [Coordinate?; 3]) {
  if to.all(position => position is none) { return }
  @program += "{code.label} "
  if @home is none { @refuse(messages.no_home(code.label)) }

  if @cycle is not none { @refuse(messages.during_cycle(code.label)) }

  home = @home else @at
  var named = copy @at, homed = copy @at
  for axis, position in to {
    target = F64(position else continue)
    homed[axis] = home[axis]
    named[axis] = match code {
      :g28 => @write_position(axis, target)
      :g53 => @write_place("XYZ"[axis], target, home[axis])
    }
  }

  @go_to(line, :g0, named)
  match code {
    :g28 => @go_to(line, :g0, homed)
    :g53 => if @motion is not :g0 or @distance is :g91 { @refuse(messages.from_home_modes) }
  }
}

fn Model.write_cycle_code(edit self, hole: Hole) {
  code = hole.code else return
  @program += "{code.name} "
  if code is :g73 | :g83 { @program += "Q1 " }
  if hole.dwells { @program += "P0.5 " }
  first = OpenCycle { code, first_height: @at[2] }
  @cycle = OpenCycle { ..@cycle else first, code }
}

fn Model.write_hole(edit self, line: Int, hole: Hole) {
  var cycle = @cycle else return
  var above = copy @at
  for axis, to in hole.over {
    above[axis] = @write_place("XY"[axis], F64(to else continue))
  }

  if hole.depth is some(depth) { cycle.depth = @write_place('Z', height_of(depth)) }
  if hole.r_level is some(level) { cycle.r_level = @write_place('R', height_of(level)) }
  @cycle = cycle
  @drill(line, cycle, above)
}

fn Model.drill(edit self, line: Int, cycle: OpenCycle, above: Point) {
  @need_tool_length()
  if @plane is not :g17 or @distance is :g91 { @refuse(messages.hole_modes) }
  bottom = cycle.depth else return @refuse(messages.hole_without_levels)
  top = cycle.r_level else return @refuse(messages.hole_without_levels)
  if bottom.chosen >= top.chosen { @refuse(messages.hole_without_depth) }
  if above[2].chosen < top.chosen - 0.000001 { @refuse(messages.start_below_r) }

  (x, y) = (above[0], above[1])
  @go_to(line, :g0, above)
  @go_to(line, :g0, [x, y, top])
  @go_to(line, :g1, [x, y, bottom])
  if cycle.code is :g84 | :g85 { @go_to(line, :g1, [x, y, top]) }
  @go_to(line, :g0, [x, y, if @retract is :g99 { top } else { cycle.first_height }])
}

fn Model.go_to(edit self, line: Int, motion: MotionCode, end: Point) {
  @add_row(line, motion, end, walk_through([chosen(@at), chosen(end)]))
}

fn expect_agreement(model: Model, arguments: Str) {
  with_tool(() => {
    result = run_command(arguments, input: model.program)
    expect_lines(result.stdout, model.report())
    expect_lines(result.stderr, model.problems)
    expect result.exit_code == if model.problems.is_empty() { 0 } else { 1 }
  })
}

table Ending   | text: Str {
  missing      | ""
  m2           | "M2"
  m30          | "M30\n"
  percent_sign | "%\n"
}

type Steps = List<Step> where it.size <= 12

test "the report matches a path that was walked step by step" (
  steps: Steps,
  tolerance: ToleranceOption,
  shown: Unit,
  moves_only: Bool,
  is_opened: Bool,
  ending: Ending,
) with scenarios {
  var model = Model {
    tolerance,
    shown,
    moves_only,
    program: if is_opened { "%\nG0\n" } else { "\nG0\n" },
  }

  for index, step in steps { model.take_step(index + 3, step) }
  model.program += ending.text
  if is_opened and ending is :missing {
    model.problems.push("line {steps.size + 2}: {messages.cut_off}")
  }

  expect_agreement(model, model.arguments())
}

type CamSteps = List<CamStep> where it.size <= 30
type Mistakes = Int where 0 <= it <= 20

// The first `mended` lines that would stop the path are left blank, so that it gets further.
test "a CAM program's report matches the model, as far as its first mistake" (
  steps: CamSteps,
  home: [Coordinate; 3]?,
  mended: Mistakes,
  shown: Unit,
  moves_only: Bool,
) with scenarios {
  var model = Model { tolerance: :usual, shown, moves_only, program: "G0\n" }, mistakes = 0
  var arguments = model.arguments()
  if home is some([x, y, z]) {
    arguments += " --home {x},{y}mm,{(F64(z) / 25.4).to_fixed(8)}in"
    model.at = [place(F64(x), :mm), place(F64(y), :mm), place(F64(z), :inch)]
    model.home = model.at
  }

  for index, step in steps {
    line = index + 2
    var next = copy model
    next.take_cam_step(line, step)
    if model.stopped_at is not none {
      model.program = next.program
    } else if next.mistake is some(reason) {
      mistakes += 1
      model.program = if mistakes <= mended { model.program + "\n" } else { next.program }
      if mistakes > mended {
        model.problems.push("line {line}: {reason}")
        model.stopped_at = line
      }
    } else {
      model = next
    }
  }

  expect_agreement(model, arguments)
}
