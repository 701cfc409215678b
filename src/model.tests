// Compares all that's printed with a model that works the other way round. It chooses a path first,
// walks it a degree at a time in floats, and then writes the program that should cut it, and the
// report that should come of that. It calls none of the checker's code.
import server/scenarios { run_command }
import ./command/tool { with_tool }
import ./messages
import ./model/codes { CycleCode, DistanceCode, HomeCode, MotionCode, PlaneCode, RetractCode, Unit }
import ./model/compare { expect_lines }
import ./model/steps { CamStep, Coordinate, Hole, Move, Step }

table ToleranceOption | text: Str      | millimeters: F64 {
  usual               | ""             | 0.01
  tight               | " -t 0.005"    | 0.005
  in_inches           | " -t 0.0005in" | 0.0127
}

// `stray` is the most by which an arc's radii differed, which is how much too large the box may be.
data Walk {
  count: Int = 0,
  length: F64 = 0,
  low: [F64; 3] = [F64.infinity(); 3],
  high: [F64; 3] = [-F64.infinity(); 3],
  stray: F64 = 0,
}

data Model {
  tolerance: ToleranceOption,
  shown: Unit,
  moves_only: Bool,
  motion: MotionCode = :g0,
  plane: PlaneCode = :g17,
  units: Unit = :mm,
  distance: DistanceCode = :g90,
  feed: F64? = none,
  feed_units: Unit = :mm,
  has_started_spindle: Bool = false,
  is_spindle_stopped: Bool = false,
  is_speed_zero: Bool = false,
  home: [F64; 3]? = none,
  at: [F64; 3] = [0, 0, 0],
  // Only an exact position tells whether a row goes anywhere. These are in picometers, and follow
  // the program's rounded numbers.
  exact_home: [Int; 3] = [0, 0, 0],
  exact_at: [Int; 3] = [0, 0, 0],
  exact_row_start: [Int; 3] = [0, 0, 0],
  has_used_g43: Bool = false,
  is_length_cancelled: Bool = false,
  is_height_lost: Bool = false,
  cycle: OpenCycle? = none,
  retract: RetractCode = :g98,
  rapid: Walk = Walk {},
  cutting: Walk = Walk {},
  program: Text,
  rows: List<Text> = [],
  problems: List<Text> = [],
  rejected: Int = 0,
  mistake: Text? = none,  // Why the line that's being written would stop the path.
  stopped_at: Int? = none,
}

fn Model.take_step(edit self, line: Int, step: Step) {
  @write_settings(step)
  if step.move is some(move) {
    @end_cycle()
    if @motion.direction == 0 { @go_straight(line, move) } else { @go_round(line, move) }
  }

  @program += "\n"
}

fn Model.write_settings(edit self, step: Step) {
  if step.motion is some(code) {
    @motion = code
    @cycle = none
    @program += "{code.name} "
  }

  if step.plane is some(code) {
    @plane = code
    @program += "{code.name} "
  }

  if step.units is some(code) {
    @units = code.unit
    @program += "{code.name} "
  }

  if step.distance is some(code) {
    @distance = code
    @program += "{code.name} "
  }

  if step.feed is some(feed) {
    @feed = F64(feed) * @units.millimeters
    @feed_units = @units
    @program += "F{feed} "
  }

  if step.spindle is some(code) {
    @is_spindle_stopped = code is :m5
    if code is not :m5 { @has_started_spindle = true }
    @program += "{code.name} "
  }

  if step.speed is some(speed) {
    @is_speed_zero = speed == 0
    @program += "S{speed} "
  }
}

fn Model.go_straight(edit self, line: Int, move: Move) {
  if move.to.all(to => to is none) { return }
  start = @at
  for axis, to in move.to {
    @at[axis] = F64(to else continue)
    @write_position(axis, start[axis], @at[axis])
  }

  if move.to[2] is not none and @distance is :g90 { @is_height_lost = false }
  if @motion is :g1 { @need_height() }
  @add_row(line, @motion, walk_through([start, @at]))
}

fn Model.go_round(edit self, line: Int, move: Move) {
  start = @at
  (right, up, depth) = (@plane.right, @plane.up, @plane.depth)
  radius = F64(move.radius.0) + F64(move.radius.1) / 100
  start_angle = 100 * move.start_angle.0 - move.start_angle.1
  sweep = 100 * move.sweep.0 - move.sweep.1
  first = (F64(start_angle) / 100).to_radians()
  rise = if move.to[depth] is some(to) { F64(to) - start[depth] } else { 0.0 }

  // R can't give a full circle, and near a half or a whole one, rounding moves its center too far.
  uses_r = move.uses_r and 100 <= sweep % 18_000 <= 17_900
  stray = if uses_r or sweep == 36_000 { 0.0 } else { 0.003 * F64(move.stray else 0) }
  var center = copy start
  center[right] -= radius * first.cos()
  center[up] -= radius * first.sin()

  // The walk stops at each whole degree, and so on each axis.
  var stops: List<[F64; 3]> = [start]
  var turned = (if @motion is :g2 { start_angle - 1 } else { -start_angle - 1 }).floor_mod(100) + 1
  loop {
    part = min(F64(turned) / F64(sweep), 1)
    angle = first + @motion.direction * part * (F64(sweep) / 100).to_radians()
    @at[right] = center[right] + (radius + part * stray) * angle.cos()
    @at[up] = center[up] + (radius + part * stray) * angle.sin()
    @at[depth] = start[depth] + part * rise
    stops.push(@at)
    if turned >= sweep { break }
    turned += 100
  }

  // A full circle names neither end, since rounding one would leave a gap.
  if sweep < 36_000 {
    for axis in [right, up] { @write_position(axis, start[axis], @at[axis]) }
  }

  if move.to[depth] is not none { @write_position(depth, start[depth], @at[depth]) }
  if uses_r {
    @write('R', if sweep < 18_000 { radius } else { -radius })
  } else {
    for axis in [right, up] { @write("IJK"[axis], center[axis] - start[axis]) }
  }

  @need_height()
  if stray.abs() > @tolerance.millimeters { return @reject_radii(line, radius, radius + stray) }
  (step, step_label) = step_in(@units)
  if not uses_r
      and sweep < 18_000
      and [right, up].all(axis => (@at[axis] - start[axis]).abs() < step) {
    return @reject(line, messages.may_be_full_circle(step_label))
  }

  @add_row(line, @motion, Walk { ..walk_through(stops), stray: stray.abs() })
  letters =
    [min(right, up), max(right, up)].map(axis => "{Char("XYZ"[axis])} {@shown.near(center[axis])}")
  degrees = F64(sweep) / 100
  @rows.push(
    "center {letters.join(" ")} radius {@shown.near(radius)} to {@shown.near(radius + stray)}"
      + " sweep {degrees - 0.005}~{degrees + 0.005} degrees"
  )
}

fn walk_through(stops: [[F64; 3]]) -> Walk {
  var walk = Walk { count: 1 }
  for at, stop in stops {
    before = stops[max(at - 1, 0)]
    length = [0, 1, 2].sum(axis => (stop[axis] - before[axis]).powi(2)).sqrt()
    walk.add(Walk { length, low: stop, high: stop })
  }

  walk
}

fn Walk.add(edit self, other: Walk) {
  @count += other.count
  @length += other.length
  @stray = max(@stray, other.stray)
  for axis in 0..3 {
    @low[axis] = min(@low[axis], other.low[axis])
    @high[axis] = max(@high[axis], other.high[axis])
  }
}

// `walk` is none for a rejected arc.
fn Model.add_row(edit self, line: Int, motion: MotionCode, walk: Walk?) {
  var cells: List<Text> = ["{line} {motion.label} {@plane.label} {@units.label} {@distance.label}"]
  cells.append(@at.map(position => @shown.near(position)))
  cells.push(walk.map(path => @shown.near(path.length)) else "REJECTED")
  if motion is not :g0 {
    cells.push(@feed.map(feed => (feed / @shown.millimeters).to_fixed(2)) else "unset")
  }

  if walk is not none and motion is not :g0 and @why_cut_is_unsafe() is some(reason) {
    _ = @problems.push_unique("line {line}: {reason}")
  }

  ends_at_start = replace(edit @exact_row_start, @exact_at) == @exact_at
  is_circle = motion.direction != 0 and walk is not none
  if @moves_only and ends_at_start and not is_circle { return }
  @rows.push(cells.join(" "))
  if walk is some(path) {
    if motion is :g0 { @rapid.add(path) } else { @cutting.add(path) }
  }
}

fn Model.why_cut_is_unsafe(self) -> Text? {
  if (@feed else 0) == 0 { return messages.no_feed }
  if @feed_units != @units { return messages.stale_feed }
  is_still = (@is_spindle_stopped or @is_speed_zero) and @cycle?.code != :g84
  if is_still { messages.spindle_stopped } else { none }
}

// In millimeters, and as a message gives it.
table step_in(unit: Unit) -> (F64, Str) {
  :mm   => (0.001, "0.0010 mm")
  :inch => (0.00254, "0.00010 in")
}

fn Model.reject_radii(edit self, line: Int, start_radius: F64, end_radius: F64) {
  lengths = [start_radius, end_radius, @tolerance.millimeters].map(
    length => "{@units.near(length)} {@units.label}"
  )
  @reject(line, messages.radii_differ(lengths[0], lengths[1], lengths[2]))
}

fn Model.reject(edit self, line: Int, reason: Str) {
  @add_row(line, @motion, none)
  @rejected += 1
  @problems.push("line {line}: {reason}")
}

fn Model.write_position(edit self, axis: Int, from: F64, to: F64) {
  if axis == 2 and @distance is :g90 { @need_tool_length() }
  number = if @distance is :g91 { to - from } else { to }
  @write("XYZ"[axis], number)
  @exact_at[axis] = @units.as_written(number) + if @distance is :g91 { @exact_at[axis] } else { 0 }
}

// The picometers that a length comes to, once it's written to eight places in these units.
fn Unit.as_written(self, millimeters: F64) -> Int {
  digits = (millimeters / @millimeters).to_fixed(8).replace(".", "")
  (digits.to_int() else panic("expected digits")) * @eighth_place
}

fn Model.write(edit self, letter: u8, millimeters: F64) {
  @program += "{Char(letter)}{(millimeters / @units.millimeters).to_fixed(8)} "
}

fn Model.arguments(self) -> Text {
  "- -u {@shown.name}{@tolerance.text}{if @moves_only { " --moves-only" } else { "" }}"
}

fn Model.report(self) -> List<Text> {
  unit = @shown.label
  start = (@home else [0, 0, 0]).map(position => @shown.near(position))
  var all = copy @rapid
  all.add(@cutting)
  var lines: List<Text> = [
    "Lengths: {unit}. Feeds: {unit}/min. Arc tolerance: {@shown.near(@tolerance.millimeters)} {unit}.",
    "line move modes to X to Y to Z length feed",
    "start {start.join(" ")}",
  ]
  lines.extend(@rows)
  lines.push("segments length")
  for (name, walk) in [("rapid", @rapid), ("cutting", @cutting), ("total", all)] {
    lines.push("{name} {walk.count} {@shown.near(walk.length)}")
  }

  for (name, walk) in [("overall", all), ("cutting", @cutting)] {
    if walk.count == 0 { continue }
    lines.push("{name} extent min max size")
    for axis, letter in ["X", "Y", "Z"] {
      (low, high, stray) = (walk.low[axis], walk.high[axis], walk.stray)
      lines.push(
        "{letter} {@shown.range(low - stray, low)} {@shown.range(high, high + stray)}"
          + " {@shown.range(high - low, high - low + 2 * stray)}"
      )
    }
  }

  verdict = match @problems.size {
    0 => "OK: no problems found."
    1 => "FAILED: 1 problem."
    else => "FAILED: {@problems.size} problems."
  }

  left_out = match @rejected {
    0 => ""
    1 => " The totals leave out 1 rejected arc."
    else => " The totals leave out {@rejected} rejected arcs."
  }

  stop = @stopped_at.map(line => " The path and totals leave out everything from line {line} on.")
  lines.push(verdict + left_out + (stop else ""))

  lines
}

fn Unit.near(self, millimeters: F64) -> Text { @range(millimeters, millimeters) }

// Stands for a printed length in this range. The program's numbers and the report's are rounded,
// and a degree's chord is 13 parts in a million shorter than its arc.
fn Unit.range(self, low: F64, high: F64) -> Text {
  error = (0.00015 + 0.000013 * min(low.abs(), high.abs())) / @millimeters + @last_place / 2
  "{low / @millimeters - error}~{high / @millimeters + error}"
}

data OpenCycle {
  code: CycleCode,
  depth: F64?,
  r_level: F64?,
  first_height: F64,
  exact_first_height: Int,
}

// This is exact in both units, and is never a height that another kind of move ends at.
fn height_of(level: Int) -> F64 { 1.27 * F64(level) + 0.00254 }

fn Model.take_cam_step(edit self, line: Int, cam: CamStep) {
  if cam.retract is some(code) {
    @retract = code
    @program += "{code.name} "
  }

  if cam.tool is some(words) {
    @program += words.text
    if words is :m6 | :g43_with_m6 and @has_started_spindle { @is_spindle_stopped = true }
    if words is not :g43 and @has_used_g43 { @is_height_lost = true }
    if words.applies { (@has_used_g43, @is_length_cancelled) = (true, false) }
    if words.cancels and @has_used_g43 { @is_length_cancelled = true }
  }

  step = cam.step
  hole: Hole = match cam.action {
    :plain => {
      if cam.ends_cycle { @end_cycle() }
      @take_step(line, step)
      return @refuse_g43_in_cycle(cam)
    }
    :g28(to) | :g53(to) => {
      if cam.ends_cycle { @end_cycle() }
      @write_settings(step)
      @go_by_home(line, if cam.action is :g28(_) { :g28 } else { :g53 }, to)
      @program += "\n"
      return @refuse_g43_in_cycle(cam)
    }
    :new_hole(given, code, depth, r_level) => {
      @write_settings(Step { ..step, motion: none, plane: :g17, distance: :g90 })
      Hole { ..given, code, depth, r_level }
    }
    :next_hole(given) => {
      @write_settings(Step { ..step, motion: none, plane: none })
      given
    }
  }

  @write_hole(hole)
  @refuse_g43_in_cycle(cam)
  if hole
      != Hole { code: none, over: [none, none], depth: none, r_level: none, dwells: hole.dwells } {
    @drill(line, hole)
  }

  @program += "\n"
}

fn Model.end_cycle(edit self) {
  if @cycle is not none { @program += "G80 " }
  @cycle = none
}

fn Model.refuse(edit self, reason: Str) {
  if @mistake is none { @mistake = reason }
}

fn Model.refuse_g43_in_cycle(edit self, cam: CamStep) {
  if @cycle is not none and cam.tool is some(words) and words.applies {
    @refuse(messages.during_cycle("G43"))
  }
}

fn Model.need_tool_length(edit self) {
  if @is_length_cancelled { @refuse(messages.no_tool_length) }
}

fn Model.need_height(edit self) {
  if @is_height_lost { @refuse(messages.lost_height) }
}

fn Model.go_by_home(edit self, line: Int, code: HomeCode, to: [Coordinate?; 3]) {
  if to.all(position => position is none) { return }
  @program += "{code.label} "
  if @home is none { @refuse(messages.no_home(code.label)) }

  if @cycle is not none { @refuse(messages.during_cycle(code.label)) }

  home = @home else @at
  var named = copy @at, homed = copy @at
  for axis, position in to {
    named[axis] = F64(position else continue)
    homed[axis] = home[axis]
    if code is :g28 {
      @write_position(axis, @at[axis], named[axis])
    } else {
      @write("XYZ"[axis], named[axis] - home[axis])
      @exact_at[axis] = @exact_home[axis] + @units.as_written(named[axis] - home[axis])
    }
  }

  @go_to(line, :g0, named)
  if code is :g28 {
    for axis, position in to {
      if position is not none { @exact_at[axis] = @exact_home[axis] }
    }

    return @go_to(line, :g0, homed)
  }

  if @motion is not :g0 or @distance is :g91 { @refuse(messages.from_home_modes) }
}

fn Model.write_hole(edit self, hole: Hole) {
  if hole.code is some(code) {
    @program += "{code.name} {if code is :g73 | :g83 { "Q1 " } else { "" }}"
    if hole.dwells { @program += "P0.5 " }
    first = OpenCycle {
      code,
      depth: none,
      r_level: none,
      first_height: @at[2],
      exact_first_height: @exact_at[2],
    }

    @cycle = OpenCycle { ..@cycle else first, code }
  }

  some(cycle) = edit @cycle else return
  if hole.depth is some(depth) { cycle.depth = height_of(depth) }
  if hole.r_level is some(level) { cycle.r_level = height_of(level) }
  for axis, position in hole.over { @write("XY"[axis], F64(position else continue)) }
  if hole.depth is some(depth) { @write('Z', height_of(depth)) }
  if hole.r_level is some(level) { @write('R', height_of(level)) }
}

fn Model.drill(edit self, line: Int, hole: Hole) {
  OpenCycle { code, depth, r_level, first_height, exact_first_height } = @cycle else return
  @need_tool_length()
  if @plane is not :g17 or @distance is :g91 { @refuse(messages.hole_modes) }
  (some(bottom), some(top)) = (depth, r_level) else return @refuse(messages.hole_without_levels)
  if bottom >= top { @refuse(messages.hole_without_depth) }
  if @at[2] < top - 0.000001 { @refuse(messages.start_below_r) }

  x = hole.over[0].map(position => F64(position)) else @at[0]
  y = hole.over[1].map(position => F64(position)) else @at[1]
  for axis, position in hole.over {
    @exact_at[axis] = @units.as_written(F64(position else continue))
  }

  @go_to(line, :g0, [x, y, @at[2]])
  @go_to_level(line, :g0, top)
  @go_to_level(line, :g1, bottom)
  if code is :g84 | :g85 { @go_to_level(line, :g1, top) }
  if @retract is :g99 { return @go_to_level(line, :g0, top) }
  @exact_at[2] = exact_first_height
  @go_to(line, :g0, [x, y, first_height])
}

fn Model.go_to_level(edit self, line: Int, motion: MotionCode, height: F64) {
  @exact_at[2] = @units.as_written(height)
  @go_to(line, motion, [@at[0], @at[1], height])
}

fn Model.go_to(edit self, line: Int, motion: MotionCode, take end: [F64; 3]) {
  start = replace(edit @at, end)
  @add_row(line, motion, walk_through([start, @at]))
}

fn expect_agreement(model: Model, arguments: Str) {
  with_tool(() => {
    result = run_command(arguments, input: model.program)
    expect_lines(result.stdout, model.report())
    expect_lines(result.stderr, model.problems)
    expect result.exit_code == if model.problems.is_empty() { 0 } else { 1 }
  })
}

table Ending   | text: Str {
  missing      | ""
  m2           | "M2"
  m30          | "M30\n"
  percent_sign | "%\n"
}

type Steps = List<Step> where it.size <= 12

test "the report matches a path that was walked step by step" (
  steps: Steps,
  tolerance: ToleranceOption,
  shown: Unit,
  moves_only: Bool,
  is_opened: Bool,
  ending: Ending,
) with scenarios {
  var model = Model {
    tolerance,
    shown,
    moves_only,
    program: if is_opened { "%\nG0\n" } else { "\nG0\n" },
  }

  for index, step in steps { model.take_step(index + 3, step) }
  model.program += ending.text
  if is_opened and ending is :missing {
    model.problems.push("line {steps.size + 2}: {messages.cut_off}")
  }

  expect_agreement(model, model.arguments())
}

type CamSteps = List<CamStep> where it.size <= 30
type Mistakes = Int where 0 <= it <= 20

// The first `mended` lines that would stop the path are left blank, so that it gets further.
test "a CAM program's report matches the model, as far as its first mistake" (
  steps: CamSteps,
  home: [Coordinate; 3]?,
  mended: Mistakes,
  shown: Unit,
  moves_only: Bool,
) with scenarios {
  var model = Model { tolerance: :usual, shown, moves_only, program: "G0\n" }, mistakes = 0
  var arguments = model.arguments()
  if home is some([x, y, z]) {
    arguments += " --home {x},{y}mm,{(F64(z) / 25.4).to_fixed(8)}in"
    model.at = [F64(x), F64(y), F64(z)]
    model.home = model.at
    model.exact_home = [x * 1_000_000_000, y * 1_000_000_000, Unit.inch.as_written(F64(z))]
    model.exact_at = model.exact_home
    model.exact_row_start = model.exact_home
  }

  for index, step in steps {
    line = index + 2
    var next = copy model
    next.take_cam_step(line, step)
    if model.stopped_at is not none {
      model.program = next.program
    } else if next.mistake is some(reason) {
      mistakes += 1
      model.program = if mistakes <= mended { model.program + "\n" } else { next.program }
      if mistakes > mended {
        model.problems.push("line {line}: {reason}")
        model.stopped_at = line
      }
    } else {
      model = next
    }
  }

  expect_agreement(model, arguments)
}
