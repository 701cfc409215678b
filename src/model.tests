// Compares the printed report with a model that works the other way round. It chooses a path first,
// walks it a degree at a time in floats, and then writes the program that should cut it. It calls
// none of the checker's code.
import server/scenarios { run_command }
import ./main as command

type Coordinate = Int where -200 <= it <= 200
type Degrees = Int where 1 <= it <= 360
type Radius = Int where 1 <= it <= 100

table MotionCode | label: Str | direction: F64 {
  g0             | "rapid"    | 0
  g1             | "line"     | 0
  g2             | "arc cw"   | -1
  g3             | "arc ccw"  | 1
}

// Seen from the positive end of `depth`, `right` points right and `up` points up.
table PlaneCode | label: Str | right: Int | up: Int | depth: Int {
  g17           | "XY"       | 0          | 1       | 2
  g18           | "ZX"       | 2          | 0       | 1
  g19           | "YZ"       | 1          | 2       | 0
}

table UnitCode | label: Str | millimeters: F64 {
  g21          | "mm"       | 1
  g20          | "in"       | 25.4
  g71          | "mm"       | 1
  g70          | "in"       | 25.4
}

table DistanceCode | label: Str {
  g90              | "abs"
  g91              | "inc"
}

data Step {
  motion: MotionCode?,
  plane: PlaneCode?,
  units: UnitCode?,
  distance: DistanceCode?,
  move: Move?,
}

// A straight move uses only `to`, in millimeters. An arc uses it only for a helix's depth.
data Move {
  to: [Coordinate?; 3],
  radius: Radius,
  start_angle: Degrees,
  sweep: Degrees,
  uses_r: Bool,
}

data Row { label: Text, numbers: List<F64> }

data Model {
  motion: MotionCode = :g0,
  plane: PlaneCode = :g17,
  units: UnitCode = :g21,
  distance: DistanceCode = :g90,
  at: [F64; 3] = [0, 0, 0],
  low: [F64; 3] = [0, 0, 0],
  high: [F64; 3] = [0, 0, 0],
  walked: F64 = 0,
  program: Text = "G0\n",
  rows: List<Row> = [],
}

fn Model.take_step(edit self, line: Int, step: Step) {
  if step.motion is some(code) {
    @motion = code
    @program += "{code.name} "
  }

  if step.plane is some(code) {
    @plane = code
    @program += "{code.name} "
  }

  if step.units is some(code) {
    @units = code
    @program += "{code.name} "
  }

  if step.distance is some(code) {
    @distance = code
    @program += "{code.name} "
  }

  if step.move is some(move) and (@motion.direction != 0 or move.to.any(to => to is not none)) {
    walked_before = @walked
    if @motion.direction == 0 { @go_straight(move) } else { @go_round(move) }
    @rows.push(Row {
      label: "{line} {@motion.label} {@plane.label} {@units.label} {@distance.label}",
      numbers: [@at[0], @at[1], @at[2], @walked - walked_before],
    })
  }

  @program += "\n"
}

fn Model.go_straight(edit self, move: Move) {
  var end = copy @at
  for axis, to in move.to {
    end[axis] = F64(to else continue)
    @write_position(axis, @at[axis], end[axis])
  }

  @walk_to(end)
}

fn Model.go_round(edit self, move: Move) {
  start = @at
  (right, up, depth) = (@plane.right, @plane.up, @plane.depth)
  radius = F64(move.radius)
  first = F64(move.start_angle).to_radians()
  rise = if move.to[depth] is some(to) { F64(to) - start[depth] } else { 0.0 }
  for degree in 1..=move.sweep {
    angle = first + @motion.direction * F64(degree).to_radians()
    var next = copy start
    next[right] += radius * (angle.cos() - first.cos())
    next[up] += radius * (angle.sin() - first.sin())
    next[depth] += rise * F64(degree) / F64(move.sweep)
    @walk_to(next)
  }

  // A full circle names neither end, since rounding one would leave a gap.
  if move.sweep < 360 {
    for axis in [right, up] { @write_position(axis, start[axis], @at[axis]) }
  }

  if move.to[depth] is not none { @write_position(depth, start[depth], @at[depth]) }

  // R can't give a full circle, and rounding moves a half circle's center too far to compare.
  if move.uses_r and move.sweep % 180 != 0 {
    @write('R', if move.sweep < 180 { radius } else { -radius })
  } else {
    @write("IJK"[right], -radius * first.cos())
    @write("IJK"[up], -radius * first.sin())
  }
}

fn Model.walk_to(edit self, next: [F64; 3]) {
  @walked += [0, 1, 2].sum(axis => (next[axis] - @at[axis]).powi(2)).sqrt()
  for axis in 0..3 {
    @low[axis] = min(@low[axis], next[axis])
    @high[axis] = max(@high[axis], next[axis])
  }

  @at = next
}

fn Model.write_position(edit self, axis: Int, from: F64, to: F64) {
  @write("XYZ"[axis], if @distance is :g91 { to - from } else { to })
}

fn Model.write(edit self, letter: u8, millimeters: F64) {
  @program += "{Char(letter)}{(millimeters / @units.millimeters).to_fixed(8)} "
}

// The report has four places, and a degree's chord is 13 parts in a million shorter than its arc.
fn has_row(report: Str, label: Str, numbers: [F64]) -> Bool {
  rows = report.lines().map(line => line.words().list().join(" "))
  found = rows.filter_map(row => row.strip_prefix("{label} ")).first() else return false
  printed = found.words().filter_map(word => word.to_float())
  if printed.size != numbers.size { return false }
  for at, number in numbers {
    if not ((printed[at] - number).abs() <= 0.0002 + 0.000013 * number.abs()) { return false }
  }

  true
}

type Steps = List<Step> where it.size <= 12

test "the report matches a path that was walked step by step" (steps: Steps) with scenarios {
  var model = Model {}
  for index, step in steps { model.take_step(index + 2, step) }
  scenarios.run(command.main, autostart: false, () => {
    result = run_command("-", input: model.program)
    expect result.exit_code == 0
    for row in model.rows { expect has_row(result.stdout, row.label, row.numbers) }
    expect has_row(result.stdout, "total {model.rows.size}", [model.walked])
    if model.rows.is_empty() { return }
    for axis, letter in ["X", "Y", "Z"] {
      (low, high) = (model.low[axis], model.high[axis])
      expect has_row(result.stdout, letter, [low, high, high - low])
    }
  })
}
