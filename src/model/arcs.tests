// Chooses an arc by its radius and angles, walks it, and says whether it should be rejected.
import ../messages
import ./codes { MotionCode, PlaneCode, Unit }
import ./steps { Move }
import ./walk { Walk, walk_through }

// Angles are in hundredths of a degree.
pub const half_turn = 18_000
pub const full_turn = 36_000

// Lengths are in millimeters. `stray` is how much farther from its center it ends than it starts.
pub data ChosenArc {
  start: [F64; 3],
  plane: PlaneCode,
  motion: MotionCode,
  radius: F64,
  stray: F64,
  rise: F64,
  start_angle: Int,
  sweep: Int,
  uses_r: Bool,
}

pub fn choose_arc(start: [F64; 3], plane: PlaneCode, motion: MotionCode, move: Move) -> ChosenArc {
  sweep = 100 * move.sweep.0 - move.sweep.1

  // R can't give a full circle, and near a half or a whole one, rounding moves its center too far.
  uses_r = move.uses_r and 100 <= sweep % half_turn <= half_turn - 100
  ChosenArc {
    start,
    plane,
    motion,
    radius: F64(move.radius.0) + F64(move.radius.1) / 100,
    stray: if uses_r or sweep == full_turn { 0.0 } else { 0.003 * F64(move.stray else 0) },
    rise: if move.to[plane.depth] is some(to) { F64(to) - start[plane.depth] } else { 0.0 },
    start_angle: 100 * move.start_angle.0 - move.start_angle.1,
    sweep,
    uses_r,
  }
}

fn radians(angle: Int) -> F64 { (F64(angle) / 100).to_radians() }

pub fn ChosenArc.center(self) -> [F64; 3] {
  var center = copy @start
  center[@plane.right] -= @radius * radians(@start_angle).cos()
  center[@plane.up] -= @radius * radians(@start_angle).sin()
  center
}

// Where the cutter is after this part of the sweep, from 0 to 1.
pub fn ChosenArc.point_at(self, part: F64) -> [F64; 3] {
  angle = radians(@start_angle) + @motion.direction * part * radians(@sweep)
  var point = @center()
  point[@plane.right] += (@radius + part * @stray) * angle.cos()
  point[@plane.up] += (@radius + part * @stray) * angle.sin()
  point[@plane.depth] += part * @rise
  point
}

// The walk stops at each whole degree, and so on each axis.
pub fn ChosenArc.walk(self) -> Walk {
  first = (if @motion is :g2 { @start_angle - 1 } else { -@start_angle - 1 }).floor_mod(100) + 1
  var stops: List<[F64; 3]> = [@start]
  for turned in first..@sweep by 100 { stops.push(@point_at(F64(turned) / F64(@sweep))) }
  stops.push(@point_at(1))
  Walk { ..walk_through(stops), stray: @stray.abs() }
}

// `unit` is that of the arc's line.
pub fn ChosenArc.rejection(self, unit: Unit, tolerance: F64) -> Text? {
  if @stray.abs() > tolerance {
    lengths = [@radius, @radius + @stray, tolerance].map(size => "{unit.near(size)} {unit.label}")
    return messages.radii_differ(lengths[0], lengths[1], lengths[2])
  }

  if @uses_r or @sweep >= half_turn { return none }
  (step, step_label) = step_in(unit)
  end = @point_at(1)
  is_short = [@plane.right, @plane.up].all(axis => (end[axis] - @start[axis]).abs() < step)
  if is_short { messages.may_be_full_circle(step_label) } else { none }
}

// In millimeters, and as a message gives it.
table step_in(unit: Unit) -> (F64, Str) {
  :mm   => (0.001, "0.0010 mm")
  :inch => (0.00254, "0.00010 in")
}
