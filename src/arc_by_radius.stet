// Arcs that are given by an R, whose center has to be found.
part of arc

// A center that's found from an R seldom falls on a whole picometer. It's right to within this
// many, which is the last place of a number in millimeters.
const leeway = 10

spec fn is_about(radius: Int, spoke: Seen) -> Bool {
  geometry.is_in_ring(spoke.right, spoke.up, radius - leeway, radius + leeway)
}

// `first` and `last` lead from the center to the ends. A half circle counts as short and as long.
spec fn are_spokes(first: Seen, last: Seen, radius: Int, turn: Turn, is_short: Bool) -> Bool {
  opaque
  lead = first.lead(last, turn)
  is_about(radius, first)
    and is_about(radius, last)
    and if lead == 0 { first.dot(last) <= 0 } else { (lead > 0) == is_short }
}

// Says that `radius` is half the distance between the ends, rounded down.
spec fn is_least_radius(radius: Int, course: Course) -> Bool {
  chord = seen(course.start, course.end, course.plane)
  0 <= radius and 4 * radius * radius <= chord.dot(chord) < 4 * (radius + 1) * (radius + 1)
}

// Says that the arc is the one that an R asks for.
pub spec fn is_arc_of(curve: Arc, course: Course, signed_radius: Int, tolerance: Int) -> Bool {
  Course { plane, turn, start, end } = course
  (given, radius, center) = (signed_radius.abs(), curve.start_radius, curve.center)
  chord = seen(start, end, plane)
  has_right_radius = if radius == given {
    chord.dot(chord) < 4 * (given + 1) * (given + 1)
  } else {
    is_least_radius(radius, course) and 0 < radius - given <= tolerance
  }

  curve.course == course
    and given > 0
    and (chord.right != 0 or chord.up != 0)
    and has_right_radius
    and curve.end_radius == radius
    and center.on(plane.normal) == start.on(plane.normal)
    and are_spokes(
      seen(center, start, plane),
      seen(center, end, plane),
      radius,
      turn,
      signed_radius > 0,
    )
}

// Says that the fault is true of an arc that's given by an R.
pub spec fn is_fault_of(fault: Fault, course: Course, signed_radius: Int, tolerance: Int) -> Bool {
  chord = seen(course.start, course.end, course.plane)
  match fault {
    :zero_radius => signed_radius == 0
    :full_circle_by_radius => chord.right == 0 and chord.up == 0
    :radius_too_short(given, needed, limit) => given == signed_radius.abs()
      and is_least_radius(needed, course)
      and needed - given > tolerance
      and limit == tolerance
    :radii_differ(_, _, _) | :may_be_full_circle => false
  }
}

// Two arcs of a radius join the same ends. A positive radius picks the shorter, and a negative one
// the longer. One that's too short to reach, but within the tolerance, gives a half circle.
pub fn of_radius(course: Course, signed_radius: Length, tolerance: Length) -> Arc {
  claim if succeeds { is_arc_of(result, course, signed_radius, tolerance) }
  claim if fails Fault(fault) { is_fault_of(fault, course, signed_radius, tolerance) }

  // Otherwise it's refused only if its center may be beyond a billion millimeters.
  claim if fails Problem(problem) {
    problem is :out_of_range and any axis: Axis {
      course.start.on(axis).abs() + signed_radius.abs() + max(tolerance, 0) + leeway
        > 1_000_000_000_000_000_000
    }
  }

  plane = course.plane
  chord = between(course.start, course.end, plane)
  given = signed_radius.abs()
  needed = chord.length() / 2
  prove seen(course.start, course.end, plane) == Seen { right: chord.first, up: chord.second }
  prove is_least_radius(needed, course) by {
    geometry.half_of_root(chord.dot(chord), chord.length())
  }

  if given == 0 { fail Fault.zero_radius }
  if chord.first == 0 and chord.second == 0 { fail Fault.full_circle_by_radius }
  if needed - given > tolerance { fail Fault.radius_too_short(given, needed, tolerance) }

  radius = max(given, needed)
  (first, second) = find_center(chord, radius, course.turn, signed_radius > 0)
  var center = course.start
  center.set(plane.first, shifted(course.start.on(plane.first), first))
  center.set(plane.second, shifted(course.start.on(plane.second), second))
  prove seen(center, course.start, plane) == Seen { right: -first, up: -second }
  prove seen(center, course.end, plane)
    == Seen { right: chord.first - first, up: chord.second - second }
  Arc { course, center, start_radius: radius, end_radius: radius, signed_radius }
}

// In picometers, within the plane. The chord and `height` make a right triangle with a diameter.
fn length_by_radius(course: Course, signed_radius: Length) -> F64 {
  chord = between(course.start, course.end, course.plane)
  slack = max(4 * i128(signed_radius) * signed_radius - chord.dot(chord), 0)
  (width, height) = (F64(chord.dot(chord)).sqrt(), F64(slack).sqrt())
  half_sweep = width.atan2(if signed_radius > 0 { height } else { -height })
  width.hypot(height) * half_sweep
}

fn shifted(position: Length, shift: Component) -> Length {
  Length.of(position + shift) else fail Problem.out_of_range
}

// Returns how far the center is from the chord's start, along the plane's first and second axes.
fn find_center(
  chord: Offset,
  radius: Radius,
  turn: Turn,
  is_short: Bool,
) -> (Component, Component) {
  proved require chord.first != 0 or chord.second != 0
  proved require 0 < radius and chord.dot(chord) < 4 * (radius + 1) * (radius + 1)
  proved require radius <= max_component / 2 or 4 * radius * radius <= chord.dot(chord)

  claim result.0.abs() <= radius + leeway and result.1.abs() <= radius + leeway
  claim are_spokes(
    Seen { right: -result.0, up: -result.1 },
    Seen { right: chord.first - result.0, up: chord.second - result.1 },
    radius,
    turn,
    is_short,
  )

  // The center is beside the chord's middle, half of `height` away.
  slack = max(4 * i128(radius) * radius - chord.dot(chord), 0)
  height = square_root(slack)

  // A short chord is scaled up first, or rounding its length would move a distant center a long
  // way.
  longer_side = max(chord.first.abs(), chord.second.abs())
  scale = max(height / longer_side, 1)
  scaled = Offset { first: chord.first * scale, second: chord.second * scale }
  length = scaled.length()
  prove scaled.first.abs() <= length and scaled.second.abs() <= length by {
    geometry.sides_within_root(scaled.first, scaled.second, length)
  }

  is_on_left = (turn is :counterclockwise) == is_short
  x = beside_middle(
    chord.first,
    if is_on_left { -scaled.second } else { scaled.second },
    height,
    length,
  )
  y = beside_middle(
    chord.second,
    if is_on_left { scaled.first } else { -scaled.first },
    height,
    length,
  )
  proof center_is_right(
    chord.first, chord.second, x, y, turn, is_short, scale, length, height, radius,
  )
  (x, y)
}

// Returns half of `along + across * height / length`. It's rounded toward `across`, so that a
// center never ends up on the wrong side of its chord.
fn beside_middle(
  along: Component,
  across: Component,
  height: Component,
  length: Radius,
) -> Component {
  proved require 0 <= height, 0 < length, across.abs() <= length

  claim is_beside(2 * result - along, across, height, length)

  shift = Int(i128(across.abs()) * height / length)
  if across > 0 { (along + shift).ceil_div(2) } else { (along - shift).floor_div(2) }
}

spec fn is_beside(shift: Int, across: Int, height: Int, length: Int) -> Bool {
  (length * shift - across * height).abs() <= length
    and if across > 0 { shift >= 0 } else { shift <= 0 }
}

// 1 if the center is to the left of the chord, and -1 if it's to the right.
spec fn side_of(turn: Turn, is_short: Bool) -> Int {
  if (turn is :counterclockwise) == is_short { 1 } else { -1 }
}

proof fn center_is_right(
  right: Int,
  up: Int,
  x: Int,
  y: Int,
  turn: Turn,
  is_short: Bool,
  scale: Int,
  length: Int,
  height: Int,
  radius: Int,
) {
  require right != 0 or up != 0
  require scale > 0, length > 0, radius > 0, 0 <= height <= 2 * length + 1
  require length * length <= scale * scale * (right * right + up * up) < (length + 1) * (length + 1)
  require height * height
    <= max(4 * radius * radius - (right * right + up * up), 0)
    < (height + 1) * (height + 1)
  require right * right + up * up < 4 * (radius + 1) * (radius + 1)
  require is_beside(2 * x - right, -side_of(turn, is_short) * scale * up, height, length)
  require is_beside(2 * y - up, side_of(turn, is_short) * scale * right, height, length)

  claim x.abs() <= radius + leeway and y.abs() <= radius + leeway
  claim are_spokes(
    Seen { right: -x, up: -y },
    Seen { right: right - x, up: up - y },
    radius,
    turn,
    is_short,
  )

  side = side_of(turn, is_short)
  (dx, dy) = (-side * scale * up * height, side * scale * right * height)
  geometry.spans_diameter(right, up, scale, length, height, radius)
  geometry.rounds_into_ring(
    2 * x,
    2 * y,
    dx + length * right,
    dy + length * up,
    length,
    2 * radius - 2,
    2 * radius + 5,
  )
  geometry.rounds_into_ring(
    2 * (x - right),
    2 * (y - up),
    dx - length * right,
    dy - length * up,
    length,
    2 * radius - 2,
    2 * radius + 5,
  )
  prove side * right * (2 * y - up) >= 0
  prove side * up * (2 * x - right) <= 0
  prove if right * y == up * x { x * (x - right) + y * (y - up) <= 0 }
  geometry.within_radius(x, y, radius + leeway)
}
