// The arc that a G2 or G3 asks for, by its I, J and K or by its R.
part of machine

fn Machine.plan_arc(self, course: Course, block: Block, units: Units) -> Arc {
  // Some machines read this word as a helix's pitch, and make extra turns. A zero is harmless.
  plane = course.plane
  if block.center.on(plane.normal) is some(number) and number != 0 {
    fail Problem.center_off_plane(plane)
  }

  has_center_in_plane =
    block.center.on(plane.first) is not none or block.center.on(plane.second) is not none
  if block.r_word is some(radius) {
    if has_center_in_plane { fail Problem.center_and_radius }
    return arc.of_radius(course, to_length(radius, units), @tolerance)
  }

  if not has_center_in_plane { fail Problem.arc_without_center(plane) }

  // A center is given from the arc's start, even when positions are absolute.
  center = locate(course.start, block.center, units, :incremental)
  arc.around(course, center, @tolerance, units.step)
}

// G0 and G1 are straight. G2 and G3 give the arc that the block asks for, or a true fault of it.
spec fn has_right_shape(segment: Segment, block: Block, tolerance: Length) -> Bool {
  :circular(turn) = segment.motion else return segment.shape is :straight
  Modes { plane, units, .. } = segment.modes
  course = Course { plane, turn, start: segment.start, end: segment.end }
  if block.r_word is some(number) {
    return match segment.shape {
      :straight => false
      :arc(curve) => arc.is_arc_of(curve, course, exact_length(number, units), tolerance)
      :rejected(fault) => arc.is_fault_of(fault, course, exact_length(number, units), tolerance)
    }
  }

  match segment.shape {
    :straight => false
    :arc(curve) => curve.course == course
      and is_center(curve.center, course.start, block, units)
      and arc.are_radii(curve.start_radius, curve.end_radius, curve.center, course)
      and min(curve.start_radius, curve.end_radius) > 0
      and (curve.start_radius - curve.end_radius).abs() <= tolerance
      and not arc.is_too_short(course, curve.center, step_in(units))
    :rejected(fault) => every center: Point {
      if is_center(center, course.start, block, units) {
        is_fault_around(fault, course, center, tolerance, step_in(units))
      }
    }
  }
}

spec fn is_center(center: Point, start: Point, block: Block, units: Units) -> Bool {
  every axis: Axis {
    center.on(axis) == start.on(axis) + exact_length(block.center.on(axis) else 0, units)
  }
}

// A step is 0.001 mm, or 0.0001 inch.
spec fn step_in(units: Units) -> Int {
  exact_length(if units is :mm { length.one / 1000 } else { length.one / 10_000 }, units)
}

spec fn is_fault_around(
  fault: Fault,
  course: Course,
  center: Point,
  tolerance: Length,
  step: Int,
) -> Bool {
  match fault {
    :radii_differ(first, last, limit) => arc.are_radii(first, last, center, course)
      and (first - last).abs() > tolerance
      and limit == tolerance
    :zero_radius => arc.has_no_radius(center, course, tolerance)
    :may_be_full_circle =>
      arc.is_too_short(course, center, step) and arc.has_good_radii(center, course, tolerance)
    :radius_too_short(_, _, _) | :full_circle_by_radius => false
  }
}
