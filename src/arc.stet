// Circular and helical moves: whether one can be cut, and its sweep, length and extent.
//
// Whether an arc is accepted, and which way round it goes, are decided in whole picometers, so that
// neither depends on how floats round.
part arc_by_radius, arc_extent

import math { tau }
import ./geometry { Seen, seen }
import ./length { Length }
import ./problem { Problem }
import ./space { Axis, Extent, Plane, Point, Span }

pub type Turn = clockwise | counterclockwise

// What a program says of an arc, apart from its center. Moving along the plane's normal too makes
// it a helix.
pub data Course { plane: Plane, turn: Turn, start: Point, end: Point }

// Radii are in picometers, rounded down.
pub type Radius = Int where 0 <= it <= 3_000_000_000_000_000_000

// Only this module can make one, so every Arc has passed its checks.
pub type Arc {
  pub readonly course: Course,
  pub readonly center: Point,  // It's level with the start.
  pub readonly start_radius: Radius,
  pub readonly end_radius: Radius,
  signed_radius: Length? = none,  // The R, if the center was found from one.
}
  claim is_about(@start_radius, seen(@center, @course.start, @course.plane))
  claim is_about(@end_radius, seen(@center, @course.end, @course.plane))

pub type Fault =
  | radii_differ(start_radius: Radius, end_radius: Radius, tolerance: Length)
  | zero_radius
  | may_be_full_circle
  | radius_too_short(given: Radius, needed: Radius, tolerance: Length)
  | full_circle_by_radius

// Says that `radius` is the distance from `center` to `point` within the plane, rounded down.
spec fn is_radius(radius: Int, center: Point, point: Point, plane: Plane) -> Bool {
  (x, y, z) = (point.x - center.x, point.y - center.y, point.z - center.z)
  square = match plane {
    :xy => x * x + y * y
    :zx => z * z + x * x
    :yz => y * y + z * z
  }

  0 <= radius and radius * radius <= square < (radius + 1) * (radius + 1)
}

pub spec fn are_radii(start: Int, end: Int, center: Point, course: Course) -> Bool {
  is_radius(start, center, course.start, course.plane)
    and is_radius(end, center, course.end, course.plane)
}

// Says that one radius is zero, and that the other agrees with it within the tolerance.
pub spec fn has_no_radius(center: Point, course: Course, tolerance: Int) -> Bool {
  any other: Radius {
    other <= tolerance
      and (are_radii(0, other, center, course) or are_radii(other, 0, center, course))
  }
}

// Says that the arc sweeps less than half a turn, and ends less than a step from its start along
// both axes of its plane.
pub spec fn is_too_short(course: Course, center: Point, step: Int) -> Bool {
  Course { plane, turn, start, end } = course
  chord = seen(start, end, plane)
  seen(center, start, plane).lead(seen(center, end, plane), turn) > 0
    and max(chord.right.abs(), chord.up.abs()) < step
}

// Says that neither radius is zero, and that they agree within the tolerance.
pub spec fn has_good_radii(center: Point, course: Course, tolerance: Int) -> Bool {
  any start: Radius {
    any end: Radius {
      are_radii(start, end, center, course)
        and min(start, end) > 0
        and (start - end).abs() <= tolerance
    }
  }
}

// A machine may not tell apart two ends that are less than `step` apart.
pub fn around(course: Course, center: Point, tolerance: Length, step: Length) -> Arc {
  // An accepted arc's true radii agree within the tolerance.
  claim if succeeds {
    result.course == course
      and result.center == center
      and are_radii(result.start_radius, result.end_radius, center, course)
      and (result.start_radius - result.end_radius).abs() <= tolerance
  }

  claim if succeeds { not is_too_short(course, center, step) }

  // An arc is rejected only for true radii that disagree, which it reports, for having none, or
  // else for being too short to tell from a full circle.
  claim if fails Fault.radii_differ(start, end, limit) {
    are_radii(start, end, center, course) and (start - end).abs() > tolerance and limit == tolerance
  }

  claim if fails Fault.zero_radius { has_no_radius(center, course, tolerance) }
  claim if fails Fault.may_be_full_circle {
    is_too_short(course, center, step) and has_good_radii(center, course, tolerance)
  }

  claim succeeds
    or fails Fault.radii_differ(_, _, _)
    or fails Fault.zero_radius
    or fails Fault.may_be_full_circle

  to_start = between(center, course.start, course.plane)
  to_end = between(center, course.end, course.plane)
  (start_radius, end_radius) = (to_start.length(), to_end.length())
  if (start_radius - end_radius).abs() > tolerance {
    fail Fault.radii_differ(start_radius, end_radius, tolerance)
  }

  if start_radius == 0 or end_radius == 0 { fail Fault.zero_radius }

  // A machine that rounds both ends to the same place would go all the way round.
  chord = between(course.start, course.end, course.plane)
  if chord.first.abs() < step
      and chord.second.abs() < step
      and to_start.lead(to_end, course.turn) > 0 {
    prove are_radii(start_radius, end_radius, center, course)
    fail Fault.may_be_full_circle
  }

  Arc { course, center, start_radius, end_radius }
}

// In radians: more than none, and at most a full turn.
pub fn Arc.sweep(self) -> F64 {
  (start, end) = @spokes()
  angle = F64(start.lead(end, @course.turn)).atan2(F64(start.dot(end)))
  if angle > 0 { angle } else { angle + tau }
}

// From the center to the start, and to the end.
fn Arc.spokes(self) -> (Offset, Offset) {
  (between(@center, @course.start, @course.plane), between(@center, @course.end, @course.plane))
}

// In picometers. If the radii differ, the cutter is taken to spiral from one to the other.
//
// This doesn't use the rounded radii, or a rounded center, since a total would gather their error.
pub fn Arc.length(self) -> F64 {
  normal = @course.plane.normal
  rise = F64(@course.end.on(normal) - @course.start.on(normal))
  if @signed_radius is some(radius) { return length_by_radius(@course, radius).hypot(rise) }

  (start, end) = @spokes()
  (first, last) = (F64(start.dot(start)).sqrt(), F64(end.dot(end)).sqrt())
  growth = F64(end.dot(end) - start.dot(start)) / (first + last)
  sweep = @sweep()

  // The cutter goes outward and up at a steady rate, and round at one that grows with the radius.
  mean_hypot(sweep * first, sweep * growth, growth.hypot(rise))
}

// The mean of `x.hypot(y)` as x goes from `first` to `first + change`, both of which are positive.
// It's the usual integral, rearranged so that no two nearly equal numbers are subtracted.
fn mean_hypot(first: F64, change: F64, y: F64) -> F64 {
  if change == 0 { return first.hypot(y) }
  last = first + change
  (at_first, at_last) = (first.hypot(y), last.hypot(y))
  root_term = at_last + first * (first + last) / (at_first + at_last)
  log_term = (change * (first + last) / (last * at_first + first * at_last)).asinh() / change
  (root_term + y * y * log_term) / 2
}

// A displacement along a plane's first and second axes.
data Offset { first: Component, second: Component }
type Component = Int where -max_component <= it <= max_component
const max_component = 2_000_000_000_000_000_000

fn between(from: Point, to: Point, plane: Plane) -> Offset {
  Offset {
    first: to.on(plane.first) - from.on(plane.first),
    second: to.on(plane.second) - from.on(plane.second),
  }
}

fn Offset.dot(self, other: Offset) -> i128 {
  i128(@first) * other.first + i128(@second) * other.second
}

// Positive if turning to `other` takes less than half a turn, and negative if it takes more.
fn Offset.lead(self, other: Offset, turn: Turn) -> i128 {
  cross = i128(@first) * other.second - i128(@second) * other.first
  if turn is :counterclockwise { cross } else { -cross }
}

fn Offset.length(self) -> Radius {
  claim result * result <= @first * @first + @second * @second < (result + 1) * (result + 1)

  square_root(@dot(self))
}

// Rounds down. A float gets close, and the loops make it exact.
fn square_root(square: i128) -> Radius {
  require 0 <= square <= 8_000_000_000_000_000_000_000_000_000_000_000_000
  claim result * result <= square < (result + 1) * (result + 1)

  var root = F64(square).sqrt().to_int_clamped(0, 3_000_000_000_000_000_000)
  while i128(root) * root > square { root -= 1 }
  while i128(root + 1) * (root + 1) <= square { root += 1 }

  root
}
