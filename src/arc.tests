import math { pi }
import random { Rng }
import ./helpers { mm, point }

const micron = 1_000_000  // This is a step on a line in millimeters.

fn flat(turn: Turn, start: Point, end: Point) -> Course { Course { plane: :xy, turn, start, end } }

fn is_close(picometers: F64, millimeters: F64) -> Bool {
  (picometers / 1e9 - millimeters).abs() < 1e-9
}

test "the same ends give a quarter one way, and three quarters the other" {
  short = around(flat(:counterclockwise, point(6, 8, 0), point(-8, 6, 0)), space.origin, 0, micron)
  expect is_close(short.length(), 5 * pi)
  expect short.extent() == space.extent_of(point(-8, 6, 0), point(6, 10, 0))

  long = around(flat(:clockwise, point(6, 8, 0), point(-8, 6, 0)), space.origin, 0, micron)
  expect is_close(long.length(), 15 * pi)
  expect long.extent() == space.extent_of(point(-10, -10, 0), point(10, 8, 0))
}

test "an arc that ends where it starts is a full circle" (turn: Turn) {
  circle = around(flat(turn, point(1, 1, 0), point(1, 1, 0)), point(3, 1, 0), 0, micron)
  expect is_close(circle.length(), 4 * pi)
  expect circle.extent() == space.extent_of(point(1, -1, 0), point(5, 3, 0))
}

test "an end just short of the start, or just past it, isn't a full circle" {
  start = point(1000, 0, 0)
  end = point(1000, 0.00000001, 0)
  expect around(flat(:counterclockwise, start, end), space.origin, 0, step: 0).sweep() < 1e-10
  expect around(
    flat(:counterclockwise, start, end),
    space.origin,
    0,
    micron,
  ) fails :may_be_full_circle
  expect tau - 1e-10 < around(flat(:clockwise, start, end), space.origin, 0, micron).sweep() < tau
}

test "a helix's length takes in its rise" {
  helix = around(flat(:clockwise, point(0, 0, 0), point(0, 0, -3)), point(2, 0, 0), 0, micron)
  expect is_close(helix.length(), (16 * pi * pi + 9).sqrt())
  expect helix.extent() == space.extent_of(point(0, -2, -3), point(4, 2, 0))
}

test "a spiral's length is that of the spiral, and not of a circle between its radii" {
  // These lengths were added up from two million steps.
  wide = around(flat(:clockwise, point(-1, 0, 0), point(2, 0, 0)), space.origin, mm(1), micron)
  expect is_close(wide.length(), 4.8212408432)

  course = flat(:clockwise, point(-0.05, 0, 0), point(-0.06, 0, -0.3))
  expect is_close(around(course, space.origin, mm(0.01), micron).length(), 0.4578907020)
}

test "clockwise is as seen from the positive end of the third axis" {
  // From above, with X to the right and Y up, a clockwise half circle from the left goes up.
  xy = Course { plane: :xy, turn: :clockwise, start: point(-1, 0, 0), end: point(1, 0, 0) }
  expect around(xy, space.origin, 0, micron).extent() == space.extent_of(xy.start, point(1, 1, 0))

  // From behind the machine, with Z up, X grows to the left. So this one starts on the right.
  zx = Course { ..xy, plane: :zx }
  expect around(zx, space.origin, 0, micron).extent() == space.extent_of(zx.start, point(1, 0, -1))

  // From the machine's right, with Z up, Y grows to the right.
  yz = Course { plane: :yz, turn: :clockwise, start: point(0, -1, 0), end: point(0, 1, 0) }
  expect around(yz, space.origin, 0, micron).extent() == space.extent_of(yz.start, point(0, 1, 1))
}

test "radii may differ by exactly the tolerance, and no more" {
  course = flat(:clockwise, point(0.1, 0, 0), point(0, 0.11, 0))
  expect around(course, space.origin, mm(0.01), micron) succeeds
  expect around(course, space.origin, mm(0.01) - 1, micron) fails :radii_differ(
    100_000_000,
    110_000_000,
    9_999_999,
  )
  expect around(
    Course { ..course, start: course.end, end: course.start },
    space.origin,
    0,
    micron,
  ) fails :radii_differ(110_000_000, 100_000_000, 0)
}

test "an arc with an end on its center is rejected, whatever the tolerance" {
  expect around(
    flat(:clockwise, point(0, 0, 0), point(each(0, 1), 0, 0)),
    space.origin,
    mm(5),
    micron,
  ) fails :zero_radius
}

test "the largest arc is measured without overflow" {
  corner = point(1e9, 1e9, 0)
  circle = around(flat(:clockwise, corner, corner), point(-1e9, -1e9, 0), 0, micron)
  expect circle.start_radius == 2_828_427_124_746_190_097
  expect circle.extent().x.low == -3_828_427_124_746_190_097
}

test "a radius's sign and the turn pick one of four arcs" {
  for (turn, radius, center, quarters) in [
    (Turn.counterclockwise, 5, point(0, 5, 0), 1),
    (Turn.counterclockwise, -5, point(5, 0, 0), 3),
    (Turn.clockwise, 5, point(5, 0, 0), 1),
    (Turn.clockwise, -5, point(0, 5, 0), 3),
  ] {
    curve = of_radius(flat(turn, space.origin, point(5, 5, 0)), mm(F64(radius)), 0)
    expect curve.center == center and is_close(curve.length(), F64(quarters) * 2.5 * pi)
  }
}

test "a radius that falls short by no more than the tolerance gives a half circle" {
  course = flat(:clockwise, space.origin, point(10, 0, 0))
  curve = of_radius(course, mm(each(5, -5, 4.99, -4.99)), mm(0.01))
  expect curve.center == point(5, 0, 0) and is_close(curve.length(), 5 * pi)
  expect of_radius(course, mm(4.989), mm(0.01)) fails Fault.radius_too_short(
    4_989_000_000,
    5_000_000_000,
    10_000_000,
  )
}

test "a radius that can't place a center is rejected" {
  expect of_radius(
    flat(:clockwise, space.origin, point(0, 0, -1)),
    mm(5),
    0,
  ) fails Fault.full_circle_by_radius
  expect of_radius(flat(:clockwise, space.origin, point(1, 0, 0)), 0, mm(5)) fails Fault.zero_radius
  expect of_radius(
    flat(:clockwise, point(0, -9, 0), point(1, -9, 0)),
    mm(1e9),
    0,
  ) fails Problem.out_of_range
}

test "a distant center is placed exactly, however short the chord" {
  end = point(0.00000001, 0.00000001, 0)
  short = of_radius(flat(:counterclockwise, space.origin, end), mm(1e9), 0)

  // A billion millimeters over the root of two is 707,106,781,186,547,524.4 picometers.
  expect (short.center.x - (5 - 707_106_781_186_547_524)).abs() <= 1
  expect (short.center.y - (5 + 707_106_781_186_547_524)).abs() <= 1
  expect is_close(short.length(), 0.000000014142)
}

// The plane's axes, in the order that's seen as right, up and toward the viewer.
fn axes_of(plane: Plane) -> [Axis; 3] {
  match plane {
    :xy => [:x, :y, :z]
    :zx => [:z, :x, :y]
    :yz => [:y, :z, :x]
  }
}

fn point_at(center: Point, plane: Plane, radius: F64, angle: F64) -> Point {
  var moved = copy center
  for at, shift in [radius * angle.cos(), radius * angle.sin()] {
    axis = axes_of(plane)[at]
    moved.set(axis, center.on(axis) + (shift.round().to_int() else panic("that's too far")))
  }

  moved
}

// Returns the distance and the angle.
fn polar(center: Point, plane: Plane, point: Point) -> (F64, F64) {
  [first, second, _] = axes_of(plane)
  (right, up) = (F64(point.on(first) - center.on(first)), F64(point.on(second) - center.on(second)))
  (right.hypot(up), up.atan2(right))
}

// Draws an arc with a radius from a micron to ten meters. Its ends are at any angle, and often on
// an axis or a hair from one. Its end is `growth` times as far from the center as its start. Half
// of them are helixes.
fn draw_arc(edit rng: Rng, plane: Plane, turn: Turn, growth: F64 = 1) -> (Course, Point, F64) {
  center = point(rng.normal() * 100, rng.normal() * 100, rng.normal() * 100)
  radius = F64(10).pow(6 + 7 * rng.float())
  start = point_at(center, plane, radius, draw_angle(edit rng))
  var end = point_at(center, plane, radius * growth, draw_angle(edit rng))
  if rng.chance(0.5) {
    third = axes_of(plane)[2]
    end.set(third, center.on(third) + mm(rng.normal() * 3 * radius / 1e9))
  }

  (Course { plane, turn, start, end }, center, radius)
}

fn draw_angle(edit rng: Rng) -> F64 {
  if rng.chance(0.4) { return tau * rng.float() }
  hair = F64(rng.between(-1, 1)) * F64(10).pow(-5 * rng.float())
  F64(rng.below(4)) * tau / 4 + hair
}

fn walked_length(first_radius: F64, last_radius: F64, sweep: F64, rise: F64) -> F64 {
  steps = 4000
  var length = 0.0, right = first_radius, up = 0.0
  for step in 1..=steps {
    part = F64(step) / F64(steps)
    radius = first_radius + (last_radius - first_radius) * part
    (next_right, next_up) = (radius * (sweep * part).cos(), radius * (sweep * part).sin())
    length += (next_right - right).hypot(next_up - up).hypot(rise / F64(steps))
    right = next_right
    up = next_up
  }

  length
}

// Walks the arc in floats, stopping on each axis too. The extent has to hold every stop, and may be
// larger only by the difference between the radii.
fn expect_walk_to_agree(curve: Arc) {
  Course { plane, turn, start, end } = curve.course
  (first_radius, first) = polar(curve.center, plane, start)
  (last_radius, last) = polar(curve.center, plane, end)
  way = if turn is :clockwise { -1.0 } else { 1.0 }
  turned = (way * (last - first) + 2 * tau) % tau
  sweep = if turned < 1e-14 or turned > tau - 1e-14 { tau } else { turned }
  expect (curve.sweep() - sweep).abs() < 1e-9

  third = axes_of(plane)[2]
  length = walked_length(first_radius, last_radius, sweep, F64(end.on(third) - start.on(third)))

  // Radii are whole picometers, and the walk's chords fall short by a part in ten million.
  expect (curve.length() - length).abs() <= 20 + 2e-7 * length

  var stops = List.filled_by(201, step => sweep * F64(step) / 200)
  for quarter in 0..4 {
    stops.push(min((way * (F64(quarter) * tau / 4 - first) + 2 * tau) % tau, sweep))
  }

  var walked = space.extent_of(start, end)
  for stop in stops {
    radius = first_radius + (last_radius - first_radius) * stop / sweep
    at = point_at(curve.center, plane, radius, first + way * stop)
    walked = space.union(walked, space.extent_of(at, at))
  }

  rounding = 4
  gap = (curve.start_radius - curve.end_radius).abs()
  for axis in Axis.all {
    (found, wanted) = (curve.extent().on(axis), walked.on(axis))
    expect -rounding <= found.high - wanted.high <= gap + rounding
    expect -rounding <= wanted.low - found.low <= gap + rounding
  }
}

// With a step of zero, even the shortest arcs are measured.
test "an arc's sweep, length and extent match a walk along it, at any angle and radius" (
  seed: u64,
  plane: Plane,
  turn: Turn,
) {
  var rng = random.new(seed)
  (course, center, radius) = draw_arc(edit rng, plane, turn)
  expect_walk_to_agree(around(course, center, 2, step: 0))
  if polar(course.start, plane, course.end).0 == 0 { return }  // R can't give a full circle.
  expect_walk_to_agree(of_radius(course, mm(each(radius, -radius) / 1e9), 2))
}

test "so do a spiral's" (seed: u64, plane: Plane, turn: Turn) {
  var rng = random.new(seed)
  growth = F64(4).pow(each(1.0, -1.0) * F64(10).pow(-4 * rng.float()))
  (course, center, _) = draw_arc(edit rng, plane, turn, growth)
  expect_walk_to_agree(around(course, center, mm(1e6), step: 0))
}

test "a spiral bulges past its ends even where it passes no axis" {
  // Its radius grows by a hundredth over eight degrees, which takes it out to X1.0025.
  course = flat(:counterclockwise, point(1, 0, 0), point(1.0001, 0.141, 0))
  expect mm(1.0025) <= around(course, space.origin, mm(0.01), micron).extent().x.high <= mm(1.0051)
}

type Millimeters = Int where 1 <= it <= 50

// A slip of a picometer on each row would show in a long program's total.
fn is_precise(picometers: F64, millimeters: F64) -> Bool {
  (picometers / (millimeters * 1e9) - 1).abs() < 1e-13
}

test "an arc's length doesn't depend on how its radius rounds" (
  right: Millimeters,
  up: Millimeters,
  turn: Turn,
) {
  (x, y) = (F64(right), F64(up))
  curve = around(flat(turn, point(x, y, 0), point(-y, x, 0)), space.origin, 0, micron)
  expect is_precise(curve.length(), x.hypot(y) * pi * if turn is :clockwise { 1.5 } else { 0.5 })
}

test "nor on how its center rounds, if that's found from an R" (
  right: Millimeters,
  up: Millimeters,
  given: Millimeters,
  turn: Turn,
  is_long: Bool,
) {
  (x, y) = (F64(right), F64(up))
  signed_radius = mm(F64(if is_long { -given } else { given }))
  curve = of_radius(flat(turn, space.origin, point(x, y, 0)), signed_radius, mm(50))
  radius = max(F64(given), x.hypot(y) / 2)
  short_sweep = 2 * (x.hypot(y) / 2 / radius).asin()
  expect is_precise(
    curve.length(),
    radius * if is_long { 2 * pi - short_sweep } else { short_sweep },
  )
}
