import math { pi }
import ./helpers { mm, point }

fn flat(turn: Turn, start: Point, end: Point) -> Course { Course { plane: :xy, turn, start, end } }

fn is_close(picometers: F64, millimeters: F64) -> Bool {
  (picometers / 1e9 - millimeters).abs() < 1e-9
}

test "the same ends give a quarter one way, and three quarters the other" {
  short = around(flat(:counterclockwise, point(6, 8, 0), point(-8, 6, 0)), space.origin, 0)
  expect is_close(short.length(), 5 * pi)
  expect short.extent() == space.extent_of(point(-8, 6, 0), point(6, 10, 0))

  long = around(flat(:clockwise, point(6, 8, 0), point(-8, 6, 0)), space.origin, 0)
  expect is_close(long.length(), 15 * pi)
  expect long.extent() == space.extent_of(point(-10, -10, 0), point(10, 8, 0))
}

test "an arc that ends where it starts is a full circle" (turn: Turn) {
  circle = around(flat(turn, point(1, 1, 0), point(1, 1, 0)), point(3, 1, 0), 0)
  expect is_close(circle.length(), 4 * pi)
  expect circle.extent() == space.extent_of(point(1, -1, 0), point(5, 3, 0))
}

test "an end just short of the start, or just past it, isn't a full circle" {
  start = point(1000, 0, 0)
  end = point(1000, 0.00000001, 0)
  expect around(flat(:counterclockwise, start, end), space.origin, 0).sweep() < 1e-10
  expect tau - 1e-10 < around(flat(:clockwise, start, end), space.origin, 0).sweep() < tau
}

test "a helix's length takes in its rise" {
  helix = around(flat(:clockwise, point(0, 0, 0), point(0, 0, -3)), point(2, 0, 0), 0)
  expect is_close(helix.length(), (16 * pi * pi + 9).sqrt())
  expect helix.extent() == space.extent_of(point(0, -2, -3), point(4, 2, 0))
}

test "clockwise is as seen from the positive end of the third axis" {
  // From above, with X to the right and Y up, a clockwise half circle from the left goes up.
  xy = Course { plane: :xy, turn: :clockwise, start: point(-1, 0, 0), end: point(1, 0, 0) }
  expect around(xy, space.origin, 0).extent() == space.extent_of(xy.start, point(1, 1, 0))

  // From behind the machine, with Z up, X grows to the left. So this one starts on the right.
  zx = Course { ..xy, plane: :zx }
  expect around(zx, space.origin, 0).extent() == space.extent_of(zx.start, point(1, 0, -1))

  // From the machine's right, with Z up, Y grows to the right.
  yz = Course { plane: :yz, turn: :clockwise, start: point(0, -1, 0), end: point(0, 1, 0) }
  expect around(yz, space.origin, 0).extent() == space.extent_of(yz.start, point(0, 1, 1))
}

test "radii may differ by exactly the tolerance, and no more" {
  course = flat(:clockwise, point(0.1, 0, 0), point(0, 0.11, 0))
  expect around(course, space.origin, mm(0.01)) succeeds
  expect around(course, space.origin, mm(0.01) - 1) fails :radii_differ(
    100_000_000,
    110_000_000,
    9_999_999,
  )
  expect around(
    Course { ..course, start: course.end, end: course.start },
    space.origin,
    0,
  ) fails :radii_differ(110_000_000, 100_000_000, 0)
}

test "an arc with an end on its center is rejected, whatever the tolerance" {
  expect around(
    flat(:clockwise, point(0, 0, 0), point(each(0, 1), 0, 0)),
    space.origin,
    mm(5),
  ) fails :zero_radius
}

test "the largest arc is measured without overflow" {
  corner = point(1e9, 1e9, 0)
  circle = around(flat(:clockwise, corner, corner), point(-1e9, -1e9, 0), 0)
  expect circle.start_radius == 2_828_427_124_746_190_097
  expect circle.extent().x.low == -3_828_427_124_746_190_097
}

test "a radius's sign and the turn pick one of four arcs" {
  for (turn, radius, center, quarters) in [
    (Turn.counterclockwise, 5, point(0, 5, 0), 1),
    (Turn.counterclockwise, -5, point(5, 0, 0), 3),
    (Turn.clockwise, 5, point(5, 0, 0), 1),
    (Turn.clockwise, -5, point(0, 5, 0), 3),
  ] {
    curve = of_radius(flat(turn, space.origin, point(5, 5, 0)), mm(F64(radius)), 0)
    expect curve.center == center and is_close(curve.length(), F64(quarters) * 2.5 * pi)
  }
}

test "a radius that falls short by no more than the tolerance gives a half circle" {
  course = flat(:clockwise, space.origin, point(10, 0, 0))
  curve = of_radius(course, mm(each(5, -5, 4.99, -4.99)), mm(0.01))
  expect curve.center == point(5, 0, 0) and is_close(curve.length(), 5 * pi)
  expect of_radius(course, mm(4.989), mm(0.01)) fails Fault.radius_too_short(
    4_989_000_000,
    5_000_000_000,
    10_000_000,
  )
}

test "a radius that can't place a center is rejected" {
  expect of_radius(
    flat(:clockwise, space.origin, point(0, 0, -1)),
    mm(5),
    0,
  ) fails Fault.full_circle_by_radius
  expect of_radius(flat(:clockwise, space.origin, point(1, 0, 0)), 0, mm(5)) fails Fault.zero_radius
  expect of_radius(
    flat(:clockwise, point(0, -9, 0), point(1, -9, 0)),
    mm(1e9),
    0,
  ) fails Problem.out_of_range
}

test "a distant center is placed exactly, however short the chord" {
  end = point(0.00000001, 0.00000001, 0)
  short = of_radius(flat(:counterclockwise, space.origin, end), mm(1e9), 0)

  // A billion millimeters over the root of two is 707,106,781,186,547,524.4 picometers.
  expect (short.center.x - (5 - 707_106_781_186_547_524)).abs() <= 1
  expect (short.center.y - (5 + 707_106_781_186_547_524)).abs() <= 1
  expect is_close(short.length(), 0.000000014142)
}
