// The box that holds an arc, which may bulge past its ends.
part of arc

// Says that the cutter may pass through the point: it's in a direction that the arc sweeps, as far
// from the center as the radii allow, and between the ends along the third axis.
pub spec fn Arc.may_pass(self, point: Point) -> Bool {
  Course { plane, turn, start, end } = @course
  spoke = seen(@center, point, plane)
  (from, to) = (start.on(plane.normal), end.on(plane.normal))
  geometry.is_swept(spoke, seen(@center, start, plane), seen(@center, end, plane), turn)
    and geometry.is_in_ring(spoke.right, spoke.up, @inner(), @outer())
    and min(from, to) <= point.on(plane.normal) <= max(from, to)
}

// A `may_pass` that was never true would let any extent through.
pub proof fn passes_its_ends(curve: Arc) {
  claim curve.may_pass(curve.course.start) and curve.may_pass(curve.course.end)
}

spec fn Arc.inner(self) -> Int { min(@start_radius, @end_radius) - leeway }
spec fn Arc.outer(self) -> Int { max(@start_radius, @end_radius) + leeway }

// Says that the extent holds the whole arc, to within the difference between its radii and twice
// the leeway.
pub spec fn Arc.fits_in(self, extent: Extent) -> Bool {
  opaque
  margin = @outer() - @inner()
  every point: Point {
    if @may_pass(point) {
      every axis: Axis {
        extent.on(axis).low - margin <= point.on(axis) <= extent.on(axis).high + margin
      }
    }
  }
}

pub fn Arc.extent(self) -> Extent {
  claim space.holds(result, @course.start) and space.holds(result, @course.end)
  claim @fits_in(result)

  var extent = space.extent_of(@course.start, @course.end)
  plane = @course.plane
  extent.set(plane.first, @span(plane.first, Offset { first: 1, second: 0 }))
  extent.set(plane.second, @span(plane.second, Offset { first: 0, second: 1 }))
  extent
}

// `forward` is a step of one along the axis.
fn Arc.span(self, axis: Axis, forward: Offset) -> Span {
  proved require (axis == @course.plane.first and forward == Offset { first: 1, second: 0 })
    or (axis == @course.plane.second and forward == Offset { first: 0, second: 1 })

  claim result.low <= min(@course.start.on(axis), @course.end.on(axis))
  claim result.high >= max(@course.start.on(axis), @course.end.on(axis))
  claim every point: Point {
    margin = @outer() - @inner()
    if @may_pass(point) {
      result.low - margin <= point.on(axis) <= result.high + margin
    }
  }

  backward = Offset { first: -forward.first, second: -forward.second }
  Span { low: @center.on(axis) - @reach(backward), high: @center.on(axis) + @reach(forward) }
}

// How far from its center the arc gets in a direction, which is a step of one along an axis.
fn Arc.reach(self, direction: Offset) -> Reach {
  proved require direction.first.abs() + direction.second.abs() == 1

  spec toward = Seen { right: direction.first, up: direction.second }
  claim result >= seen(@center, @course.start, @course.plane).dot(toward)
  claim result >= seen(@center, @course.end, @course.plane).dot(toward)
  claim every point: Point {
    if @may_pass(point) {
      seen(@center, point, @course.plane).dot(toward) <= result + @outer() - @inner()
    }
  }

  (start, end) = @spokes()
  at_ends = Int(max(start.dot(direction), end.dot(direction)))

  spec first = seen(@center, @course.start, @course.plane)
  spec last = seen(@center, @course.end, @course.plane)
  prove first == Seen { right: start.first, up: start.second }
  prove last == Seen { right: end.first, up: end.second }
  prove every point: Point {
    spoke = seen(@center, point, @course.plane)
    if @may_pass(point) {
      spoke.dot(toward) <= @outer()
        and (geometry.is_passed(toward, first, last, @course.turn)
          or spoke.dot(toward) <= at_ends + @outer() - @inner())
    }
  } by {
    if @may_pass(point) {
      geometry.stays_behind_ends(
        seen(@center, point, @course.plane),
        first,
        last,
        @course.turn,
        toward,
        @inner(),
        @outer(),
      )
    }
  }

  prove passes(direction, start, end, @course.turn)
    == geometry.is_passed(toward, first, last, @course.turn)

  // The larger radius is used, since machines differ in how they get from one to the other.
  larger = max(@start_radius, @end_radius)
  if passes(direction, start, end, @course.turn) { return max(at_ends, larger) }
  max(at_ends, @spiral_reach(direction) else at_ends)
}

// A spiral whose inner end is at or just past a direction goes on that way for a while, since its
// radius grows faster than it turns away. This is at least as far as it gets by that.
fn Arc.spiral_reach(self, direction: Offset) -> Radius? {
  if @start_radius == @end_radius { return none }
  (start, end) = @spokes()
  (inner, outer) = (min(@start_radius, @end_radius), max(@start_radius, @end_radius))
  (along, past) = if @start_radius == inner {
    (start.dot(direction), direction.lead(start, @course.turn))
  } else {
    (end.dot(direction), end.lead(direction, @course.turn))
  }

  if along <= 0 or past < 0 { return none }

  // It stops gaining before it's `growth / inner` radians from the direction.
  sweep = @sweep()
  growth = F64(outer - inner) / sweep  // This is per radian.
  angle = F64(past).atan2(F64(along))
  gaining = min(growth / F64(inner) - angle, sweep)
  if gaining <= 0 { return none }
  (F64(along) + growth * gaining * angle.cos()).ceil().to_int_clamped(0, outer)
}

type Reach = Int where -max_component <= it <= 3_000_000_000_000_000_000

// Whether the cutter lies in this direction from the center, somewhere between its ends.
fn passes(direction: Offset, start: Offset, end: Offset, turn: Turn) -> Bool {
  is_after_start = start.lead(direction, turn) > 0
  is_before_end = direction.lead(end, turn) > 0
  sweep = start.lead(end, turn)
  if sweep > 0 { return is_after_start and is_before_end }

  // A full circle also passes the direction that's opposite to both of its ends.
  is_after_start
    or is_before_end
    or (start.dot(direction) < 0 and end.dot(direction) < 0 and sweep == 0)
}
