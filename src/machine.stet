// Follows a program as a machine would: keeps the modal settings and the cutter's position, and
// turns each block into the segments that it cuts.
part machine_drilling, machine_home

import ./arc { Arc, Course, Fault }
import ./block { Block, Cycle, Distance, HomeCode, Motion, Retract, Spindle, asks_for_move }
import ./length { Length, Number, Units, exact_length }
import ./modes { Drilling, Modes, asks_for_hole, to_length }
import ./problem { Problem }
import ./segment { Segment, Shape, has_uniform_cuts, is_straight, is_unbroken, straight }
import ./space { Axis, Extent, PerAxis, Plane, Point }

pub type Machine {
  pub readonly tolerance: Length,  // How far an arc's radii may differ.
  pub readonly home: Point?,       // Machine zero, if the user has said where it is.
  pub readonly modes: Modes = Modes {},
  pub readonly position: Point,
}
  // No hole leaves the cutter higher than its cycle began, so G98 never goes back to below R.
  claim if @modes.drilling is some(drilling) { @position.z <= drilling.start_height }

pub fn Machine.new(tolerance: Length, home: Point? = none) -> Machine {
  Machine { tolerance, home, position: home else space.origin }
}

// Returns the block's path, which is empty if it only changes settings. A block's settings apply to
// its own move, wherever on the line they stand.
pub fn Machine.run(edit self, block: Block) -> List<Segment> {
  // A refused block changes nothing, and no block changes the tolerance or home.
  claim @tolerance == old @tolerance and @home == old @home
  claim if fails { identical(self, old self) }

  // An axis that the block doesn't name stays put, whatever happens to the units. Only a hole
  // may leave the cutter at another height.
  claim every axis: Axis {
    if block.target.on(axis) is none and not (axis is :z and asks_for_hole(block, old @modes)) {
      @position.on(axis) == (old @position).on(axis)
    }
  }

  claim if succeeds {
    is_step(old self, block, self, result) and has_uniform_cuts(result)
  }

  claim if succeeds and asks_for_hole(block, old @modes) { has_plunge(result) }
  claim if succeeds {
    every segment in result { spares_the_work(segment) }
  }

  // A block is refused only for a move that's ill formed, or for a length that's enormous.
  claim if fails {
    not is_well_formed(block, old self) or not is_within_100_km(old self, block)
  }

  // A change of units alone is always accepted, and makes no segment.
  claim if block == Block { units: block.units } { succeeds and result.is_empty() }

  modes = @modes.after(block, @position.z)
  path = @plan_path(block, modes)
  @modes = modes
  if path.last() is some(last) { @position = last.end }
  path
}

// Says that running the block takes the machine from `before` to `after` along `path`.
pub spec fn is_step(before: Machine, block: Block, after: Machine, path: [Segment]) -> Bool {
  after.tolerance == before.tolerance
    and after.home == before.home
    and is_well_formed(block, before)
    and modes.are_in_force(after.modes, before.modes, block)
    and modes.is_drilling_in_force(after.modes.drilling, before.modes, block, before.position.z)
    and is_unbroken(path, before.position, after.position)
    and (every segment in path { segment.modes == after.modes })
    and match block.home_code {
      some(:return_home) => is_return_home(path, before, block)
      some(:from_home) => is_move_from_home(path, before, block)
      none if asks_for_hole(block, before.modes) =>
        is_hole(path, before.position, block, after.modes)
      none if asks_for_move(block) => is_plain_move(path, before, block)
      none => path.is_empty()
    }
}

// There's one segment, even for a full circle, and it follows the motion code.
spec fn is_plain_move(path: [Segment], before: Machine, block: Block) -> Bool {
  [segment] = path else return false
  segment.modes.motion == segment.motion
    and is_target(segment.end, before.position, block, segment.modes)
    and has_right_shape(segment, block, before.tolerance)
}

// Says that the block has all that it needs from the user and from earlier lines.
pub spec fn is_well_formed(block: Block, machine: Machine) -> Bool {
  before = machine.modes
  if modes.needs_tool_length(block, before) and modes.is_length_cancelled(block, before) {
    return false
  }

  if modes.is_in_cycle(block, before) { return suits_cycle(block, machine) }
  match block.home_code {
    some(:return_home) => machine.home is not none
    some(:from_home) => machine.home is not none
      and (block.motion else before.motion) == :rapid
      and (block.distance else before.distance) is :absolute
    none => suits_motion_code(block, before) and not modes.cuts_from_lost_height(block, before)
  }
}

// A move needs a motion code. An arc needs a center in its plane or else an R, and no other move
// may have either, since they'd be ignored.
spec fn suits_motion_code(block: Block, before: Modes) -> Bool {
  if not asks_for_move(block) { return true }
  motion = (block.motion else before.motion) else return false
  PerAxis { x: i, y: j, z: k } = block.center
  if motion is not :circular(_) {
    return i is none and j is none and k is none and block.r_word is none
  }

  (has_center_in_plane, off_plane) = match block.plane else before.plane {
    :xy => (i is not none or j is not none, k)
    :zx => (k is not none or i is not none, j)
    :yz => (j is not none or k is not none, i)
  }

  has_center_in_plane == (block.r_word is none) and (off_plane else 0) == 0
}

pub spec fn is_within_100_km(machine: Machine, block: Block) -> Bool {
  limit = 100_000_000_000_000_000
  units = block.units else machine.modes.units
  machine.tolerance <= limit
    and exact_length(block.feed else 0, units).abs() <= limit
    and exact_length(block.r_word else 0, units).abs() <= limit
    and every axis: Axis {
      machine.position.on(axis).abs() <= limit
        and (machine.home else space.origin).on(axis).abs() <= limit
        and exact_length(block.target.on(axis) else 0, units).abs() <= limit
        and exact_length(block.center.on(axis) else 0, units).abs() <= limit
    }
}

// An axis that the block names goes where the units and distance mode of its line say.
spec fn is_target(end: Point, start: Point, block: Block, modes: Modes) -> Bool {
  every axis: Axis {
    end.on(axis) == match block.target.on(axis) {
      none => start.on(axis)
      some(number) => exact_length(number, modes.units)
        + if modes.distance is :incremental { start.on(axis) } else { 0 }
    }
  }
}

// G0 and G1 are straight. G2 and G3 give the arc that the block asks for, or a true fault of it.
spec fn has_right_shape(segment: Segment, block: Block, tolerance: Length) -> Bool {
  :circular(turn) = segment.motion else return segment.shape is :straight
  Modes { plane, units, .. } = segment.modes
  course = Course { plane, turn, start: segment.start, end: segment.end }
  if block.r_word is some(number) {
    return match segment.shape {
      :straight => false
      :arc(curve) => arc.is_arc_of(curve, course, exact_length(number, units), tolerance)
      :rejected(fault) => arc.is_fault_of(fault, course, exact_length(number, units), tolerance)
    }
  }

  match segment.shape {
    :straight => false
    :arc(curve) => curve.course == course
      and is_center(curve.center, course.start, block, units)
      and arc.are_radii(curve.start_radius, curve.end_radius, curve.center, course)
      and min(curve.start_radius, curve.end_radius) > 0
      and (curve.start_radius - curve.end_radius).abs() <= tolerance
      and not arc.is_too_short(course, curve.center, step_in(units))
    :rejected(fault) => every center: Point {
      if is_center(center, course.start, block, units) {
        is_fault_around(fault, course, center, tolerance, step_in(units))
      }
    }
  }
}

// A step is 0.001 mm, or 0.0001 inch.
spec fn step_in(units: Units) -> Int {
  exact_length(if units is :mm { length.one / 1000 } else { length.one / 10_000 }, units)
}

spec fn is_fault_around(
  fault: Fault,
  course: Course,
  center: Point,
  tolerance: Length,
  step: Int,
) -> Bool {
  match fault {
    :radii_differ(first, last, limit) => arc.are_radii(first, last, center, course)
      and (first - last).abs() > tolerance
      and limit == tolerance
    :zero_radius => arc.has_no_radius(center, course, tolerance)
    :may_be_full_circle =>
      arc.is_too_short(course, center, step) and arc.has_good_radii(center, course, tolerance)
    :radius_too_short(_, _, _) | :full_circle_by_radius => false
  }
}

spec fn is_center(center: Point, start: Point, block: Block, units: Units) -> Bool {
  every axis: Axis {
    center.on(axis) == start.on(axis) + exact_length(block.center.on(axis) else 0, units)
  }
}

type Move = by_home(code: HomeCode, home: Point) | hole(Drilling) | by_motion_code

fn Machine.plan_path(self, block: Block, modes: Modes) -> List<Segment> {
  move = @move_for(block, modes) else return []
  if modes.tip_problem(block) is some(problem) { fail problem }
  match move {
    :by_home(code, home) => @plan_by_home(code, home, block, modes)
    :hole(drilling) => @plan_hole(drilling, block, modes)
    :by_motion_code => [@plan_segment(block, modes)]
  }
}

// Returns none if the block only changes settings. Fails if it needs a missing home, or has words
// that can't be given in a cycle.
fn Machine.move_for(self, block: Block, modes: Modes) -> Move? {
  if block.home_code is some(code) {
    home = @home else fail Problem.no_home(code)
    if modes.drilling is not none { fail Problem.during_cycle(code.label) }
    return :by_home(code, home)
  }

  if modes.drilling is some(drilling) {
    if block.applies_length { fail Problem.during_cycle("G43") }
    if block.has_center() { fail Problem.during_cycle("I, J or K") }
    return if block.has_move() { :hole(drilling) } else { none }
  }

  if block.has_move() { :by_motion_code } else { none }
}

fn Machine.plan_segment(self, block: Block, modes: Modes) -> Segment {
  start = @position
  motion = modes.motion else fail Problem.no_motion
  end = locate(start, block.target, modes.units, modes.distance)
  shape: Shape = if motion is :circular(turn) {
    course = Course { plane: modes.plane, turn, start, end }
    Shape.arc(@plan_arc(course, block, modes.units)) catch Fault(fault) { :rejected(fault) }
  } else {
    if block.has_center_or_r() { fail Problem.center_without_arc }
    :straight
  }

  Segment { motion, modes, start, end, shape }
}

fn Machine.plan_arc(self, course: Course, block: Block, units: Units) -> Arc {
  // Some machines read this word as a helix's pitch, and make extra turns. A zero is harmless.
  plane = course.plane
  if block.center.on(plane.normal) is some(number) and number != 0 {
    fail Problem.center_off_plane(plane)
  }

  has_center_in_plane =
    block.center.on(plane.first) is not none or block.center.on(plane.second) is not none
  if block.r_word is some(radius) {
    if has_center_in_plane { fail Problem.center_and_radius }
    return arc.of_radius(course, to_length(radius, units), @tolerance)
  }

  if not has_center_in_plane { fail Problem.arc_without_center(plane) }

  // A center is given from the arc's start, even when positions are absolute.
  center = locate(course.start, block.center, units, :incremental)
  arc.around(course, center, @tolerance, units.step)
}

fn locate(start: Point, numbers: PerAxis<Number?>, units: Units, distance: Distance) -> Point {
  PerAxis {
    x: locate_on_axis(start.x, numbers.x, units, distance),
    y: locate_on_axis(start.y, numbers.y, units, distance),
    z: locate_on_axis(start.z, numbers.z, units, distance),
  }
}

fn locate_on_axis(start: Length, word: Number?, units: Units, distance: Distance) -> Length {
  number = word else return start
  given = to_length(number, units)
  match distance {
    :absolute => given
    :incremental => Length.of(start + given) else fail Problem.out_of_range
  }
}
