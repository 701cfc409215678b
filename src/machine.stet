// Follows a program as a machine would: keeps the modal settings and the cutter's position, and
// turns each block into the segments that it cuts.
part machine_arc, machine_drilling, machine_home, machine_spec

import ./arc { Arc, Course, Fault }
import ./block { Block, Distance, HomeCode, Motion, asks_for_move }
import ./length { Length, Number, Units, exact_length }
import ./modes { Drilling, Modes, asks_for_hole, to_length }
import ./problem { Problem }
import ./segment { Segment, Shape, has_uniform_cuts, is_straight, is_unbroken, straight }
import ./space { Axis, PerAxis, Point }

pub type Machine {
  pub readonly tolerance: Length,  // How far an arc's radii may differ.
  pub readonly home: Point?,       // Machine zero, if the user has said where it is.
  pub readonly modes: Modes = Modes {},
  pub readonly position: Point,
}
  // No hole leaves the cutter higher than its cycle began, so G98 never goes back to below R.
  claim if @modes.drilling is some(drilling) { @position.z <= drilling.start_height }

pub fn Machine.new(tolerance: Length, home: Point? = none) -> Machine {
  Machine { tolerance, home, position: home else space.origin }
}

// Returns the block's path, which is empty if it only changes settings. A block's settings apply to
// its own move, wherever on the line they stand.
pub fn Machine.run(edit self, block: Block) -> List<Segment> {
  // A refused block changes nothing, and no block changes the tolerance or home.
  claim @tolerance == old @tolerance and @home == old @home
  claim if fails { identical(self, old self) }

  // An axis that the block doesn't name stays put, whatever happens to the units. Only a hole
  // may leave the cutter at another height.
  claim every axis: Axis {
    if block.target.on(axis) is none and not (axis is :z and asks_for_hole(block, old @modes)) {
      @position.on(axis) == (old @position).on(axis)
    }
  }

  claim if succeeds {
    is_step(old self, block, self, result) and has_uniform_cuts(result)
  }

  claim if succeeds and asks_for_hole(block, old @modes) { has_plunge(result) }
  claim if succeeds {
    every segment in result { spares_the_work(segment) }
  }

  // A block is refused only for a move that's ill formed, or for a length that's enormous.
  claim if fails {
    not is_well_formed(block, old self) or not is_within_100_km(old self, block)
  }

  // A change of units alone is always accepted, and makes no segment.
  claim if block == Block { units: block.units } { succeeds and result.is_empty() }

  modes = @modes.after(block, @position.z)
  path = @plan_path(block, modes)
  @modes = modes
  if path.last() is some(last) { @position = last.end }
  path
}

type Move = by_home(code: HomeCode, home: Point) | hole(Drilling) | by_motion_code

// This is inline so that no line pays to pass its modes and its path through one more call.
inline fn Machine.plan_path(self, block: Block, modes: Modes) -> List<Segment> {
  move = @move_for(block, modes) else return []
  if modes.tip_problem(block) is some(problem) { fail problem }
  match move {
    :by_home(code, home) => @plan_by_home(code, home, block, modes)
    :hole(drilling) => @plan_hole(drilling, block, modes)
    :by_motion_code => [@plan_segment(block, modes)]
  }
}

// Returns none if the block only changes settings. Fails if it needs a missing home, or has words
// that can't be given in a cycle.
fn Machine.move_for(self, block: Block, modes: Modes) -> Move? {
  if block.home_code is some(code) {
    home = @home else fail Problem.no_home(code)
    if modes.drilling is not none { fail Problem.during_cycle(code.label) }
    return :by_home(code, home)
  }

  if modes.drilling is some(drilling) {
    if block.applies_length { fail Problem.during_cycle("G43") }
    if block.has_center() { fail Problem.during_cycle("I, J or K") }
    return if block.has_move() { :hole(drilling) } else { none }
  }

  if block.has_move() { :by_motion_code } else { none }
}

fn Machine.plan_segment(self, block: Block, modes: Modes) -> Segment {
  start = @position
  motion = modes.motion else fail Problem.no_motion
  end = locate(start, block.target, modes.units, modes.distance)
  shape: Shape = if motion is :circular(turn) {
    course = Course { plane: modes.plane, turn, start, end }
    Shape.arc(@plan_arc(course, block, modes.units)) catch Fault(fault) { :rejected(fault) }
  } else {
    if block.has_center_or_r() { fail Problem.center_without_arc }
    :straight
  }

  Segment { motion, modes, start, end, shape }
}

fn locate(start: Point, numbers: PerAxis<Number?>, units: Units, distance: Distance) -> Point {
  PerAxis {
    x: locate_on_axis(start.x, numbers.x, units, distance),
    y: locate_on_axis(start.y, numbers.y, units, distance),
    z: locate_on_axis(start.z, numbers.z, units, distance),
  }
}

fn locate_on_axis(start: Length, word: Number?, units: Units, distance: Distance) -> Length {
  number = word else return start
  given = to_length(number, units)
  match distance {
    :absolute => given
    :incremental => Length.of(start + given) else fail Problem.out_of_range
  }
}
