// Follows a program as a machine would: keeps the modal settings and the cutter's position, and
// turns each block into the segment that it cuts.
import ./arc { Arc, Course, Fault }
import ./block { Block, Distance, Motion }
import ./length { Length, Number, Units, exact_length }
import ./problem { Problem }
import ./space { Axis, Extent, PerAxis, Plane, Point }

// The settings that stay in force until they're changed, with their values at the start.
pub data Modes {
  motion: Motion? = none,
  plane: Plane = :xy,
  units: Units = :mm,
  distance: Distance = :absolute,
  feed: Length? = none,  // This is per minute, and keeps its real speed when the units change.
}

pub data Segment { motion: Motion, modes: Modes, start: Point, end: Point, shape: Shape }

// A rejected arc has no path, but its end is known, so the program can be followed on from there.
pub type Shape = straight | arc(Arc) | rejected(Fault)

// `length` is in picometers.
pub data Measures { length: F64, extent: Extent }

// Returns none for a rejected arc.
pub fn Segment.measure(self) -> Measures? {
  claim (result is none) == (@shape is :rejected(_))
  claim if @shape is :straight and result is some(measures) {
    space.holds(measures.extent, @start) and space.holds(measures.extent, @end)
  }

  match @shape {
    :straight => Measures {
      length: space.distance(@start, @end),
      extent: space.extent_of(@start, @end),
    }
    :arc(curve) => Measures { length: curve.length(), extent: curve.extent() }
    :rejected(_) => none
  }
}

pub type Machine {
  pub readonly tolerance: Length,  // How far an arc's radii may differ.
  pub readonly modes: Modes = Modes {},
  pub readonly position: Point = space.origin,
}

pub fn Machine.new(tolerance: Length) -> Machine { Machine { tolerance } }

// Returns none if the block only changes settings. A block's settings apply to its own move,
// wherever on the line they stand.
pub fn Machine.run(edit self, block: Block) -> Segment? {
  // A refused block changes nothing, and no block changes the tolerance.
  claim @tolerance == old @tolerance
  claim if fails { identical(self, old self) }

  // An axis that the block doesn't name stays put, whatever happens to the units.
  claim every axis: Axis {
    if block.target.on(axis) is none { @position.on(axis) == (old @position).on(axis) }
  }

  // An axis that it names goes where the units and distance mode of this line say.
  claim if succeeds {
    every axis: Axis {
      if block.target.on(axis) is some(number) {
        @position.on(axis)
          == exact_length(number, @modes.units)
            + if @modes.distance is :incremental { (old @position).on(axis) } else { 0 }
      }
    }
  }

  claim if succeeds { are_in_force(@modes, old @modes, block) }

  // The cutter moves only along a segment, which carries this line's settings.
  claim if succeeds {
    match result {
      none => @position == old @position
      some(segment) => segment.start == old @position
        and segment.end == @position
        and segment.modes == @modes
        and @modes.motion == segment.motion
    }
  }

  // No arc with I, J or K gets through unless its radii agree about the center that those give,
  // and one that's rejected for its radii has the true ones.
  claim if succeeds
      and result is some(segment)
      and segment.motion is :circular(turn)
      and block.radius is none {
    course = Course { plane: @modes.plane, turn, start: segment.start, end: segment.end }
    match segment.shape {
      :straight => false
      :rejected(:radii_differ(first, last, limit)) => limit == old @tolerance
        and (first - last).abs() > limit
        and every center: Point {
          if is_center(center, segment.start, block, @modes.units) {
            arc.are_radii(first, last, center, course)
          }
        }
      :rejected(fault) => fault is :zero_radius
      :arc(curve) => curve.course == course
        and arc.are_radii(curve.start_radius, curve.end_radius, curve.center, course)
        and (curve.start_radius - curve.end_radius).abs() <= old @tolerance
        and is_center(curve.center, segment.start, block, @modes.units)
    }
  }

  // A change of units alone is always accepted, and makes no segment.
  claim if block == Block { units: block.units } { succeeds and result is none }

  modes = @modes.after(block)
  segment = if block.has_move() { some(@plan_segment(block, modes)) } else { none }
  @modes = modes
  if segment is some(move) { @position = move.end }
  segment
}

// Each setting is the block's if it gives one, and otherwise stays as it was.
spec fn are_in_force(now: Modes, before: Modes, block: Block) -> Bool {
  now.motion == (if block.motion is none { before.motion } else { block.motion })
    and now.plane == (block.plane else before.plane)
    and now.units == (block.units else before.units)
    and now.distance == (block.distance else before.distance)
    and match block.feed {
      none => now.feed == before.feed
      some(number) => now.feed is some(feed) and feed == exact_length(number, now.units)
    }
}

spec fn is_center(center: Point, start: Point, block: Block, units: Units) -> Bool {
  every axis: Axis {
    center.on(axis) == start.on(axis) + exact_length(block.center.on(axis) else 0, units)
  }
}

fn Modes.after(self, block: Block) -> Modes {
  units = block.units else @units
  Modes {
    motion: block.motion else @motion,
    plane: block.plane else @plane,
    units,
    distance: block.distance else @distance,
    feed: if block.feed is some(feed) { to_length(feed, units) } else { @feed },
  }
}

fn Machine.plan_segment(self, block: Block, modes: Modes) -> Segment {
  start = @position
  motion = modes.motion else fail Problem.no_motion
  end = locate(start, block.target, modes.units, modes.distance)
  shape: Shape = if motion is :circular(turn) {
    course = Course { plane: modes.plane, turn, start, end }
    Shape.arc(@plan_arc(course, block, modes.units)) catch Fault(fault) { :rejected(fault) }
  } else {
    if block.has_center() { fail Problem.center_without_arc }
    :straight
  }

  Segment { motion, modes, start, end, shape }
}

fn Machine.plan_arc(self, course: Course, block: Block, units: Units) -> Arc {
  // Some machines read this word as a helix's pitch, and make extra turns. A zero is harmless.
  plane = course.plane
  if block.center.on(plane.normal) is some(number) and number != 0 {
    fail Problem.center_off_plane(plane)
  }

  has_offset = block.center.on(plane.first) is not none or block.center.on(plane.second) is not none
  if block.radius is some(radius) {
    if has_offset { fail Problem.center_and_radius }
    return arc.of_radius(course, to_length(radius, units), @tolerance)
  }

  if not has_offset { fail Problem.arc_without_center(plane) }

  // A center is given from the arc's start, even when positions are absolute.
  center = locate(course.start, block.center, units, :incremental)
  arc.around(course, center, @tolerance)
}

fn locate(start: Point, numbers: PerAxis<Number?>, units: Units, distance: Distance) -> Point {
  PerAxis {
    x: locate_on_axis(start.x, numbers.x, units, distance),
    y: locate_on_axis(start.y, numbers.y, units, distance),
    z: locate_on_axis(start.z, numbers.z, units, distance),
  }
}

fn locate_on_axis(start: Length, word: Number?, units: Units, distance: Distance) -> Length {
  number = word else return start
  given = to_length(number, units)
  match distance {
    :absolute => given
    :incremental => Length.of(start + given) else fail Problem.out_of_range
  }
}

fn to_length(number: Number, units: Units) -> Length {
  units.length(number) else fail Problem.out_of_range
}
