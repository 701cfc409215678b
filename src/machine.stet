// Follows a program as a machine would: keeps the modal settings and the cutter's position, and
// turns each block into the segment that it cuts.
import ./block { Block, Distance, Motion }
import ./length { Length, Number, Units }
import ./problem { Problem }
import ./space { Extent, PerAxis, Plane, Point }

// The settings that stay in force until they're changed, with their values at the start.
pub data Modes {
  motion: Motion? = none,
  plane: Plane = :xy,
  units: Units = :mm,
  distance: Distance = :absolute,
  feed: Length? = none,  // This is per minute, and keeps its real speed when the units change.
}

pub data Segment { motion: Motion, modes: Modes, start: Point, end: Point }

// In picometers.
pub fn Segment.length(self) -> F64 { space.distance(@start, @end) }

pub fn Segment.extent(self) -> Extent { space.extent_of(@start, @end) }

pub type Machine {
  pub readonly modes: Modes = Modes {},
  pub readonly position: Point = space.origin,
}

pub fn Machine.new() -> Machine { Machine {} }

// Returns none if the block only changes settings. A block's settings apply to its own move,
// wherever on the line they stand.
pub fn Machine.run(edit self, block: Block) -> Segment? {
  modes = @modes.after(block)
  segment = if block.has_target() { some(plan_segment(@position, block, modes)) } else { none }
  @modes = modes
  if segment is some(move) { @position = move.end }
  segment
}

fn Modes.after(self, block: Block) -> Modes {
  units = block.units else @units
  Modes {
    motion: block.motion else @motion,
    plane: block.plane else @plane,
    units,
    distance: block.distance else @distance,
    feed: if block.feed is some(feed) { to_length(feed, units) } else { @feed },
  }
}

fn plan_segment(start: Point, block: Block, modes: Modes) -> Segment {
  motion = modes.motion else fail Problem.no_motion
  end = PerAxis {
    x: destination(start.x, block.target.x, modes),
    y: destination(start.y, block.target.y, modes),
    z: destination(start.z, block.target.z, modes),
  }

  Segment { motion, modes, start, end }
}

// Where one axis ends up.
fn destination(start: Length, word: Number?, modes: Modes) -> Length {
  number = word else return start
  given = to_length(number, modes.units)
  match modes.distance {
    :absolute => given
    :incremental => Length.of(start + given) else fail Problem.out_of_range
  }
}

fn to_length(number: Number, units: Units) -> Length {
  units.length(number) else fail Problem.out_of_range
}
