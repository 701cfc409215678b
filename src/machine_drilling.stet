// The path of each hole in a drilling cycle.
part of machine

fn Machine.plan_hole(self, drilling: Drilling, block: Block, modes: Modes) -> List<Segment> {
  if modes.plane != :xy or modes.distance != :absolute { fail Problem.hole_modes }
  depth = drilling.depth else fail Problem.hole_without_levels
  r_level = drilling.r_level else fail Problem.hole_without_levels
  if depth >= r_level { fail Problem.hole_without_depth }
  if @position.z < r_level { fail Problem.start_below_r }

  above: Point = PerAxis {
    x: locate_on_axis(@position.x, block.target.x, modes.units, :absolute),
    y: locate_on_axis(@position.y, block.target.y, modes.units, :absolute),
    z: @position.z,
  }

  top: Point = PerAxis { ..above, z: r_level }
  bottom: Point = PerAxis { ..above, z: depth }
  end: Point = if modes.retract is :to_r {
    top
  } else {
    PerAxis { ..above, z: drilling.start_height }
  }

  way_in: List<Segment> = [
    straight(:rapid, modes, @position, above),
    straight(:rapid, modes, above, top),
    straight(:linear, modes, top, bottom),
  ]

  way_out: List<Segment> = if drilling.cycle.cuts_back {
    [straight(:linear, modes, bottom, top), straight(:rapid, modes, top, end)]
  } else {
    [straight(:rapid, modes, bottom, end)]
  }

  way_in + way_out
}

spec fn suits_cycle(block: Block, machine: Machine) -> Bool {
  before = machine.modes
  block.home_code is none
    and not block.applies_length
    and (every axis: Axis { block.center.on(axis) is none })
    and if asks_for_hole(block, before) {
      (block.plane else before.plane) is :xy
        and (block.distance else before.distance) is :absolute
        and modes.depth_for(block, before) is some(depth)
        and modes.r_level_for(block, before) is some(level)
        and depth < level <= machine.position.z
    }
}

// The four or five segments of a hole, which all end on its center line.
spec fn is_hole(path: [Segment], start: Point, block: Block, modes: Modes) -> Bool {
  Drilling { cycle, depth, r_level, start_height } = modes.drilling else return false
  cuts_back = cycle is :g84 | :g85
  if path.size != if cuts_back { 5 } else { 4 } { return false }
  x = if block.target.x is some(number) { exact_length(number, modes.units) } else { start.x }
  y = if block.target.y is some(number) { exact_length(number, modes.units) } else { start.y }
  (every segment in path { segment.end.x == x and segment.end.y == y })
    and goes_to(path[0], :rapid, start.z)
    and goes_to(path[1], :rapid, r_level)
    and goes_to(path[2], :linear, depth)
    and (if cuts_back { goes_to(path[3], :linear, r_level) })
    and goes_to(
      path[path.size - 1],
      :rapid,
      if modes.retract is :to_r { r_level } else { start_height },
    )
}

spec fn goes_to(segment: Segment, motion: Motion, height: Length?) -> Bool {
  is_straight(segment, motion) and height == segment.end.z
}

// Says that the path cuts straight down from R to the depth in force.
pub spec fn has_plunge(path: [Segment]) -> Bool {
  any segment in path {
    segment.modes.drilling is some(drilling)
      and is_straight(segment, :linear)
      and is_vertical(segment)
      and drilling.r_level == segment.start.z
      and drilling.depth == segment.end.z
      and segment.end.z < segment.start.z
  }
}

// In a cycle, the work may be anywhere below R. A segment that reaches there never goes sideways,
// is never a rapid on its way down, and never passes the depth.
pub spec fn spares_the_work(segment: Segment) -> Bool {
  drilling = segment.modes.drilling else return true
  (some(depth), some(r_level)) = (drilling.depth, drilling.r_level) else return false
  lowest = min(segment.start.z, segment.end.z)
  segment.shape is :straight
    and lowest >= depth
    and if lowest < r_level {
      is_vertical(segment) and (segment.motion is not :rapid or segment.end.z >= r_level)
    }
}

spec fn is_vertical(segment: Segment) -> Bool {
  segment.start.x == segment.end.x and segment.start.y == segment.end.y
}
