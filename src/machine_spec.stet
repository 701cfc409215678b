// What running a block has to do, in the terms that claims use. None of this runs. The terms for
// arcs, holes and home are in those parts, below their code.
part of machine

// Says that running the block takes the machine from `before` to `after` along `path`.
pub spec fn is_step(before: Machine, block: Block, after: Machine, path: [Segment]) -> Bool {
  after.tolerance == before.tolerance
    and after.home == before.home
    and is_well_formed(block, before)
    and modes.are_in_force(after.modes, before.modes, block)
    and modes.is_drilling_in_force(after.modes.drilling, before.modes, block, before.position.z)
    and is_unbroken(path, before.position, after.position)
    and (every segment in path { segment.modes == after.modes })
    and match block.home_code {
      some(:return_home) => is_return_home(path, before, block)
      some(:from_home) => is_move_from_home(path, before, block)
      none if asks_for_hole(block, before.modes) =>
        is_hole(path, before.position, block, after.modes)
      none if asks_for_move(block) => is_plain_move(path, before, block)
      none => path.is_empty()
    }
}

// There's one segment, even for a full circle, and it follows the motion code.
spec fn is_plain_move(path: [Segment], before: Machine, block: Block) -> Bool {
  [segment] = path else return false
  segment.modes.motion == segment.motion
    and is_target(segment.end, before.position, block, segment.modes)
    and has_right_shape(segment, block, before.tolerance)
}

// An axis that the block names goes where the units and distance mode of its line say.
spec fn is_target(end: Point, start: Point, block: Block, modes: Modes) -> Bool {
  every axis: Axis {
    end.on(axis) == match block.target.on(axis) {
      none => start.on(axis)
      some(number) => exact_length(number, modes.units)
        + if modes.distance is :incremental { start.on(axis) } else { 0 }
    }
  }
}

// Says that the block has all that it needs from the user and from earlier lines.
pub spec fn is_well_formed(block: Block, machine: Machine) -> Bool {
  before = machine.modes
  if modes.needs_tool_length(block, before) and modes.is_length_cancelled(block, before) {
    return false
  }

  if modes.is_in_cycle(block, before) { return suits_cycle(block, machine) }
  match block.home_code {
    some(:return_home) => machine.home is not none
    some(:from_home) => machine.home is not none
      and (block.motion else before.motion) == :rapid
      and (block.distance else before.distance) is :absolute
    none => suits_motion_code(block, before) and not modes.cuts_from_lost_height(block, before)
  }
}

// A move needs a motion code. An arc needs a center in its plane or else an R, and no other move
// may have either, since they'd be ignored.
spec fn suits_motion_code(block: Block, before: Modes) -> Bool {
  if not asks_for_move(block) { return true }
  motion = (block.motion else before.motion) else return false
  PerAxis { x: i, y: j, z: k } = block.center
  if motion is not :circular(_) {
    return i is none and j is none and k is none and block.r_word is none
  }

  (has_center_in_plane, off_plane) = match block.plane else before.plane {
    :xy => (i is not none or j is not none, k)
    :zx => (k is not none or i is not none, j)
    :yz => (j is not none or k is not none, i)
  }

  has_center_in_plane == (block.r_word is none) and (off_plane else 0) == 0
}

pub spec fn is_within_100_km(machine: Machine, block: Block) -> Bool {
  limit = 100_000_000_000_000_000
  units = block.units else machine.modes.units
  machine.tolerance <= limit
    and exact_length(block.feed else 0, units).abs() <= limit
    and exact_length(block.r_word else 0, units).abs() <= limit
    and every axis: Axis {
      machine.position.on(axis).abs() <= limit
        and (machine.home else space.origin).on(axis).abs() <= limit
        and exact_length(block.target.on(axis) else 0, units).abs() <= limit
        and exact_length(block.center.on(axis) else 0, units).abs() <= limit
    }
}
