// The moves that go by machine zero: G28 and G53.
part of machine

fn Machine.plan_by_home(
  self,
  code: HomeCode,
  home: Point,
  block: Block,
  modes: Modes,
) -> List<Segment> {
  // This is home on the axes that are named, and where the cutter is on the others.
  base: Point = PerAxis {
    x: if block.target.x is none { @position.x } else { home.x },
    y: if block.target.y is none { @position.y } else { home.y },
    z: if block.target.z is none { @position.z } else { home.z },
  }

  match code {
    :return_home => {
      via = locate(@position, block.target, modes.units, modes.distance)
      [straight(:rapid, modes, @position, via), straight(:rapid, modes, via, base)]
    }
    :from_home => {
      if modes.motion != :rapid or modes.distance != :absolute { fail Problem.from_home_modes }
      [straight(:rapid, modes, @position, locate(base, block.target, modes.units, :incremental))]
    }
  }
}

// G28 rapids to the point that's named, and then takes only the named axes home.
spec fn is_return_home(path: [Segment], before: Machine, block: Block) -> Bool {
  [first, second] = path else return false
  home = before.home else return false
  is_straight(first, :rapid)
    and is_straight(second, :rapid)
    and is_target(first.end, before.position, block, first.modes)
    and every axis: Axis {
      second.end.on(axis)
        == if block.target.on(axis) is none { before.position.on(axis) } else { home.on(axis) }
    }
}

// G53 rapids to a point whose named axes are measured from home.
spec fn is_move_from_home(path: [Segment], before: Machine, block: Block) -> Bool {
  [segment] = path else return false
  home = before.home else return false
  is_straight(segment, :rapid) and every axis: Axis {
    segment.end.on(axis) == match block.target.on(axis) {
      none => before.position.on(axis)
      some(number) => home.on(axis) + exact_length(number, segment.modes.units)
    }
  }
}
