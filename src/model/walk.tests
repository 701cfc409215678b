// Positions, and paths that are measured by walking them.
import ./codes { Unit }

// A place along one axis. `chosen` is the millimeters that the model walks by. `written` is the
// picometers that the program's rounded numbers come to, which tell whether a row goes anywhere.
pub data Place { chosen: F64, written: Int }

pub type Point = [Place; 3]

pub const zero = Place { chosen: 0, written: 0 }
pub const origin: Point = [zero; 3]

// The place `to`, when it's written to eight decimal places as a distance from `from`.
pub fn place(to: F64, unit: Unit, from: Place = zero) -> Place {
  digits = unit.number(to - from.chosen).replace(".", "").to_int() else panic("expected digits")
  Place { chosen: to, written: from.written + digits * unit.eighth_place }
}

pub fn chosen(point: Point) -> [F64; 3] { [point[0].chosen, point[1].chosen, point[2].chosen] }

// `stray` is the most by which an arc's radii differed, which is how much too large the box may be.
pub data Walk {
  count: Int = 0,
  length: F64 = 0,
  low: [F64; 3] = [F64.infinity(); 3],
  high: [F64; 3] = [-F64.infinity(); 3],
  stray: F64 = 0,
}

pub fn Walk.add(edit self, other: Walk) {
  @count += other.count
  @length += other.length
  @stray = max(@stray, other.stray)
  for axis in 0..3 {
    @low[axis] = min(@low[axis], other.low[axis])
    @high[axis] = max(@high[axis], other.high[axis])
  }
}

pub fn walk_through(stops: [[F64; 3]]) -> Walk {
  var walk = Walk { count: 1 }
  for at, stop in stops {
    before = stops[max(at - 1, 0)]
    length = [0, 1, 2].sum(axis => (stop[axis] - before[axis]).powi(2)).sqrt()
    walk.add(Walk { length, low: stop, high: stop })
  }

  walk
}
