// The machine's three axes, and the planes that they span.
import ./length { Length }

pub type Axis = x | y | z

pub data PerAxis<T> { x: T, y: T, z: T }

pub type Point = PerAxis<Length>

pub const origin: Point = PerAxis { x: 0, y: 0, z: 0 }

pub fn PerAxis.on<T: Copy>(self, axis: Axis) -> T {
  match axis {
    :x => @x
    :y => @y
    :z => @z
  }
}

// A counterclockwise turn goes from `first` toward `second`, as seen from the positive end of
// `normal`. That's why the plane of G18 is ZX, and not XZ.
pub table Plane | label: Str | first: Axis | second: Axis | normal: Axis {
  xy            | "XY"       | :x          | :y           | :z
  zx            | "ZX"       | :z          | :x           | :y
  yz            | "YZ"       | :y          | :z           | :x
}
