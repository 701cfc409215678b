// Points, planes and boxes in the space of the machine's three axes.
import ./length { Length }

// `center_letter` is the word that places an arc's center along the axis.
pub table Axis | letter: Str | center_letter: Str {
  x            | "X"         | "I"
  y            | "Y"         | "J"
  z            | "Z"         | "K"
}

pub data PerAxis<T> { x: T, y: T, z: T }

pub fn PerAxis.set<T>(edit self, axis: Axis, take value: T) {
  match axis {
    :x => @x = value
    :y => @y = value
    :z => @z = value
  }
}

pub type Point = PerAxis<Length>

pub const origin: Point = PerAxis { x: 0, y: 0, z: 0 }

pub fn PerAxis.on<T: Copy>(self, axis: Axis) -> T {
  match axis {
    :x => @x
    :y => @y
    :z => @z
  }
}

// A counterclockwise turn goes from `first` toward `second`, as seen from the positive end of
// `normal`. That's why the plane of G18 is ZX, and not XZ.
pub table Plane | label: Str | first: Axis | second: Axis | normal: Axis {
  xy            | "XY"       | :x          | :y           | :z
  zx            | "ZX"       | :z          | :x           | :y
  yz            | "YZ"       | :y          | :z           | :x
}

// The smallest box that holds some points. Its sides are in picometers.
pub type Extent = PerAxis<Span>
pub data Span { low: Side, high: Side }

// An arc can bulge well beyond the range of its ends and its center.
type Side = Int where -4_000_000_000_000_000_000 <= it <= 4_000_000_000_000_000_000

pub spec fn holds(extent: Extent, point: Point) -> Bool {
  every axis: Axis {
    extent.on(axis).low <= point.on(axis) <= extent.on(axis).high
  }
}

pub fn extent_of(a: Point, b: Point) -> Extent {
  PerAxis { x: span_of(a.x, b.x), y: span_of(a.y, b.y), z: span_of(a.z, b.z) }
}

fn span_of(a: Length, b: Length) -> Span { Span { low: min(a, b), high: max(a, b) } }

pub fn union(a: Extent, b: Extent) -> Extent {
  PerAxis { x: a.x.union(b.x), y: a.y.union(b.y), z: a.z.union(b.z) }
}

pub fn Span.union(self, other: Span) -> Span {
  Span { low: min(@low, other.low), high: max(@high, other.high) }
}

// In picometers.
pub fn distance(a: Point, b: Point) -> F64 {
  F64(b.x - a.x).hypot(F64(b.y - a.y)).hypot(F64(b.z - a.z))
}
