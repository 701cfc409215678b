// A straight or circular piece of the toolpath, and its length and extent.
import ./arc { Arc, Fault }
import ./block { Motion }
import ./modes { Modes }
import ./space { Extent, Point }

pub data Segment { motion: Motion, modes: Modes, start: Point, end: Point, shape: Shape }

// A rejected arc has no path, but its end is known, so the program can be followed on from there.
pub type Shape = straight | arc(Arc) | rejected(Fault)

// `length` is in picometers.
pub data Measures { length: F64, extent: Extent }

pub fn straight(motion: Motion, modes: Modes, start: Point, end: Point) -> Segment {
  Segment { motion, modes, start, end, shape: :straight }
}

// Returns none for a rejected arc.
pub fn Segment.measure(self) -> Measures? {
  claim (result is none) == (@shape is :rejected(_))
  claim if @shape is :straight and result is some(measures) {
    space.holds(measures.extent, @start) and space.holds(measures.extent, @end)
  }

  claim if @shape is :arc(curve) and result is some(measures) { curve.fits_in(measures.extent) }

  match @shape {
    :straight => Measures {
      length: space.distance(@start, @end),
      extent: space.extent_of(@start, @end),
    }
    :arc(curve) => Measures { length: curve.length(), extent: curve.extent() }
    :rejected(_) => none
  }
}

pub spec fn is_straight(segment: Segment, motion: Motion) -> Bool {
  segment.motion == motion and segment.shape is :straight
}

// Says that each segment starts where the one before it ends, all the way from `start` to `end`.
pub spec fn is_unbroken(path: [Segment], start: Point, end: Point) -> Bool {
  if path.is_empty() { return end == start }
  path[0].start == start
    and path[path.size - 1].end == end
    and every at in 1..path.size { path[at].start == path[at - 1].end }
}

// Says that the segments share their modes, and that only a lone cut may be rejected.
pub spec fn has_uniform_cuts(path: [Segment]) -> Bool {
  every segment in path {
    segment.modes == path[0].modes
      and if segment.shape is :rejected(_) { path.size == 1 and segment.motion is not :rapid }
  }
}
