// Which segments `--moves-only` leaves out, and why that makes no gap in the path.
import ./segment { Segment, is_unbroken }
import ./space { Axis, Point }

// An accepted arc that ends where it starts is a full circle, so it does go somewhere.
pub fn goes_nowhere(segment: Segment) -> Bool {
  claim result == not is_move(segment)

  segment.start == segment.end and segment.shape is not :arc(_)
}

pub spec fn is_move(segment: Segment) -> Bool {
  segment.shape is :arc(_) or any axis: Axis { segment.start.on(axis) != segment.end.on(axis) }
}

pub spec fn moves_in(path: [Segment]) -> [Segment] { path.filter(segment => is_move(segment)) }

// Leaving out the segments that go nowhere makes no gap.
pub proof fn moves_are_unbroken(path: [Segment], start: Point, end: Point) {
  require is_unbroken(path, start, end)
  claim is_unbroken(moves_in(path), start, end)

  if path.last() is some(last) { moves_are_unbroken(path[..path.size - 1], start, last.start) }
}
