// Adds up segments as they come, so that a long program's path needn't be kept.
import ./machine { Segment }
import ./space { Extent }

// `length` is in picometers, and `extent` is none until there's a segment.
pub data Tally { count: Int = 0, length: F64 = 0, extent: Extent? = none }

pub data Totals { all: Tally = Tally {}, rapid: Tally = Tally {}, cutting: Tally = Tally {} }

pub fn Totals.add(edit self, segment: Segment) {
  length = segment.length()
  extent = segment.extent()
  @all.add(length, extent)
  if segment.motion is :rapid { @rapid.add(length, extent) } else { @cutting.add(length, extent) }
}

fn Tally.add(edit self, length: F64, extent: Extent) {
  @count += 1
  @length += length
  @extent = if @extent is some(so_far) { space.union(so_far, extent) } else { extent }
}
