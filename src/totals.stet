// Adds up segments as they come, so that a long program's path needn't be kept.
import big
import math { ExactSum }
import ./segment { Measures, Segment }
import ./space { Axis, Extent }

// `length` is in picometers, and `extent` is none until there's a segment.
pub data Tally { count: Int = 0, length: ExactSum = ExactSum.new(), extent: Extent? = none }

pub data Totals { all: Tally = Tally {}, rapid: Tally = Tally {}, cutting: Tally = Tally {} }

pub fn Totals.add_all(edit self, path: [Segment]) {
  claim every segment in path { @takes_in(segment) }
  claim if old @all.extent is some(before) { covers(@all.extent, before) }
  claim if old @cutting.extent is some(before) { covers(@cutting.extent, before) }

  for segment in path { @add(segment) }
}

fn Totals.add(edit self, segment: Segment) {
  // The extents take in the segment's, and never shrink.
  claim @takes_in(segment)
  claim if old @all.extent is some(before) { covers(@all.extent, before) }
  claim if old @cutting.extent is some(before) { covers(@cutting.extent, before) }

  measures = segment.measure() else return  // A rejected arc is in none of the tallies.
  @all.add(measures)
  if segment.motion is :rapid { @rapid.add(measures) } else { @cutting.add(measures) }
}

pub spec fn Totals.takes_in(self, segment: Segment) -> Bool {
  if segment.measure() is some(measures) {
    covers(@all.extent, measures.extent)
      and (segment.motion is :rapid or covers(@cutting.extent, measures.extent))
  }
}

spec fn covers(outer: Extent?, inner: Extent) -> Bool {
  outer is some(box) and every axis: Axis {
    box.on(axis).low <= inner.on(axis).low and inner.on(axis).high <= box.on(axis).high
  }
}

fn Tally.add(edit self, measures: Measures) {
  Measures { length, extent } = measures
  @count += 1
  @length.add(length)
  @extent = if @extent is some(so_far) { space.union(so_far, extent) } else { extent }
}

// Drops any part of a picometer, which no report could show.
pub fn Tally.picometers(self) -> i128 {
  // Past nine kilometers one float can't hold every picometer, so a second has what it leaves out.
  nearest = @length.value()
  var rest = copy @length
  rest.add(-nearest)
  whole = to_integer(nearest).add(to_integer(rest.value()))
  whole.to_i128() else panic("no program has rows enough to overflow a total")
}

fn to_integer(picometers: F64) -> big.Integer {
  big.Integer.from_float(picometers.trunc()) else panic("every row's length is finite")
}
