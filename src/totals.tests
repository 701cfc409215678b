import ./helpers { block_of, mm, point }
import ./machine { Machine }
import ./report { Report }

fn totals_of(program: Str) -> Totals {
  var machine = Machine.new(0), totals = Totals {}
  for line in program.lines() { totals.add_all(machine.run(block_of(line))) }

  totals
}

expect totals_of("G0 G20").all.extent is none

test "rapid and cutting moves are added up apart, and together" {
  totals = totals_of("G0 X3 Y4\nG1 Z-2\nX-1 Y7\nG0 Z8")
  expect totals.rapid.count == 2 and totals.rapid.length.value().is_near(F64(mm(15)), 0.01)
  expect totals.cutting.count == 2 and totals.cutting.length.value().is_near(F64(mm(7)), 0.01)
  expect totals.all.count == 4 and totals.all.length.value().is_near(F64(mm(22)), 0.01)
  expect totals.cutting.extent == space.extent_of(point(-1, 4, -2), point(3, 7, 0))
  expect totals.all.extent == space.extent_of(point(-1, 0, -2), point(3, 7, 8))
}

test "an arc adds its bulge, and a rejected one adds nothing" {
  totals = totals_of("G2 X2 I1\nX50 I1")
  expect totals.all.count == 1
  expect totals.all.extent == space.extent_of(point(0, 0, 0), point(2, 1, 0))
}

// The report's rapid, cutting and total lengths, in millimeters.
fn printed_lengths(totals: Totals) -> List<Text> {
  printed = Report { units: :mm }.totals(totals)
  printed.lines()[2..5].map(line => "{line.words().list()[2]}")
}

// Rows of one length. It's up to five kilometers, in halves of a last place, so that a float holds
// it exactly, a total soon outgrows a float, and many totals are ties.
data Rows { halves: LongHalves, count: RowCount, is_rapid: Bool }
type LongHalves = Int where 0 <= it <= 100_000_000_000
type RowCount = Int where 0 <= it <= 2000
type Program = List<Rows> where it.size <= 6

fn exact_total(program: [Rows]) -> Text {
  last_places = program.sum(rows => rows.halves * rows.count).ceil_div(2)
  "{last_places / 10_000}.{(last_places % 10_000).zero_pad(4)}"
}

test "each total is the exact sum of its rows, rounded once" (program: Program) {
  var totals = Totals {}
  for rows in program {
    x = "{rows.halves / 20_000}.{(rows.halves % 20_000 * 5).zero_pad(5)}"
    var machine = Machine.new(0)
    path = machine.run(block_of("{if rows.is_rapid { "G0" } else { "G1" }} X{x}"))
    for _ in 0..rows.count { totals.add_all(path) }
  }

  expect printed_lengths(totals) == [
    exact_total(program.filter(rows => rows.is_rapid)),
    exact_total(program.filter(rows => not rows.is_rapid)),
    exact_total(program),
  ]
}

fn total_of_many(arc: Str) -> Text {
  var machine = Machine.new(mm(0.01)), totals = Totals {}
  path = machine.run(block_of(arc))
  for _ in 0..100_000 { totals.add_all(path) }
  printed_lengths(totals)[2]
}

// These were worked out to forty digits. The fourth is a half circle, and the last a spiral.
test total_of_many {
  "G2 I1 J1"           => "888576.5876"
  "G2 X5 Y2 R3"        => "668477.9650"
  "G2 X5 Y2 R-3"       => "1216477.6272"
  "G3 X2 Y1 R1.118"    => "351240.7366"
  "G3 X2.003 Z1 I1 J1" => "243959.9695"
}
