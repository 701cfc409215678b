import ./helpers { block_of, mm }
import ./machine { Machine }

// Every half of a last place, up to fifty meters or more.
type Halves = Int where 0 <= it <= 1_000_000_000

test "a measured length is shown just as the same exact one is" (halves: Halves, units: Units) {
  picometers = halves * (units.picometers / 10.pow(units.places) / 2) + each(-1, 0, 1)
  layout = Report { units }
  expect layout.measured(F64(picometers.abs())) == layout.exact(picometers.abs())
}

// Rows of one length. It's up to five kilometers, in halves of a last place, so that a float holds
// it exactly, a total soon outgrows a float, and many totals are ties.
data Rows { halves: LongHalves, count: RowCount, is_rapid: Bool }
type LongHalves = Int where 0 <= it <= 100_000_000_000
type RowCount = Int where 0 <= it <= 2000
type Program = List<Rows> where it.size <= 6

fn exact_total(program: [Rows]) -> Text {
  last_places = program.sum(rows => rows.halves * rows.count).ceil_div(2)
  "{last_places / 10_000}.{(last_places % 10_000).zero_pad(4)}"
}

test "each total is the exact sum of its rows, rounded once" (program: Program) {
  var totals = Totals {}
  for rows in program {
    x = "{rows.halves / 20_000}.{(rows.halves % 20_000 * 5).zero_pad(5)}"
    var machine = Machine.new(0)
    path = machine.run(block_of("{if rows.is_rapid { "G0" } else { "G1" }} X{x}"))
    for _ in 0..rows.count { totals.add_all(path) }
  }

  printed = Report { units: :mm }.totals(totals)
  expect printed.lines()[2..5].map(line => "{line.words().list()[2]}") == [
    exact_total(program.filter(rows => rows.is_rapid)),
    exact_total(program.filter(rows => not rows.is_rapid)),
    exact_total(program),
  ]
}

fn total_of_many(arc: Str) -> Text {
  var machine = Machine.new(mm(0.01)), totals = Totals {}
  path = machine.run(block_of(arc))
  for _ in 0..100_000 { totals.add_all(path) }
  Report { units: :mm }.exact(totals.all.picometers())
}

// These were worked out to forty digits. The fourth is a half circle, and the last a spiral.
test total_of_many {
  "G2 I1 J1"           => "888576.5876"
  "G2 X5 Y2 R3"        => "668477.9650"
  "G2 X5 Y2 R-3"       => "1216477.6272"
  "G3 X2 Y1 R1.118"    => "351240.7366"
  "G3 X2.003 Z1 I1 J1" => "243959.9695"
}
