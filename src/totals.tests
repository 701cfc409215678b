import ./helpers { block_of, mm, point }
import ./machine { Machine }

fn totals_of(program: Str) -> Totals {
  var machine = Machine.new(0), totals = Totals {}
  for line in program.lines() { totals.add_all(machine.run(block_of(line))) }

  totals
}

expect totals_of("G0 G20").all.extent is none

test "rapid and cutting moves are added up apart, and together" {
  totals = totals_of("G0 X3 Y4\nG1 Z-2\nX-1 Y7\nG0 Z8")
  expect totals.rapid.count == 2 and totals.rapid.length.value().is_near(F64(mm(15)), 0.01)
  expect totals.cutting.count == 2 and totals.cutting.length.value().is_near(F64(mm(7)), 0.01)
  expect totals.all.count == 4 and totals.all.length.value().is_near(F64(mm(22)), 0.01)
  expect totals.cutting.extent == space.extent_of(point(-1, 4, -2), point(3, 7, 0))
  expect totals.all.extent == space.extent_of(point(-1, 0, -2), point(3, 7, 8))
}

test "an arc adds its bulge, and a rejected one adds nothing" {
  totals = totals_of("G2 X2 I1\nX50 I1")
  expect totals.all.count == 1
  expect totals.all.extent == space.extent_of(point(0, 0, 0), point(2, 1, 0))
}
