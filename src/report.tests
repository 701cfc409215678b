// Every half of a last place, up to fifty meters or more.
type Halves = Int where 0 <= it <= 1_000_000_000

test "a measured length is shown just as the same exact one is" (halves: Halves, units: Units) {
  picometers = halves * (units.picometers / 10.pow(units.places) / 2) + each(-1, 0, 1)
  layout = Report { units }
  expect layout.measured(F64(picometers.abs())) == layout.exact(picometers.abs())
}
