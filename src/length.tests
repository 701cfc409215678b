test parse_number {
  "12"                 => 1_200_000_000
  "-0.5"               => -50_000_000
  "+.5"                => 50_000_000
  "3."                 => 300_000_000
  "-0"                 => 0
  "0.00000001"         => 1
  "0.000000004999"     => 0
  "-0.000000005"       => -1
  "9.999999999999998"  => 1_000_000_000
  "000000000000000007" => 700_000_000
  "1000000000"         => 100_000_000_000_000_000
}

test "a malformed number is refused" {
  expect parse_number(each("", ".", "-", "+.", "--1", "1-", "1.2.3", "1e3", "1 0")) fails :malformed
}

test "a number beyond a billion is refused" {
  expect parse_number(
    each("1000000000.000000005", "-1000000001", "99999999999999999999999")
  ) fails :too_large
}

expect Units.inch.length(one) == Units.mm.length(2_540_000_000)
expect Units.inch.length(40_000_000 * one) is none

test "a length is shown rounded" {
  expect Units.mm.format(12_500_000_000, 4) == "12.5000"
  expect Units.mm.format(-50_000, 4) == "-0.0001"
  expect Units.mm.format(-49_999, 4) == "0.0000"
  expect Units.inch.format(10_000_000_000, 5) == "0.39370"
}

test "a number reads back from the length that it stands for" (number: Number, units: Units) {
  if units.length(number) is some(length) { expect parse_number(units.format(length, 8)) == number }
}
