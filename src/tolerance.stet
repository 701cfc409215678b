// How far an arc's radii may differ, as the user writes it: `0.002mm`, `0.0005in` or `0.002`.
import ./length { Length, Units }

pub data Tolerance { length: Length } where length >= 0

// Rounding a program to four places of an inch can part an arc's radii by about 0.007 mm.
pub const usual = Tolerance { length: 10_000_000 }  // 0.01 mm

pub Tolerance is Shown, FromText {
  misfit = "must be a length of zero or more, such as 0.002mm or 0.0005in"

  fn text(self) -> Text { "{Units.mm.format(@length, 9).without_trailing_zeros()}mm" }

  // A bare number is in millimeters, so that forgetting `in` makes the check stricter.
  fn read(text: Str) -> Tolerance? {
    given = try length.parse_length(text)
    if given < 0 { return none }
    Tolerance { length: given }
  }
}

expect Tolerance.read("0.01") == usual and Tolerance.read("0.01mm") == usual
expect Tolerance.read(".001in") == Tolerance { length: 25_400_000 }
expect usual.text() == "0.01mm"
expect Tolerance.read("0") == Tolerance { length: 0 }

test "what isn't a length of zero or more is refused" {
  expect Tolerance.read(each("", "mm", "-0.1", "1cm", "1inmm", "nan", "40000000in")) is none
}
