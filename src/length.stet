// Numbers as a program writes them, and the lengths that they stand for.
//
// Every length is a whole number of picometers, whatever units it was written in. Eight decimal
// places of an inch or of a millimeter both convert exactly, so that neither a change of units nor
// a long run of incremental moves can make a position drift.

// A number in hundred-millionths, from minus a billion to a billion.
pub type Number = Int where -100_000_000_000_000_000 <= it <= 100_000_000_000_000_000

pub const one = 100_000_000
const number_places = 8

// Picometers, up to a billion millimeters either way. That leaves room for an arc's radius in an
// Int, and for its square in an i128.
pub type Length = Int where -1_000_000_000_000_000_000 <= it <= 1_000_000_000_000_000_000

// `places` is how many decimal places a report usually shows. `step` is the least distance that a
// machine is sure to notice: 0.001 mm, or 0.0001 inch.
pub table Units | symbol: Str | picometers: Int | places: Places | step: Length {
  mm            | "mm"        | 1_000_000_000   | 4              | 1_000_000
  inch          | "in"        | 25_400_000_000  | 5              | 2_540_000
}

// Eleven places tell any two lengths apart, in either unit.
pub const max_places = 11
pub type Places = Int where 1 <= it <= max_places

pub type BadNumber = malformed | too_large

// Reads a number such as `12`, `-0.5`, `+.5` or `3.`, and rounds it to eight decimal places.
pub fn parse_number(text: [u8]) -> Number {
  is_negative = text.starts_with("-")
  unsigned = if is_negative or text.starts_with("+") { text[1..] } else { text }
  (whole, after_point) = unsigned.cut('.')
  fraction = after_point else ""
  if whole.is_empty() and fraction.is_empty() { fail BadNumber.malformed }
  if not is_digits(whole) or not is_digits(fraction) { fail BadNumber.malformed }

  var size = 0
  for digit in whole { size = append_digit(size, digit) }
  for place in 0..number_places { size = append_digit(size, fraction.get(place) else '0') }
  if fraction.get(number_places) is some('5'..='9') { size += 1 }
  Number.of(if is_negative { -size } else { size }) else fail BadNumber.too_large
}

// Reads a length as it's given in an option: `0.002mm`, `-6in`, or a bare number of millimeters.
pub fn parse_length(text: Str) -> Length? {
  units = Units.all.first_where(each_unit => text.ends_with(each_unit.symbol)) else Units.mm
  number = parse_number(text.trim_suffix(units.symbol)) catch _ { return none }
  units.length(number)
}

fn is_digits(text: [u8]) -> Bool { text.all(byte => byte.is_digit()) }

fn append_digit(number: Int, digit: u8) -> Number {
  so_far = Number.of(number) else fail BadNumber.too_large
  Number.of(so_far * 10 + Int(digit) - Int('0')) else fail BadNumber.too_large
}

// An inch is 25.4 mm by definition.
pub spec fn exact_length(number: Int, units: Units) -> Int {
  match units {
    :mm => number * 10
    :inch => number * 254
  }
}

// Returns none if the length is out of range.
pub fn Units.length(self, number: Number) -> Length? {
  claim if result is some(length) { length == exact_length(number, self) }
  claim (result is none) == (exact_length(number, self).abs() > 1_000_000_000_000_000_000)

  Length.of(try number.checked_mul(@picometers / one))
}

// Returns a length as a count of the last decimal place that's shown.
pub fn Units.rounded(self, picometers: i128, places: Places) -> i128 {
  scaled = picometers.checked_mul(10.pow(places)) else panic("no path is that long")
  scaled.div_round(@picometers, :half_up) else panic("a unit is longer than nothing")
}

// Writes a length without its unit. What rounds to zero has no minus sign.
pub fn Units.format(self, picometers: i128, places: Places) -> Text {
  count = @rounded(picometers, places)
  digits = "{count.abs()}".pad_start(places + 1, '0')
  point = digits.size - places
  "{if count < 0 { "-" } else { "" }}{digits[..point]}.{digits[point..]}"
}

// Writes a length with its unit.
pub fn Units.label(self, picometers: Int, places: Places) -> Text {
  "{@format(picometers, places)} {@symbol}"
}
