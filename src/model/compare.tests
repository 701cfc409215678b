// Compares printed lines with the model's, whose numbers are only known to lie in a range.

// Compares word by word, without commas. An expected word such as `1.9~2.1` stands for any number
// in that range.
pub fn expect_lines(printed: Str, expected: [Text]) {
  lines = printed.lines().filter(line => not line.is_blank())
  expect lines.size == expected.size
  for at, line in lines {
    found = cells_of(line)
    wanted = expected[at].words().map(word => word.replace(",", ""))
    expect found.size == wanted.size
    for column, cell in wanted {
      if cell.cut('~') is (low, some(high)) {
        expect number_in(low) <= number_in(found[column]) <= number_in(high)
      } else {
        expect found[column] == cell
      }
    }
  }
}

fn number_in(text: Str) -> F64 { text.to_float() else panic("expected a number") }

// Parts a center's letters from its numbers, and gives both radii even if they're shown as one.
fn cells_of(line: Str) -> List<Text> {
  var text = line.replace(",", "")
  if not text.contains("center") { return text.words().map(word => "{word}") }
  for letter in ["X", "Y", "Z"] { text = text.replace(letter, "{letter} ") }
  var cells = text.words().map(word => "{word}")
  if cells[7] != "to" {
    cells.insert(7, cells[6])
    cells.insert(7, "to")
  }

  cells
}
