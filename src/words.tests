fn messages_of(bad: BadLine) -> Text { bad.problems.map(problem => problem.message()).join("; ") }

fn words_of(text: Str) -> Text {
  match read_line(text) catch bad { return messages_of(bad) } {
    :words(words) => words.map(word => word.text).join(" ")
    :percent_sign => "%"
  }
}

test words_of {
  "N10 G01 X-1.5 Y.25"          => "N10 G01 X-1.5 Y.25"
  "g1x2y3"                      => "G1 X2 Y3"
  "\tG 1  X\t2 \r"              => "G1 X2"
  "G1 (Ø6; not G28) X2"         => "G1 X2"
  "G1 X2 ; M3 screw hole (deep" => "G1 X2"
  "G1 X2;"                      => "G1 X2"
  "; G1 X2"                     => ""
  ""                            => ""
  "% (bracket)"                 => "%"
}

expect read_line("x-1.5") == :words([Word { letter: 'X', number: -150_000_000, text: "X-1.5" }])

test "what can't be read is reported" {
  expect words_of("G1 X") == "X isn't a letter followed by a number"
  expect words_of("G1 X1.2.3") == "X1.2.3 isn't a letter followed by a number"
  expect words_of("X9999999999") == "the number in X9999999999 is beyond a billion"
  expect words_of("X1 0") == "unexpected character '0'"
  expect words_of("X1,5") == "unexpected character ','"
  expect words_of("#1=5") == "unexpected character '#'"
  expect words_of("X1 é") == "unexpected byte 0xc3"
  expect words_of("% G28") == "unexpected character '%'"
  expect read_line("/G0 Z5") fails BadLine { problems: [:block_skip], .. }
}

test "a comment never hides words that a machine might run" {
  expect read_line("G0 (clear Z5") fails BadLine { problems: [:unclosed_comment], .. }
  expect read_line("(clear G0 Z5 (rapid)") fails BadLine { problems: [:nested_comment], .. }
  expect read_line(each("G0 X1; G1 Z-5", "G0 X1;;G28;", "%;G28")) fails BadLine {
    problems: [:words_after_semicolon],
    ..,
  }

  expect read_line("; part 7\rG28\r") fails BadLine { problems: [:unexpected_character('\r')], .. }
}

test "a semicolon in parentheses doesn't divide what's after a block's semicolon" {
  expect read_line(each("G0 X1; G28 (home; fast)", "G0 X1; (a;b) G1 Z-5")) fails BadLine {
    problems: [:words_after_semicolon],
    ..,
  }

  expect words_of("G0 X1 ; (was; G28; before)") == "G0 X1"
}

test "each malformed part of a line is one problem" {
  expect words_of("X1.2.3Y--1 #1=5")
    == "X1.2.3 isn't a letter followed by a number; Y--1 isn't a letter followed by a number; "
      + "unexpected character '#'"
  expect words_of("HELLO WORLD") == "H isn't a letter followed by a number"
  expect words_of("X1\rX2\rX3") == "unexpected byte 0x0d"
}

// A word in one of the ways to write it, and what stands after it.
data Written { letter: Letter, number: Number, is_small: Bool, is_spaced: Bool, then: Filler }
type Letter = u8 where 'A' <= it <= 'Z'

table Filler     | text: Str   | is_malformed: Bool {
  nothing        | ""          | false
  blank          | " \t"       | false
  comment        | "(G28; X1)" | false
  bad_number     | " X1.2.3"   | true
  bare_letter    | " Q "       | true
  variable       | "#1=5"      | true
  nested_comment | "(G28 (X1)" | true
}

test "a line gives the words that were written, in order, and no others" (parts: List<Written>) {
  var line = "", wanted = List<(u8, Number)>()
  for Written { letter, number, is_small, is_spaced, then } in parts {
    digits = "{number.abs() / 100_000_000}.{(number.abs() % 100_000_000).zero_pad(8)}"
    line += "{Char(if is_small { letter.lower_ascii() } else { letter })}{if is_spaced { " " } else { "" }}"
    line += "{if number < 0 { "-" } else { "" }}{digits.without_trailing_zeros()}{then.text}"
    wanted.push((letter, number))
  }

  (words, problem_count) = words_and_problem_count(line + each("", "; then G28"))
  expect words.map(word => (word.letter, word.number)) == wanted
  expect problem_count == parts.count(part => part.then.is_malformed)
}

fn words_and_problem_count(line: Str) -> (List<Word>, Int) {
  read = read_line(line) catch bad { return (bad.words, bad.problems.size) }
  :words(words) = read else panic("the test gave a percent sign")
  (words, 0)
}

// What a line may have both in its comments and outside them.
table Piece    | text: Str {
  move         | "G1 Z-5 "
  unsupported  | "G28"
  semicolon    | ";"
  prose        | "go home "
  percent_sign | "%"
}

type Part = bare(Piece) | comment(List<Piece>)

test "what's in parentheses never changes how a line is read" (parts: List<Part>) {
  start = each("", "G0 X1;", "%;")
  var line = "{start}", emptied = "{start}"
  for part in parts {
    match part {
      :bare(piece) => {
        line += piece.text
        emptied += piece.text
      }
      :comment(pieces) => {
        line += "({pieces.map(piece => piece.text).join("")})"
        emptied += "()"
      }
    }
  }

  expect reading_of(line) == reading_of(emptied)
}

type Reading = good(Line) | bad(BadLine)

fn reading_of(line: Str) -> Reading {
  Reading.good(read_line(line)) catch bad { :bad(bad) }
}
