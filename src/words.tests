fn messages_of(bad: BadLine) -> Text { bad.problems.map(problem => problem.message()).join("; ") }

fn words_of(text: Str) -> Text {
  match read_line(text) catch bad { return messages_of(bad) } {
    :words(words) => words.map(word => word.text).join(" ")
    :percent_sign => "%"
  }
}

test words_of {
  "N10 G01 X-1.5 Y.25"          => "N10 G01 X-1.5 Y.25"
  "g1x2y3"                      => "G1 X2 Y3"
  "\tG 1  X\t2 \r"              => "G1 X2"
  "G1 (Ø6; not G28) X2"         => "G1 X2"
  "G1 X2 ; M3 screw hole (deep" => "G1 X2"
  "G1 X2;"                      => "G1 X2"
  "; G1 X2"                     => ""
  ""                            => ""
  "% (bracket)"                 => "%"
}

expect read_line("x-1.5") == :words([Word { letter: 'X', number: -150_000_000, text: "X-1.5" }])

test "what can't be read is reported" {
  expect words_of("G1 X") == "X isn't a letter followed by a number"
  expect words_of("G1 X1.2.3") == "X1.2.3 isn't a letter followed by a number"
  expect words_of("X9999999999") == "the number in X9999999999 is beyond a billion"
  expect words_of("X1 0") == "unexpected character '0'"
  expect words_of("X1,5") == "unexpected character ','"
  expect words_of("#1=5") == "unexpected character '#'"
  expect words_of("X1 é") == "unexpected byte 0xc3"
  expect words_of("% G28") == "unexpected character '%'"
  expect read_line("/G0 Z5") fails BadLine { problems: [:block_skip], .. }
}

test "a comment never hides words that a machine might run" {
  expect read_line("G0 (clear Z5") fails BadLine { problems: [:unclosed_comment], .. }
  expect read_line("(clear G0 Z5 (rapid)") fails BadLine { problems: [:nested_comment], .. }
  expect read_line(each("G0 X1; G1 Z-5", "G0 X1;;G28;", "%;G28")) fails BadLine {
    problems: [:words_after_semicolon],
    ..,
  }

  expect read_line("; part 7\rG28\r") fails BadLine { problems: [:unexpected_character('\r')], .. }
}

test "each malformed part of a line is one problem" {
  expect words_of("X1.2.3Y--1 #1=5")
    == "X1.2.3 isn't a letter followed by a number; Y--1 isn't a letter followed by a number; "
      + "unexpected character '#'"
  expect words_of("HELLO WORLD") == "H isn't a letter followed by a number"
  expect words_of("X1\rX2\rX3") == "unexpected byte 0x0d"
}
