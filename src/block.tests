import ./helpers { block_of }
import ./length { one }

fn problems_of(text: Str) -> List<Text> {
  _ = block_of(text) catch BadBlock(bad) { return bad.problems.map(problem => problem.message()) }
  []
}

test "each word lands in its field, in any order" {
  expect block_of(each("N5 G91 G20 G18 G01 X1 Z-2 F30 M30", "M2 F30 Z-2 X1 G1 G18 G70 G91 N5"))
    == Block {
      motion: :linear,
      plane: :zx,
      units: :inch,
      distance: :incremental,
      feed: 30 * one,
      target: PerAxis { x: one, y: none, z: -2 * one },
      ends_program: true,
      sequence_number: 5 * one,
    }
}

test "words that don't move the cutter ask for nothing else" {
  (spindle_code, spindle) = each(("M3", Spindle.forward), ("M4", :reverse), ("M5", :stopped))
  (coolant_code, is_coolant_on) = each(("M7 M8", true), ("M9", false))
  expect block_of("O1 N2 G40 G49 G54 G80 G94 S900 T3 M0 M1 {spindle_code} M6 {coolant_code}")
    == Block {
      program_number: one,
      sequence_number: 2 * one,
      speed: 900 * one,
      tool: 3 * one,
      cancels_length: true,
      changes_tool: true,
      ends_cycle: true,
      spindle,
      is_coolant_on,
    }
}

test "every unsupported word on a line is reported" {
  expect problems_of("G41 D1 Z5 M98 G1.01") == [
    "unsupported code G41",
    "unsupported word D1",
    "unsupported code M98",
    "unsupported code G1.01",
  ]
}

test "only the declared codes are supported" {
  var supported = List<Text>()
  for letter in ["G", "M"] {
    for tenths in -100..10_000 {
      code = "{letter}{F64(tenths) / 10}"
      if problems_of(code).is_empty() { supported.push(code) }
    }
  }

  expect supported.join(" ")
    == "G0 G1 G2 G3 G17 G18 G19 G20 G21 G40 G49 G54 G70 G71 G80 G81 G82 G84 G85 G90 G91 G91.1 G94 "
      + "G98 G99 M0 M1 M2 M3 M4 M5 M6 M7 M8 M9 M29 M30"
}

test "rival words are refused, and a harmless repeat isn't" {
  expect problems_of("G0 G1") == ["G1 contradicts an earlier word on its line"]
  expect problems_of(each("G20 G21", "G17 G19", "G90 G91", "X1 X2", "F1 F2")).size == 1
  expect problems_of("G90 G20 G90 G70").is_empty()
}

test "words that don't affect the path can be rivals too" {
  expect problems_of("N10 G0 Z5 N20 X50 Y50") == ["N20 contradicts an earlier word on its line"]
  expect problems_of(each("T1 T2 M6", "S100 S9000", "O1 O2", "M3 M4", "M5 M3", "M8 M9")).size == 1
  expect problems_of(each("N1 N01", "T1 M6 T1", "M3 M03", "M7 M8", "M5 M9 M30")).is_empty()
}

expect problems_of("F-1 S-2") == ["F-1 can't be negative", "S-2 can't be negative"]

test "a dwell is supported only in the form that can't be taken for a move or a feed" {
  expect not block_of("G4 P1.5").has_move()
  expect block_of(each("G4", "G4 X1.5", "G4 F2", "G4 P1 Z-5", "G4 P1 F2")) fails BadBlock {
    problems: [:unsupported_dwell],
  }

  expect block_of("G2 I5 P3") fails BadBlock { problems: [:time_without_dwell] }
}

test "another problem doesn't hide an unsupported P, or an unsupported form of G4" {
  expect problems_of("M98 P100")
    == ["unsupported code M98", "unsupported word P, on a line with no G4 or cycle code"]
  expect problems_of("G41 G4 X1") == [
    "unsupported code G41",
    "unsupported form of G4: it needs a P, and no move or F on its line",
  ]
  expect problems_of("G4 P-1") == ["P-1 can't be negative"]
}

test "G28 and G53 need an X, Y or Z, and can't take a center, an R or each other" {
  (code, meaning) = each(("G28", HomeCode.return_home), ("G53", :from_home))
  expect block_of("{code} {each("X0", "Y1", "Z-1")}").home_code == meaning
  expect block_of("{code} {each("", "G91", "I0", "X1 J1", "Z1 K0", "X1 R1")}") fails BadBlock {
    problems: [:unsupported_home_form(_)],
  }

  expect problems_of("G28 G53 Z0") == ["G53 contradicts an earlier word on its line"]
}

test "G43 needs a whole H above zero, and H needs G43" {
  expect block_of(each("G43 H1", "H01. G43 G43 H1"))
    == Block { applies_length: true, length_register: one }
  expect problems_of("G43 {each("", "Z5", "H0", "H-1", "H1.5", "H0.00000001")}")
    == ["G43 needs a whole H above zero on its line"]
  expect problems_of(each("H1", "G49 H0", "H-1")) == ["unsupported word H, on a line with no G43"]
}

test "G43 and G49 are rivals, and the H isn't blamed for that" {
  expect problems_of("G43 G49 H1") == ["G49 contradicts an earlier word on its line"]
  expect problems_of("G49 G43 H1") == ["G43 contradicts an earlier word on its line"]
  expect problems_of("G43 H1 H2") == ["H2 contradicts an earlier word on its line"]
}

test "a cycle code contradicts another, G80 and a motion code, in either order" {
  (first, second) = (each("G81", "G84"), each("G82", "G85", "G80", "G0", "G1", "G2", "G3"))
  expect problems_of("{first} {second}") == ["{second} contradicts an earlier word on its line"]
  expect problems_of("{second} {first}") == ["{first} contradicts an earlier word on its line"]
}

expect problems_of("G98 G99") == ["G99 contradicts an earlier word on its line"]
expect problems_of("G0 G80").is_empty() and problems_of("G81 G99 G81").is_empty()
expect block_of("G4 P1 G81") fails BadBlock { problems: [:unsupported_dwell] }

test "G73 and G83 need a Q above zero, and no other line may have one" {
  code = each("G73", "G83")
  expect problems_of("{code} Q0.00000001").is_empty()
  expect problems_of("{code} {each("", "Q0", "Q-1")}")
    == ["G73 and G83 need a Q above zero on their line"]
  expect problems_of(each("Q1", "X1 Q1", "G81 Q1", "G85 Q0"))
    == ["unsupported word Q, on a line with no G73 or G83"]
}

test "a line with a cycle code may have a P, but a later hole's may not" {
  expect problems_of("{each("G73 Q1", "G81", "G82", "G83 Q1", "G84", "G85")} P0.5").is_empty()
  expect problems_of("G82 P-1") == ["P-1 can't be negative"]
  expect block_of(each("X1 P1", "G80 P1")) fails BadBlock { problems: [:time_without_dwell] }
}

test "a Q or a P isn't blamed for its code's rival" {
  (first, second) = (each("G73", "G83"), each("G0", "G80", "G81"))
  expect block_of("{each("{first} {second}", "{second} {first}")} Q1 P1") fails BadBlock {
    problems: [:contradiction(_)],
  }
}

test "only the declared codes need other words beside them" {
  var codes = List<Text>()
  for tenths in 0..1000 {
    code = "G{F64(tenths) / 10}"
    if problems_of(code) is [problem] and problem != "unsupported code {code}" { codes.push(code) }
  }

  expect codes.join(" ") == "G4 G28 G43 G53 G73 G83"
}
