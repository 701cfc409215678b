import ./helpers { mm }
import ./length { Units }
import ./messages

// The line of each segment, and what was found.
data Outcome { traced: List<Int> = [], findings: List<Text> = [], stopped_at: Int? = none }

fn check(program: Str, home: Point? = none) -> Outcome {
  var checker = Checker.new(mm(0.01), home), traced = List<Int>()
  for line in program.lines() {
    for _ in checker.read(line) { traced.push(checker.line) }
  }

  checker.finish()
  findings = checker.findings.map(finding => "{finding.line}: {finding.problem.message()}")
  Outcome { traced, findings, stopped_at: checker.stopped_at }
}

test "blank lines, comments and percent signs count as lines" {
  expect check("(job)\n%\n\nG0 X1\n(cut)\nG1 X2 F9 M30\n%\n(done)") == Outcome { traced: [4, 6] }
}

test "tracing stops at an unsupported code, and later ones are still reported" {
  expect check("G0 X1\nG41 D1 X2\nX3\nG30\nX(") == Outcome {
    traced: [1],
    findings: [
      "2: unsupported code G41",
      "2: unsupported word D1",
      "4: unsupported code G30",
      "5: X isn't a letter followed by a number",
      "5: a comment has no closing ')'",
    ],
    stopped_at: 2,
  }
}

test "a malformed word doesn't hide the unsupported codes on its line" {
  expect check("G41 D1 G1 X1.2.3").findings == [
    "1: X1.2.3 isn't a letter followed by a number",
    "1: unsupported code G41",
    "1: unsupported word D1",
  ]
}

test "nor does anything else that can't be read, before or after them" {
  line = each(
    "X1.2.3G41D1",
    "X9999999999 G41 D1",
    "G41 X D1",
    "#1=5G41 D1",
    "/G41 D1",
    "% G41 D1",
    "G41 D1 (a",
    "(a (b)) G41 D1",
    "G41; D1",
    "G41\rD1",
  )
  findings = check("{each("G0 X1", "G30")}\n{line}").findings.filter(text => text.starts_with("2:"))
  expect findings[1..] == ["2: unsupported code G41", "2: unsupported word D1"]
}

test "the words around a malformed one aren't blamed for it" {
  expect check(each("G4 P1.2.3", "G0 X1; G1 X2", "G0 X1\rG1 X2", "(G41) X")).findings.size == 1
}

test "tracing stops at any line that can't be followed" {
  outcome = check("G0 X1\n{each("X1.2.3", "/X2", "X1 X2", "G20 X999999999")}\nX3")
  expect outcome.traced == [1] and outcome.stopped_at == 2 and outcome.findings.size == 1
}

test "a block after the end of the program is reported, and isn't traced" {
  expect check("G0 X1\n{each("M2", "M30", "%")}\nX2\nX3\nM98") == Outcome {
    traced: [1],
    findings: [
      "3: the program ended on line 2, so this would never run",
      "5: unsupported code M98",
    ],
    stopped_at: 3,
  }
}

test "a rejected arc shows both radii in its line's units, and tracing goes on from its end" {
  expect check("G2 X10 I4 F9\nG20 G91 X1 I0.499\nX1 I0.5 F9") == Outcome {
    traced: [1, 2, 3],
    findings: [
      "1: {messages.radii_differ("4.0000 mm", "6.0000 mm", "0.0100 mm")}",
      "2: {messages.radii_differ("0.49900 in", "0.50100 in", "0.00039 in")}",
    ],
  }
}

test "both radii are shown even if one is zero" {
  expect check("G2 X10 I0 J0").findings
    == ["1: {messages.radii_differ("0.0000 mm", "10.0000 mm", "0.0100 mm")}"]
}

test "radii that only just disagree are shown to enough places" {
  expect check("G2 X10.010001 I5").findings
    == ["1: {messages.radii_differ("5.000000 mm", "5.010001 mm", "0.010000 mm")}"]
}

test "an R that's too short is shown beside the radius that's needed" {
  expect check("G2 X10 R4").findings == [
    "1: arc rejected: radius 4.0000 mm is short of the 5.0000 mm that its ends need"
      + " by more than the tolerance, 0.0100 mm",
  ]
}

test "radii a picometer apart are shown as different" (units: Units) {
  message = Problem.rejected_arc(:radii_differ(2, 3, 0), units).message()
  expect message.contains(match units {
    :mm => "start radius 0.000000002 mm and end radius 0.000000003 mm"
    :inch => "start radius 0.00000000008 in and end radius 0.00000000012 in"
  })
}

fn message_for(line: Str) -> Text { check(line).findings.join("\n").trim_prefix("1: ") }

test message_for {
  "X1"           => "a position is given, but no motion code (G0 to G3) is in force"
  "G1 X1 I1"     => "I, J, K or R is given, but neither G2 nor G3 is in force"
  "G19 G2 Y1"    => "an arc in the YZ plane needs J, K or R"
  "G18 G2 I1 J1" => "unsupported word J on an arc in the ZX plane"
  "G2 X2 I1 R1"  => "an arc has both a center and an R"
  "G2 I0"        => "arc rejected: its radius is zero"
  "G2 R1"        => "arc rejected: R can't place the center of an arc that ends where it starts"
  "G2 I1 P2"     => "unsupported word P, on a line with no G4 or cycle code"
  "(a"           => "a comment has no closing ')'"
  "(a (b))"      => "a comment has another '(' inside it"
  "G0; G1"       => "the words after ';' are a comment on some machines, and run on others"
}

test "an arc that may be a full circle is rejected, and tracing goes on from its end" {
  expect check("G3 X0.0009 J5 F9\nG20 X0.0001 J1\nG0 Z1") == Outcome {
    traced: [1, 2, 3],
    findings: [
      "1: {messages.may_be_full_circle("0.0010 mm")}",
      "2: {messages.may_be_full_circle("0.00010 in")}",
    ],
  }
}

// Goes by the start of the message, since the rest is tested above.
fn verdict_on(arc: Str) -> Text {
  finding = check("F9 {arc}").findings.first() else return "passes"
  finding.trim_prefix("1: arc rejected: ").words().list().first_items(6).join(" ")
}

test verdict_on {
  "G3 X0.00099999 J5"             => "it may be a full circle"
  "G3 X0.001 J5"                  => "passes"
  "G20 G3 X0.00009999 J1"         => "it may be a full circle"
  "G20 G3 X0.0001 J1"             => "passes"
  "G2 X-0.0009 Y0.0009 I5 J5"     => "it may be a full circle"
  "G2 X-0.0009 Y0.001 I5 J5"      => "passes"
  "G3 X0.0005 Z-20 J5"            => "it may be a full circle"
  "G2 X0.0005 J5"                 => "passes"
  "G3 Y0.0005 J5"                 => "passes"
  "G3 X0.0008 I0.0004"            => "passes"
  "G3 X0.0008 I0.0004 J0.0000001" => "it may be a full circle"
  "G3 X0.0005 R5"                 => "passes"
  "G3 X0.0005 I0.0005"            => "its radius is zero"
}

// In tenths of a step.
type Nudge = Int where -12 <= it <= 12

test "in any plane and units, only the short way round to an end within a step is rejected" (
  right: Nudge,
  up: Nudge,
  is_helix: Bool,
  is_clockwise: Bool,
) {
  (plane, letters) = each(("G17", "XYZJ"), ("G18", "ZXYI"), ("G19", "YZXK"))
  (units, tenth) = each(("G21", 0.0001), ("G20", 0.00001))

  // The center is straight up from the start, so a counterclockwise arc sets off to the right.
  var line = "{plane} {units} {if is_clockwise { "G2" } else { "G3" }}"
  for at, number in [F64(right) * tenth, F64(up) * tenth, if is_helix { 3.0 } else { 0.0 }, 1.0] {
    line += " {Char(letters[at])}{number.to_fixed(5)}"
  }

  is_short_way = if is_clockwise { right < 0 } else { right > 0 }
  is_rejected = is_short_way and right.abs() < 10 and up.abs() < 10
  expect verdict_on(line) == if is_rejected { "it may be a full circle" } else { "passes" }
}

test "each cut with no feed is one problem, even if it goes nowhere, and tracing goes on" {
  feed = each("", "F0", "F9\nF0", "F-0", "F0.000000004").lines()
  cut = each("G1 X1", "G1 X0", "G2 I1", "G3 X2 R1", "G91 G2 I1 Z-1")
  (first, second) = (feed.size + 1, feed.size + 3)
  expect check("{feed.map(line => "{line}\n").join("")}{cut}\nG90 G0 X0\n{cut}") == Outcome {
    traced: [first, first + 1, second],
    findings: ["{first}: {messages.no_feed}", "{second}: {messages.no_feed}"],
  }
}

test "a feed counts from its own line on, however small it is" {
  expect check("G1 X1\nX2 F0.00000001\nG20 X3 F0.00000001\nX4 F0\nF5\nG0 X5\nG1 X6").findings
    == ["1: {messages.no_feed}", "4: {messages.no_feed}"]
}

test "a rapid needs no feed, and nor does a line that gives no row" {
  expect check("{each("N1", "F0")}\nG0 X1\nG1\nG2\nG4 P1\nM30") == Outcome { traced: [2] }
}

test "a rejected arc, or a cut after the path has stopped, isn't also said to have no feed" {
  findings = check(each("G2 X10 I4", "G3 X0.0005 J5", "G2 R1", "G30\nG1 X1", "M2\nG1 X1")).findings
  expect findings.size == 1 and not findings[0].contains("no feed")
}

// A ` / ` stands for a line break. Gives each problem's line, and the words that tell its kind.
fn faults_in(program: Str) -> Text {
  kinds = ["no feed", "new F", "spindle", "arc rejected", "tool length"]
  check(program.replace(" / ", "\n")).findings
    .map(text => "{text.cut(':').0} {kinds.filter(kind => text.contains(kind)).join("+")}")
    .join(", ")
}

test faults_in {
  "G1 X1 F9 / M6 / X2 / S500 M6 / X3"           => ""
  "M5 / G1 X0 F9 / G2 I1 / G81 Z-1 R0 / G85"    => "2 spindle, 3 spindle, 4 spindle, 5 spindle"
  "M5 S0 / G0 X1 / G1 F9 / G4 P1"               => ""
  "M3 G1 X1 F9 / X2 M5 / X3 S500 / X4 M4"       => "2 spindle, 3 spindle"
  "M4 F9 / G1 X1 M6 / M3 M6 X2 / M6 M4 X3"      => "2 spindle"
  "S0 G1 X1 F9 / M3 X2 / S1 X3 / S-0 X4"        => "1 spindle, 2 spindle, 4 spindle"
  "M5 F9 / G84 Z-1 R0 / X1 / G81 / G84 / G1 X2" => "4 spindle, 6 spindle"
  "S0 F9 / G84 Z-1 R0"                          => ""
  "M5 / G1 X0 / G2 X10 I4 F9"                   => "2 no feed, 3 arc rejected"
  "G43 H1 M3 / M6 / G1 X1 F9 / X2"              => "3 tool length"
  "F9 / G20 G1 X0 / G2 I1 / G84 Z-1 R0 / X1 F9" => "2 new F, 3 new F, 4 new F"
  "F9 G20 / G70 G1 X1 / G71 X2 / G0 X3"         => "3 new F"
  "G1 X1 F9 / G20 G0 X1 / G21 G1 X2"            => ""
  "G1 X1 F9 / G20 F9 / G21 X2"                  => "3 new F"
  "F0 M5 / G20 G1 X1 / F9 / G21 X2 / X3 F9"     => "2 no feed, 4 new F, 5 spindle"
  "F9 / G20 G2 X10 I4"                          => "2 arc rejected"
}

test "a program that % opens is reported wherever it breaks off, until it has its end" {
  program = "%\nG0 Z5\nG1 X125 F100\n{each("M2", "M30", "%")}"
  expect check(program) == Outcome { traced: [2, 3] }
  for size in 0..program.size { expect not check(program[..size]).findings.is_empty() }
}

test "a missing end is listed last, on the last line, and doesn't stop the path" {
  expect check("(job)\n%\nG1 X1\n\n(M30)")
    == Outcome { traced: [3], findings: ["3: {messages.no_feed}", "5: {messages.cut_off}"] }
}

test "a file with no block has only that problem" {
  (program, line) = each(("", 1), ("\n", 1), ("%", 1), ("%\n%", 2), ("(G0 X1)\n \n; G0 X1", 3))
  expect check(program) == Outcome { findings: ["{line}: {messages.no_blocks}"] }
}

test "any word makes a block, and a fragment needs no end" {
  expect check(each("N1", "M30", "%\nO1\n%", "G21\n%")) == Outcome {}
}

test "nothing is said of the whole file once the path has stopped" {
  outcome = check(each("%\nG30", "%\nN1\nG0 X", "%\n(a", "#", "%\n%\nN1"))
  expect outcome.findings.size == 1 and outcome.stopped_at is not none
}

table LineKind | text: Str   | is_block: Bool | is_end: Bool {
  blank        | ""          | false          | false
  comment      | "(M30)"     | false          | false
  percent_sign | "% (job)"   | false          | true
  move         | "G0 X1"     | true           | false
  pause        | "M0"        | true           | false
  end          | "M2"        | true           | true
  move_and_end | "G0 X2 M30" | true           | true
}

type LineKinds = List<LineKind> where it.size <= 6

test "a file's first line that isn't blank decides whether it needs an end" (lines: LineKinds) {
  outcome = check(lines.map(line => "{line.text}\n").join(""))
  filled = lines.filter(line => line.is_block or line.is_end)
  is_opened = filled.first() == :percent_sign
  body = if is_opened { filled[1..] } else { filled[..] }
  end = body.find_where(line => line.is_end)
  last_line = max(lines.size, 1)
  if end is some(at) and body[at + 1..].any(line => line.is_block) {
    expect outcome.findings.size == 1 and outcome.findings[0].ends_with("would never run")
  } else if not body.any(line => line.is_block) {
    expect outcome.findings == ["{last_line}: {messages.no_blocks}"]
  } else if is_opened and end is none {
    expect outcome.findings == ["{last_line}: {messages.cut_off}"]
  } else {
    expect outcome.findings.is_empty()
  }
}

test "a missing home stops the path, and after that only a G28's own words are checked" {
  expect check("G0 X1\nG53 Z0\nG28 Z0\nG28") == Outcome {
    traced: [1],
    findings: [
      "2: {messages.no_home("G53")}",
      "4: unsupported form of G28: besides --home, it needs an X, Y or Z, and no I, J, K or R",
    ],
    stopped_at: 2,
  }
}

test "G28 needs no feed, even under G1" {
  expect check("G1\nG28 Z0", space.origin) == Outcome { traced: [2, 2] }
}

test "each hole with no feed is one problem, however many cuts it has" {
  expect check("G84 Z-1 R0\nG83 Q1 F0\nX2 F5").findings
    == ["1: {messages.no_feed}", "2: {messages.no_feed}"]
}

fn message_in_cycle(line: Str) -> Text {
  check("G81 Z-1 R0 F9\n{line}", space.origin).findings.join("\n").trim_prefix("2: ")
}

test message_in_cycle {
  "G28 Z0"    => messages.during_cycle("G28")
  "G43 H1"    => messages.during_cycle("G43")
  "X1 K2"     => messages.during_cycle("I, J or K")
  "G91 X1"    => messages.hole_modes
  "Z0"        => messages.hole_without_depth
  "G1 G53 Z0" => messages.from_home_modes
  "M29 S500"  => ""
}
