// DOS marked the end of a file with the byte 0x1a, which is ignored there and nowhere else.
import server/scenarios { CommandResult, run_command, write_file }
import ../messages
import ./tool { expect_result, with_tool }

test "a good program passes with an end mark" with scenarios {
  program = "%\r\nG0 Z5\r\nM30\r\n%\r\n\u{1a}"
  expect_result("-", program, CommandResult {
    stdout: """
      Lengths: mm. Feeds: mm/min. Arc tolerance: 0.01 mm.

        line  move    modes           to X       to Y       to Z     length       feed
              start                 0.0000     0.0000     0.0000
           2  rapid   XY mm abs     0.0000     0.0000     5.0000     5.0000

                       segments     length
      rapid                   1     5.0000
      cutting                 0     0.0000
      total                   1     5.0000

      overall extent        min        max       size
      X                  0.0000     0.0000     0.0000
      Y                  0.0000     0.0000     0.0000
      Z                  0.0000     5.0000     5.0000

      OK: no problems found.

      """,
  })
}

test "an end mark doesn't end the program" with scenarios {
  program = "%\nG0 Z5\u{1a}"
  expect_result("-", program, CommandResult {
    exit_code: 1,
    stderr: "line 2: {messages.cut_off}\n",
    stdout: """
      Lengths: mm. Feeds: mm/min. Arc tolerance: 0.01 mm.

        line  move    modes           to X       to Y       to Z     length       feed
              start                 0.0000     0.0000     0.0000
           2  rapid   XY mm abs     0.0000     0.0000     5.0000     5.0000

                       segments     length
      rapid                   1     5.0000
      cutting                 0     0.0000
      total                   1     5.0000

      overall extent        min        max       size
      X                  0.0000     0.0000     0.0000
      Y                  0.0000     0.0000     0.0000
      Z                  0.0000     5.0000     5.0000

      FAILED: 1 problem.

      """,
  })
}

test "an end mark in the middle stops the path" with scenarios {
  program = "G0 Z5\n\u{1a}\nG0 X10\n"
  expect_result("-", program, CommandResult {
    exit_code: 1,
    stderr: "line 2: unexpected byte 0x1a\n",
    stdout: """
      Lengths: mm. Feeds: mm/min. Arc tolerance: 0.01 mm.

        line  move    modes           to X       to Y       to Z     length       feed
              start                 0.0000     0.0000     0.0000
           1  rapid   XY mm abs     0.0000     0.0000     5.0000     5.0000

                       segments     length
      rapid                   1     5.0000
      cutting                 0     0.0000
      total                   1     5.0000

      overall extent        min        max       size
      X                  0.0000     0.0000     0.0000
      Y                  0.0000     0.0000     0.0000
      Z                  0.0000     5.0000     5.0000

      FAILED: 1 problem. The path and totals leave out everything from line 2 on.

      """,
  })
}

table Piece       | text: Str {
  end_mark        | "\u{1a}"
  line_feed       | "\n"
  carriage_return | "\r"
  dos_line_break  | "\r\n"
  blank           | " "
  percent_sign    | "%"
  move            | "G0 X1"
  comment         | ";"
}

type Pieces = List<Piece> where it.size <= 8

test "a last end mark changes nothing, and any other is like any stray byte" (
  pieces: Pieces,
  has_byte_order_mark: Bool,
) with scenarios {
  start = if has_byte_order_mark { "\u{feff}" } else { "" }
  text = start + pieces.map(piece => piece.text).join("")
  with_tool(() => {
    stray = run_command("-", input: text.replace("\u{1a}", "\u{19}"))
    expected = CommandResult { ..stray, stderr: stray.stderr.replace("0x19", "0x1a") }
    write_file("marked.nc", "{text}\u{1a}")
    expect run_command("marked.nc") == expected
    expect run_command("-", input: "{text}\u{1a}") == expected
    if pieces.last() != :end_mark { expect run_command("-", input: text) == expected }
  })
}

test "an end mark isn't last if even a line break follows it" with scenarios {
  text = "{each("", "\u{feff}")}G0 X1\u{1a}{each("\n", "\r", "\r\n", " ", "\u{1a}", "\n\u{1a}")}"
  with_tool(() => {
    expect run_command("-", input: text).stderr == "line 1: unexpected byte 0x1a\n"
  })
}
