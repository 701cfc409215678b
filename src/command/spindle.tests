// What the command prints for cuts that are made with the spindle stopped.
import server/scenarios { CommandResult, run_command }
import ../messages
import ./tool { expect_result, with_tool }

test "a plunge after M5 fails the check" with scenarios {
  with_tool(() => {
    result = run_command("-", input: "S1000 M3\nM5\nG1 Z-5 F100\n")
    expect result.exit_code == 1 and result.stderr == "line 3: {messages.spindle_stopped}\n"
  })
}

test "cuts after M5, S0 or M6 fail the check, and their whole path is shown" with scenarios {
  program = """
    S1000 M3
    M5
    G1 Z-5 F100
    X10 M4
    S0 X20
    S800 X30
    G0 Z10
    T2 M6
    G85 Z-4 R2
    G80

    """
  expect_result("-", program, CommandResult {
    exit_code: 1,
    stderr: [3, 5, 9].map(line => "line {line}: {messages.spindle_stopped}\n").join(""),
    stdout: """
      Lengths: mm. Feeds: mm/min. Arc tolerance: 0.01 mm.

        line  move    modes           to X       to Y       to Z     length       feed
              start                 0.0000     0.0000     0.0000
           3  line    XY mm abs     0.0000     0.0000    -5.0000     5.0000     100.00
           4  line    XY mm abs    10.0000     0.0000    -5.0000    10.0000     100.00
           5  line    XY mm abs    20.0000     0.0000    -5.0000    10.0000     100.00
           6  line    XY mm abs    30.0000     0.0000    -5.0000    10.0000     100.00
           7  rapid   XY mm abs    30.0000     0.0000    10.0000    15.0000
           9  rapid   XY mm abs    30.0000     0.0000    10.0000     0.0000
           9  rapid   XY mm abs    30.0000     0.0000     2.0000     8.0000
           9  line    XY mm abs    30.0000     0.0000    -4.0000     6.0000     100.00
           9  line    XY mm abs    30.0000     0.0000     2.0000     6.0000     100.00
           9  rapid   XY mm abs    30.0000     0.0000    10.0000     8.0000

                       segments     length
      rapid                   4    31.0000
      cutting                 6    47.0000
      total                  10    78.0000

      overall extent        min        max       size
      X                  0.0000    30.0000    30.0000
      Y                  0.0000     0.0000     0.0000
      Z                 -5.0000    10.0000    15.0000

      cutting extent        min        max       size
      X                  0.0000    30.0000    30.0000
      Y                  0.0000     0.0000     0.0000
      Z                 -5.0000     2.0000     7.0000

      FAILED: 3 problems.

      """,
  })
}

test "a G84 hole passes, even at S0" with scenarios {
  program = "S0 M3\nG0 Z10\nG84 X5 Z-4 R2 F100\nG80\n"
  expect_result("-", program, CommandResult {
    stdout: """
      Lengths: mm. Feeds: mm/min. Arc tolerance: 0.01 mm.

        line  move    modes           to X       to Y       to Z     length       feed
              start                 0.0000     0.0000     0.0000
           2  rapid   XY mm abs     0.0000     0.0000    10.0000    10.0000
           3  rapid   XY mm abs     5.0000     0.0000    10.0000     5.0000
           3  rapid   XY mm abs     5.0000     0.0000     2.0000     8.0000
           3  line    XY mm abs     5.0000     0.0000    -4.0000     6.0000     100.00
           3  line    XY mm abs     5.0000     0.0000     2.0000     6.0000     100.00
           3  rapid   XY mm abs     5.0000     0.0000    10.0000     8.0000

                       segments     length
      rapid                   4    31.0000
      cutting                 2    12.0000
      total                   6    43.0000

      overall extent        min        max       size
      X                  0.0000     5.0000     5.0000
      Y                  0.0000     0.0000     0.0000
      Z                 -4.0000    10.0000    14.0000

      cutting extent        min        max       size
      X                  5.0000     5.0000     0.0000
      Y                  0.0000     0.0000     0.0000
      Z                 -4.0000     2.0000     6.0000

      OK: no problems found.

      """,
  })
}
