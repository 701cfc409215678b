// What the command prints for arcs, and which of them it rejects.
import server/scenarios { CommandResult, run_command }
import ../messages
import ./tool { expect_result, with_tool }

test "an arc's row has its center, radius and sweep, and a rejected one is marked" with scenarios {
  with_tool(() => {
    result = run_command("-", input: "G2 X10.004 I5 F90\nG3 X20 I1")
    expect result.exit_code == 1
    expect result.stdout.lines()[4..7] == [
      "     1  arc cw  XY mm abs    10.0040     0.0000     0.0000    15.7142      90.00",
      "          center X5.0000 Y0.0000, radius 5.0000 to 5.0040, sweep 180.000 degrees",
      "     2  arc ccw XY mm abs    20.0000     0.0000     0.0000   REJECTED      90.00",
    ]
    expect result.stdout.ends_with("FAILED: 1 problem. The totals leave out 1 rejected arc.\n")
    expect result.stderr.starts_with(
      "line 2: arc rejected: start radius 1.0000 mm and end radius 8.9960"
    )
  })
}

test "the user's tolerance decides, in either unit, whatever the program's units" with scenarios {
  with_tool(() => {
    // The radii differ by a thousandth of an inch.
    program = each("G2 X10.0254 I5 F9", "G20 G2 X2.001 I1 F9")
    for (options, exit_code) in [
      ("", 1),
      ("-t 0.0254", 0),
      ("-t 0.02539999mm", 1),
      ("--tolerance 0.001in", 0),
      ("--tolerance 0.00099999in", 1),
      ("-u inch -t 0.001", 1),
    ] {
      expect run_command("- {options}".trim(), input: program).exit_code == u8(exit_code)
    }
  })
}

test "an arc that may be a full circle is left out of the totals" with scenarios {
  program = "G0 X10 Y10\nG20 G3 X0.3937 Y0.3937 I0.5 F10\nG21 G0 Z5\nM30\n"
  expect_result("-", program, CommandResult {
    exit_code: 1,
    stderr: "line 2: {messages.may_be_full_circle("0.00010 in")}\n",
    stdout: """
      Lengths: mm. Feeds: mm/min. Arc tolerance: 0.01 mm.

        line  move    modes           to X       to Y       to Z     length       feed
              start                 0.0000     0.0000     0.0000
           1  rapid   XY mm abs    10.0000    10.0000     0.0000    14.1421
           2  arc ccw XY in abs    10.0000    10.0000     0.0000   REJECTED     254.00
           3  rapid   XY mm abs    10.0000    10.0000     5.0000     5.0000

                       segments     length
      rapid                   2    19.1421
      cutting                 0     0.0000
      total                   2    19.1421

      overall extent        min        max       size
      X                  0.0000    10.0000    10.0000
      Y                  0.0000    10.0000    10.0000
      Z                  0.0000     5.0000     5.0000

      FAILED: 1 problem. The totals leave out 1 rejected arc.

      """,
  })
}

test "ends a step apart, nearly full and full circles, and arcs with an R all pass" with scenarios {
  program =
    "G0 X10\nG3 X10 Y0.001 I-10 F100\nG0 Y0\nG2 X10 Y0.0005 I-10\nG0 Y0\nG3 I-10\nG3 Y0.0006 R10\n"
  expect_result("-", program, CommandResult {
    stdout: """
      Lengths: mm. Feeds: mm/min. Arc tolerance: 0.01 mm.

        line  move    modes           to X       to Y       to Z     length       feed
              start                 0.0000     0.0000     0.0000
           1  rapid   XY mm abs    10.0000     0.0000     0.0000    10.0000
           2  arc ccw XY mm abs    10.0000     0.0010     0.0000     0.0010     100.00
                center X0.0000 Y0.0000, radius 10.0000, sweep 0.006 degrees
           3  rapid   XY mm abs    10.0000     0.0000     0.0000     0.0010
           4  arc cw  XY mm abs    10.0000     0.0005     0.0000    62.8314     100.00
                center X0.0000 Y0.0000, radius 10.0000, sweep 359.997 degrees
           5  rapid   XY mm abs    10.0000     0.0000     0.0000     0.0005
           6  arc ccw XY mm abs    10.0000     0.0000     0.0000    62.8319     100.00
                center X0.0000 Y0.0000, radius 10.0000, sweep 360.000 degrees
           7  arc ccw XY mm abs    10.0000     0.0006     0.0000     0.0006     100.00
                center X0.0000 Y0.0003, radius 10.0000, sweep 0.003 degrees

                       segments     length
      rapid                   3    10.0015
      cutting                 4   125.6648
      total                   7   135.6663

      overall extent        min        max       size
      X                -10.0000    10.0000    20.0000
      Y                -10.0000    10.0000    20.0000
      Z                  0.0000     0.0000     0.0000

      cutting extent        min        max       size
      X                -10.0000    10.0000    20.0000
      Y                -10.0000    10.0000    20.0000
      Z                  0.0000     0.0000     0.0000

      OK: no problems found.

      """,
  })
}

test "a helix may be a full circle too, by the step of its line's units" with scenarios {
  program =
    "G18 G0 X25.402\nG20 G3 X1 Y-0.1 Z0 K0.5 F10\nG21 G0 X25.402 Y0\nG3 X25.4 Y-2.54 Z0 K12.7\n"
  expect_result("-", program, CommandResult {
    exit_code: 1,
    stderr: "line 2: {messages.may_be_full_circle("0.00010 in")}\n"
      + "line 4: {messages.stale_feed}\n",
    stdout: """
      Lengths: mm. Feeds: mm/min. Arc tolerance: 0.01 mm.

        line  move    modes           to X       to Y       to Z     length       feed
              start                 0.0000     0.0000     0.0000
           1  rapid   ZX mm abs    25.4020     0.0000     0.0000    25.4020
           2  arc ccw ZX in abs    25.4000    -2.5400     0.0000   REJECTED     254.00
           3  rapid   ZX mm abs    25.4020     0.0000     0.0000     2.5400
           4  arc ccw ZX mm abs    25.4000    -2.5400     0.0000     2.5400     254.00
                center X25.4020 Z12.7000, radius 12.7000, sweep 0.009 degrees

                       segments     length
      rapid                   2    27.9420
      cutting                 1     2.5400
      total                   3    30.4820

      overall extent        min        max       size
      X                  0.0000    25.4020    25.4020
      Y                 -2.5400     0.0000     2.5400
      Z                  0.0000     0.0000     0.0000

      cutting extent        min        max       size
      X                 25.4000    25.4020     0.0020
      Y                 -2.5400     0.0000     2.5400
      Z                  0.0000     0.0000     0.0000

      FAILED: 2 problems. The totals leave out 1 rejected arc.

      """,
  })
}

test "the tolerance doesn't change a step, and radii that disagree come first" with scenarios {
  with_tool(() => {
    for (tolerance, program, message) in [
      ("5", "G3 X0.0005 Y0.0005 J5 F9", "line 1: arc rejected: it may be a full circle"),
      ("0.0001", "G3 X0.0005 J5 F9", "line 1: arc rejected: it may be a full circle"),
      ("0.0001", "G3 X0.0005 Y0.0005 J5 F9", "line 1: arc rejected: start radius 5.0000 mm"),
    ] {
      expect run_command("- -t {tolerance}", input: program).stderr.starts_with(message)
    }

    expect run_command("- -t 5", input: "G3 X0.001 J5 F9").exit_code == 0
  })
}

test "radii may differ by exactly the tolerance, and by no more" with scenarios {
  program = "G2 X10.0254 I5 F100\nG1 X0 Y10\nG2 X10.0255 I5\n"
  expect_result("- -t 0.001in", program, CommandResult {
    exit_code: 1,
    stderr: "line 3: {messages.radii_differ("5.0000 mm", "5.0255 mm", "0.0254 mm")}\n",
    stdout: """
      Lengths: mm. Feeds: mm/min. Arc tolerance: 0.0254 mm.

        line  move    modes           to X       to Y       to Z     length       feed
              start                 0.0000     0.0000     0.0000
           1  arc cw  XY mm abs    10.0254     0.0000     0.0000    15.7479     100.00
                center X5.0000 Y0.0000, radius 5.0000 to 5.0254, sweep 180.000 degrees
           2  line    XY mm abs     0.0000    10.0000     0.0000    14.1601     100.00
           3  arc cw  XY mm abs    10.0255    10.0000     0.0000   REJECTED     100.00

                       segments     length
      rapid                   0     0.0000
      cutting                 2    29.9080
      total                   2    29.9080

      overall extent        min        max       size
      X                  0.0000    10.0254    10.0254
      Y                  0.0000    10.0000    10.0000
      Z                  0.0000     0.0000     0.0000

      cutting extent        min        max       size
      X                  0.0000    10.0254    10.0254
      Y                  0.0000    10.0000    10.0000
      Z                  0.0000     0.0000     0.0000

      FAILED: 1 problem. The totals leave out 1 rejected arc.

      """,
  })
}

test "the sign of an R picks the long or the short way round, in a helix too" with scenarios {
  program = "G0 X2 Y5\nG19 G3 Y0 Z5 R-5 F100\nG2 X6 Y-5 Z0 R5\n"
  expect_result("-", program, CommandResult {
    stdout: """
      Lengths: mm. Feeds: mm/min. Arc tolerance: 0.01 mm.

        line  move    modes           to X       to Y       to Z     length       feed
              start                 0.0000     0.0000     0.0000
           1  rapid   XY mm abs     2.0000     5.0000     0.0000     5.3852
           2  arc ccw YZ mm abs     2.0000     0.0000     5.0000    23.5619     100.00
                center Y5.0000 Z5.0000, radius 5.0000, sweep 270.000 degrees
           3  arc cw  YZ mm abs     6.0000    -5.0000     0.0000     8.8139     100.00
                center Y-5.0000 Z5.0000, radius 5.0000, sweep 90.000 degrees

                       segments     length
      rapid                   1     5.3852
      cutting                 2    32.3759
      total                   3    37.7610

      overall extent        min        max       size
      X                  0.0000     6.0000     6.0000
      Y                 -5.0000    10.0000    15.0000
      Z                  0.0000    10.0000    10.0000

      cutting extent        min        max       size
      X                  2.0000     6.0000     4.0000
      Y                 -5.0000    10.0000    15.0000
      Z                  0.0000    10.0000    10.0000

      OK: no problems found.

      """,
  })
}
