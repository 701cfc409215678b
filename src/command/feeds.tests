// What the command prints for cuts with no feed, or with one that was given in other units.
import server/scenarios { CommandResult }
import ../messages
import ./tool { expect_result }

test "cuts with no feed fail the check, and their whole path is shown" with scenarios {
  program = "G0 X5\nG1\nX10\nY10 F200\nF0\nG3 X20 I5\nG2 X30 I4\nG0 Z5\n"
  expect_result("-", program, CommandResult {
    exit_code: 1,
    stderr: "line 3: {messages.no_feed}\n"
      + "line 6: {messages.no_feed}\n"
      + "line 7: {messages.radii_differ("4.0000 mm", "6.0000 mm", "0.0100 mm")}\n",
    stdout: """
      Lengths: mm. Feeds: mm/min. Arc tolerance: 0.01 mm.

        line  move    modes           to X       to Y       to Z     length       feed
              start                 0.0000     0.0000     0.0000
           1  rapid   XY mm abs     5.0000     0.0000     0.0000     5.0000
           3  line    XY mm abs    10.0000     0.0000     0.0000     5.0000      unset
           4  line    XY mm abs    10.0000    10.0000     0.0000    10.0000     200.00
           6  arc ccw XY mm abs    20.0000    10.0000     0.0000    15.7080       0.00
                center X15.0000 Y10.0000, radius 5.0000, sweep 180.000 degrees
           7  arc cw  XY mm abs    30.0000    10.0000     0.0000   REJECTED       0.00
           8  rapid   XY mm abs    30.0000    10.0000     5.0000     5.0000

                       segments     length
      rapid                   2    10.0000
      cutting                 3    30.7080
      total                   5    40.7080

      overall extent        min        max       size
      X                  0.0000    30.0000    30.0000
      Y                  0.0000    10.0000    10.0000
      Z                  0.0000     5.0000     5.0000

      cutting extent        min        max       size
      X                  5.0000    20.0000    15.0000
      Y                  0.0000    10.0000    10.0000
      Z                  0.0000     0.0000     0.0000

      FAILED: 3 problems. The totals leave out 1 rejected arc.

      """,
  })
}

test "a hole with no feed is one problem, and keeps its rows" with scenarios {
  program = """
    G0 Z10
    G85 X5 Z-4 R2
    G1 X10 F100

    """
  expect_result("-", program, CommandResult {
    exit_code: 1,
    stderr: "line 2: {messages.no_feed}\n",
    stdout: """
      Lengths: mm. Feeds: mm/min. Arc tolerance: 0.01 mm.

        line  move    modes           to X       to Y       to Z     length       feed
              start                 0.0000     0.0000     0.0000
           1  rapid   XY mm abs     0.0000     0.0000    10.0000    10.0000
           2  rapid   XY mm abs     5.0000     0.0000    10.0000     5.0000
           2  rapid   XY mm abs     5.0000     0.0000     2.0000     8.0000
           2  line    XY mm abs     5.0000     0.0000    -4.0000     6.0000      unset
           2  line    XY mm abs     5.0000     0.0000     2.0000     6.0000      unset
           2  rapid   XY mm abs     5.0000     0.0000    10.0000     8.0000
           3  line    XY mm abs    10.0000     0.0000    10.0000     5.0000     100.00

                       segments     length
      rapid                   4    31.0000
      cutting                 3    17.0000
      total                   7    48.0000

      overall extent        min        max       size
      X                  0.0000    10.0000    10.0000
      Y                  0.0000     0.0000     0.0000
      Z                 -4.0000    10.0000    14.0000

      cutting extent        min        max       size
      X                  5.0000    10.0000     5.0000
      Y                  0.0000     0.0000     0.0000
      Z                 -4.0000    10.0000    14.0000

      FAILED: 1 problem.

      """,
  })
}

test "a feed from other units fails the check, and is shown at its real speed" with scenarios {
  program = "G21 G1 X10 F300\nG20 G1 X1\nG0 Y1\nG21 G1 X30\nG20 X2 F10\nG21 X60 M5\n"
  expect_result("-", program, CommandResult {
    exit_code: 1,
    stderr: "line 2: {messages.stale_feed}\nline 6: {messages.stale_feed}\n",
    stdout: """
      Lengths: mm. Feeds: mm/min. Arc tolerance: 0.01 mm.

        line  move    modes           to X       to Y       to Z     length       feed
              start                 0.0000     0.0000     0.0000
           1  line    XY mm abs    10.0000     0.0000     0.0000    10.0000     300.00
           2  line    XY in abs    25.4000     0.0000     0.0000    15.4000     300.00
           3  rapid   XY in abs    25.4000    25.4000     0.0000    25.4000
           4  line    XY mm abs    30.0000    25.4000     0.0000     4.6000     300.00
           5  line    XY in abs    50.8000    25.4000     0.0000    20.8000     254.00
           6  line    XY mm abs    60.0000    25.4000     0.0000     9.2000     254.00

                       segments     length
      rapid                   1    25.4000
      cutting                 5    60.0000
      total                   6    85.4000

      overall extent        min        max       size
      X                  0.0000    60.0000    60.0000
      Y                  0.0000    25.4000    25.4000
      Z                  0.0000     0.0000     0.0000

      cutting extent        min        max       size
      X                  0.0000    60.0000    60.0000
      Y                  0.0000    25.4000    25.4000
      Z                  0.0000     0.0000     0.0000

      FAILED: 2 problems.

      """,
  })
}
