// What the command prints once a tool change has cancelled the length and lost the tip's height.
import server/scenarios { CommandResult }
import ../messages
import ./tool { expect_result }

test "a Z after a tool change with no G43 stops the path" with scenarios {
  program = """
    T1 M6 G43 H1
    G0 Z5
    G91 G28 Z0
    T2 M6
    G90 G0 X10
    Z5
    G1 Z-1 F100

    """
  expect_result("- --home 0,0,100", program, CommandResult {
    exit_code: 1,
    stderr: "line 6: {messages.no_tool_length}\n",
    stdout: """
      Lengths: mm. Feeds: mm/min. Arc tolerance: 0.01 mm.

        line  move    modes           to X       to Y       to Z     length       feed
              start                 0.0000     0.0000   100.0000
           2  rapid   XY mm abs     0.0000     0.0000     5.0000    95.0000
           3  rapid   XY mm inc     0.0000     0.0000     5.0000     0.0000
           3  rapid   XY mm inc     0.0000     0.0000   100.0000    95.0000
           5  rapid   XY mm abs    10.0000     0.0000   100.0000    10.0000

                       segments     length
      rapid                   4   200.0000
      cutting                 0     0.0000
      total                   4   200.0000

      overall extent        min        max       size
      X                  0.0000    10.0000    10.0000
      Y                  0.0000     0.0000     0.0000
      Z                  5.0000   100.0000    95.0000

      FAILED: 1 problem. The path and totals leave out everything from line 6 on.

      """,
  })
}

test "a cut after a tool change stops the path, even with no Z" with scenarios {
  program = "G43 H1 G0 Z15\nT2 M6\nG0 X10\nG1 X50 F100\n"
  expect_result("-", program, CommandResult {
    exit_code: 1,
    stderr: "line 4: {messages.lost_height}\n",
    stdout: """
      Lengths: mm. Feeds: mm/min. Arc tolerance: 0.01 mm.

        line  move    modes           to X       to Y       to Z     length       feed
              start                 0.0000     0.0000     0.0000
           1  rapid   XY mm abs     0.0000     0.0000    15.0000    15.0000
           3  rapid   XY mm abs    10.0000     0.0000    15.0000    10.0000

                       segments     length
      rapid                   2    25.0000
      cutting                 0     0.0000
      total                   2    25.0000

      overall extent        min        max       size
      X                  0.0000    10.0000    10.0000
      Y                  0.0000     0.0000     0.0000
      Z                  0.0000    15.0000    15.0000

      FAILED: 1 problem. The path and totals leave out everything from line 4 on.

      """,
  })
}

test "a G43 alone doesn't find the new tool's height" with scenarios {
  program = "G43 H1 G0 Z15\nT2 M6\nG43 H2\nG91 G1 Z-30 F100\n"
  expect_result("-", program, CommandResult {
    exit_code: 1,
    stderr: "line 4: {messages.lost_height}\n",
    stdout: """
      Lengths: mm. Feeds: mm/min. Arc tolerance: 0.01 mm.

        line  move    modes           to X       to Y       to Z     length       feed
              start                 0.0000     0.0000     0.0000
           1  rapid   XY mm abs     0.0000     0.0000    15.0000    15.0000

                       segments     length
      rapid                   1    15.0000
      cutting                 0     0.0000
      total                   1    15.0000

      overall extent        min        max       size
      X                  0.0000     0.0000     0.0000
      Y                  0.0000     0.0000     0.0000
      Z                  0.0000    15.0000    15.0000

      FAILED: 1 problem. The path and totals leave out everything from line 4 on.

      """,
  })
}

test "a new tool may drill, and may cut once it's been sent to a height" with scenarios {
  program = """
    G43 H1 G0 Z15 S1000 M3
    T2 M6 G43 H2 M3
    G81 X10 Z-5 R2 F100
    G1 Z-1
    G91 X5
    G90 G0 Z15 M5
    T3 M6
    G43 H3 Z20
    M29 S500
    G84 X10 Z-4 R2 F400
    G80

    """
  expect_result("-", program, CommandResult {
    stdout: """
      Lengths: mm. Feeds: mm/min. Arc tolerance: 0.01 mm.

        line  move    modes           to X       to Y       to Z     length       feed
              start                 0.0000     0.0000     0.0000
           1  rapid   XY mm abs     0.0000     0.0000    15.0000    15.0000
           3  rapid   XY mm abs    10.0000     0.0000    15.0000    10.0000
           3  rapid   XY mm abs    10.0000     0.0000     2.0000    13.0000
           3  line    XY mm abs    10.0000     0.0000    -5.0000     7.0000     100.00
           3  rapid   XY mm abs    10.0000     0.0000    15.0000    20.0000
           4  line    XY mm abs    10.0000     0.0000    -1.0000    16.0000     100.00
           5  line    XY mm inc    15.0000     0.0000    -1.0000     5.0000     100.00
           6  rapid   XY mm abs    15.0000     0.0000    15.0000    16.0000
           8  rapid   XY mm abs    15.0000     0.0000    20.0000     5.0000
          10  rapid   XY mm abs    10.0000     0.0000    20.0000     5.0000
          10  rapid   XY mm abs    10.0000     0.0000     2.0000    18.0000
          10  line    XY mm abs    10.0000     0.0000    -4.0000     6.0000     400.00
          10  line    XY mm abs    10.0000     0.0000     2.0000     6.0000     400.00
          10  rapid   XY mm abs    10.0000     0.0000    20.0000    18.0000

                       segments     length
      rapid                   9   120.0000
      cutting                 5    40.0000
      total                  14   160.0000

      overall extent        min        max       size
      X                  0.0000    15.0000    15.0000
      Y                  0.0000     0.0000     0.0000
      Z                 -5.0000    20.0000    25.0000

      cutting extent        min        max       size
      X                 10.0000    15.0000     5.0000
      Y                  0.0000     0.0000     0.0000
      Z                 -5.0000    15.0000    20.0000

      OK: no problems found.

      """,
  })
}

test "a CAM program with two tools passes" with scenarios {
  program = """
    %
    O1001 (BRACKET)
    G90 G94 G17 G49 G40 G80 G21
    G28 G91 Z0.
    G90
    T1 M06
    G00 X0. Y10.
    G43 Z15. H01
    G01 Z-5. F300.
    G02 X10. Y20. I10. J0.
    G00 Z15.
    G28 G91 Z0.
    G90
    T2 M06
    G00 X20. Y20.
    G43 Z15. H02
    G98 G83 X20. Y20. Z-18. R5. Q4. F200.
    X60.
    G80
    G28 G91 Z0.
    G49
    G28 X0. Y0.
    M30
    %

    """
  expect_result("- --home -300,-200,150", program, CommandResult {
    stdout: """
      Lengths: mm. Feeds: mm/min. Arc tolerance: 0.01 mm.

        line  move    modes           to X       to Y       to Z     length       feed
              start              -300.0000  -200.0000   150.0000
           4  rapid   XY mm inc  -300.0000  -200.0000   150.0000     0.0000
           4  rapid   XY mm inc  -300.0000  -200.0000   150.0000     0.0000
           7  rapid   XY mm abs     0.0000    10.0000   150.0000   366.1967
           8  rapid   XY mm abs     0.0000    10.0000    15.0000   135.0000
           9  line    XY mm abs     0.0000    10.0000    -5.0000    20.0000     300.00
          10  arc cw  XY mm abs    10.0000    20.0000    -5.0000    15.7080     300.00
                center X10.0000 Y10.0000, radius 10.0000, sweep 90.000 degrees
          11  rapid   XY mm abs    10.0000    20.0000    15.0000    20.0000
          12  rapid   XY mm inc    10.0000    20.0000    15.0000     0.0000
          12  rapid   XY mm inc    10.0000    20.0000   150.0000   135.0000
          15  rapid   XY mm abs    20.0000    20.0000   150.0000    10.0000
          16  rapid   XY mm abs    20.0000    20.0000    15.0000   135.0000
          17  rapid   XY mm abs    20.0000    20.0000    15.0000     0.0000
          17  rapid   XY mm abs    20.0000    20.0000     5.0000    10.0000
          17  line    XY mm abs    20.0000    20.0000   -18.0000    23.0000     200.00
          17  rapid   XY mm abs    20.0000    20.0000    15.0000    33.0000
          18  rapid   XY mm abs    60.0000    20.0000    15.0000    40.0000
          18  rapid   XY mm abs    60.0000    20.0000     5.0000    10.0000
          18  line    XY mm abs    60.0000    20.0000   -18.0000    23.0000     200.00
          18  rapid   XY mm abs    60.0000    20.0000    15.0000    33.0000
          20  rapid   XY mm inc    60.0000    20.0000    15.0000     0.0000
          20  rapid   XY mm inc    60.0000    20.0000   150.0000   135.0000
          22  rapid   XY mm inc    60.0000    20.0000   150.0000     0.0000
          22  rapid   XY mm inc  -300.0000  -200.0000   150.0000   421.9005

                       segments     length
      rapid                  19  1484.0971
      cutting                 4    81.7080
      total                  23  1565.8051

      overall extent        min        max       size
      X               -300.0000    60.0000   360.0000
      Y               -200.0000    20.0000   220.0000
      Z                -18.0000   150.0000   168.0000

      cutting extent        min        max       size
      X                  0.0000    60.0000    60.0000
      Y                 10.0000    20.0000    10.0000
      Z                -18.0000    15.0000    33.0000

      OK: no problems found.

      """,
  })
}
