// All that's printed for programs that look sound but aren't safe to run, and for some that come
// close.
import server/scenarios { CommandResult, run_command }
import ./command/tool { expect_result, with_tool }
import ./messages

test "an arc that may be a full circle is left out of the totals" with scenarios {
  program = "G0 X10 Y10\nG20 G3 X0.3937 Y0.3937 I0.5 F10\nG21 G0 Z5\nM30\n"
  expect_result("-", program, CommandResult {
    exit_code: 1,
    stderr: "line 2: {messages.may_be_full_circle("0.00010 in")}\n",
    stdout: """
      Lengths: mm. Feeds: mm/min. Arc tolerance: 0.01 mm.

        line  move    modes           to X       to Y       to Z     length       feed
              start                 0.0000     0.0000     0.0000
           1  rapid   XY mm abs    10.0000    10.0000     0.0000    14.1421
           2  arc ccw XY in abs    10.0000    10.0000     0.0000   REJECTED     254.00
           3  rapid   XY mm abs    10.0000    10.0000     5.0000     5.0000

                       segments     length
      rapid                   2    19.1421
      cutting                 0     0.0000
      total                   2    19.1421

      overall extent        min        max       size
      X                  0.0000    10.0000    10.0000
      Y                  0.0000    10.0000    10.0000
      Z                  0.0000     5.0000     5.0000

      FAILED: 1 problem. The totals leave out 1 rejected arc.

      """,
  })
}

test "ends a step apart, nearly full and full circles, and arcs with an R all pass" with scenarios {
  program =
    "G0 X10\nG3 X10 Y0.001 I-10 F100\nG0 Y0\nG2 X10 Y0.0005 I-10\nG0 Y0\nG3 I-10\nG3 Y0.0006 R10\n"
  expect_result("-", program, CommandResult {
    stdout: """
      Lengths: mm. Feeds: mm/min. Arc tolerance: 0.01 mm.

        line  move    modes           to X       to Y       to Z     length       feed
              start                 0.0000     0.0000     0.0000
           1  rapid   XY mm abs    10.0000     0.0000     0.0000    10.0000
           2  arc ccw XY mm abs    10.0000     0.0010     0.0000     0.0010     100.00
                center X0.0000 Y0.0000, radius 10.0000, sweep 0.006 degrees
           3  rapid   XY mm abs    10.0000     0.0000     0.0000     0.0010
           4  arc cw  XY mm abs    10.0000     0.0005     0.0000    62.8314     100.00
                center X0.0000 Y0.0000, radius 10.0000, sweep 359.997 degrees
           5  rapid   XY mm abs    10.0000     0.0000     0.0000     0.0005
           6  arc ccw XY mm abs    10.0000     0.0000     0.0000    62.8319     100.00
                center X0.0000 Y0.0000, radius 10.0000, sweep 360.000 degrees
           7  arc ccw XY mm abs    10.0000     0.0006     0.0000     0.0006     100.00
                center X0.0000 Y0.0003, radius 10.0000, sweep 0.003 degrees

                       segments     length
      rapid                   3    10.0015
      cutting                 4   125.6648
      total                   7   135.6663

      overall extent        min        max       size
      X                -10.0000    10.0000    20.0000
      Y                -10.0000    10.0000    20.0000
      Z                  0.0000     0.0000     0.0000

      cutting extent        min        max       size
      X                -10.0000    10.0000    20.0000
      Y                -10.0000    10.0000    20.0000
      Z                  0.0000     0.0000     0.0000

      OK: no problems found.

      """,
  })
}

test "a helix may be a full circle too, by the step of its line's units" with scenarios {
  program =
    "G18 G0 X25.402\nG20 G3 X1 Y-0.1 Z0 K0.5 F10\nG21 G0 X25.402 Y0\nG3 X25.4 Y-2.54 Z0 K12.7\n"
  expect_result("-", program, CommandResult {
    exit_code: 1,
    stderr: "line 2: {messages.may_be_full_circle("0.00010 in")}\n"
      + "line 4: {messages.stale_feed}\n",
    stdout: """
      Lengths: mm. Feeds: mm/min. Arc tolerance: 0.01 mm.

        line  move    modes           to X       to Y       to Z     length       feed
              start                 0.0000     0.0000     0.0000
           1  rapid   ZX mm abs    25.4020     0.0000     0.0000    25.4020
           2  arc ccw ZX in abs    25.4000    -2.5400     0.0000   REJECTED     254.00
           3  rapid   ZX mm abs    25.4020     0.0000     0.0000     2.5400
           4  arc ccw ZX mm abs    25.4000    -2.5400     0.0000     2.5400     254.00
                center X25.4020 Z12.7000, radius 12.7000, sweep 0.009 degrees

                       segments     length
      rapid                   2    27.9420
      cutting                 1     2.5400
      total                   3    30.4820

      overall extent        min        max       size
      X                  0.0000    25.4020    25.4020
      Y                 -2.5400     0.0000     2.5400
      Z                  0.0000     0.0000     0.0000

      cutting extent        min        max       size
      X                 25.4000    25.4020     0.0020
      Y                 -2.5400     0.0000     2.5400
      Z                  0.0000     0.0000     0.0000

      FAILED: 2 problems. The totals leave out 1 rejected arc.

      """,
  })
}

test "cuts with no feed fail the check, and their whole path is shown" with scenarios {
  program = "G0 X5\nG1\nX10\nY10 F200\nF0\nG3 X20 I5\nG2 X30 I4\nG0 Z5\n"
  expect_result("-", program, CommandResult {
    exit_code: 1,
    stderr: "line 3: {messages.no_feed}\n"
      + "line 6: {messages.no_feed}\n"
      + "line 7: {messages.radii_differ("4.0000 mm", "6.0000 mm", "0.0100 mm")}\n",
    stdout: """
      Lengths: mm. Feeds: mm/min. Arc tolerance: 0.01 mm.

        line  move    modes           to X       to Y       to Z     length       feed
              start                 0.0000     0.0000     0.0000
           1  rapid   XY mm abs     5.0000     0.0000     0.0000     5.0000
           3  line    XY mm abs    10.0000     0.0000     0.0000     5.0000      unset
           4  line    XY mm abs    10.0000    10.0000     0.0000    10.0000     200.00
           6  arc ccw XY mm abs    20.0000    10.0000     0.0000    15.7080       0.00
                center X15.0000 Y10.0000, radius 5.0000, sweep 180.000 degrees
           7  arc cw  XY mm abs    30.0000    10.0000     0.0000   REJECTED       0.00
           8  rapid   XY mm abs    30.0000    10.0000     5.0000     5.0000

                       segments     length
      rapid                   2    10.0000
      cutting                 3    30.7080
      total                   5    40.7080

      overall extent        min        max       size
      X                  0.0000    30.0000    30.0000
      Y                  0.0000    10.0000    10.0000
      Z                  0.0000     5.0000     5.0000

      cutting extent        min        max       size
      X                  5.0000    20.0000    15.0000
      Y                  0.0000    10.0000    10.0000
      Z                  0.0000     0.0000     0.0000

      FAILED: 3 problems. The totals leave out 1 rejected arc.

      """,
  })
}

test "a copy that broke off fails the check, and its whole path is shown" with scenarios {
  program = "%\nG0 Z5\nG1 Z-1 F100\nX12"
  expect_result("-", program, CommandResult {
    exit_code: 1,
    stderr: "line 4: {messages.cut_off}\n",
    stdout: """
      Lengths: mm. Feeds: mm/min. Arc tolerance: 0.01 mm.

        line  move    modes           to X       to Y       to Z     length       feed
              start                 0.0000     0.0000     0.0000
           2  rapid   XY mm abs     0.0000     0.0000     5.0000     5.0000
           3  line    XY mm abs     0.0000     0.0000    -1.0000     6.0000     100.00
           4  line    XY mm abs    12.0000     0.0000    -1.0000    12.0000     100.00

                       segments     length
      rapid                   1     5.0000
      cutting                 2    18.0000
      total                   3    23.0000

      overall extent        min        max       size
      X                  0.0000    12.0000    12.0000
      Y                  0.0000     0.0000     0.0000
      Z                 -1.0000     5.0000     6.0000

      cutting extent        min        max       size
      X                  0.0000    12.0000    12.0000
      Y                  0.0000     0.0000     0.0000
      Z                 -1.0000     5.0000     6.0000

      FAILED: 1 problem.

      """,
  })
}

test "a file with no block fails the check" with scenarios {
  program = "%\n(nothing was posted)\n"
  expect_result("-", program, CommandResult {
    exit_code: 1,
    stderr: "line 2: {messages.no_blocks}\n",
    stdout: """
      Lengths: mm. Feeds: mm/min. Arc tolerance: 0.01 mm.

        line  move    modes           to X       to Y       to Z     length       feed
              start                 0.0000     0.0000     0.0000

                       segments     length
      rapid                   0     0.0000
      cutting                 0     0.0000
      total                   0     0.0000

      FAILED: 1 problem.

      """,
  })
}

test "a path that has stopped isn't also said to be cut off" with scenarios {
  program = "%\nG0 X5\nG41\nG1 X20\n"
  expect_result("-", program, CommandResult {
    exit_code: 1,
    stderr: "line 3: unsupported code G41\n",
    stdout: """
      Lengths: mm. Feeds: mm/min. Arc tolerance: 0.01 mm.

        line  move    modes           to X       to Y       to Z     length       feed
              start                 0.0000     0.0000     0.0000
           2  rapid   XY mm abs     5.0000     0.0000     0.0000     5.0000

                       segments     length
      rapid                   1     5.0000
      cutting                 0     0.0000
      total                   1     5.0000

      overall extent        min        max       size
      X                  0.0000     5.0000     5.0000
      Y                  0.0000     0.0000     0.0000
      Z                  0.0000     0.0000     0.0000

      FAILED: 1 problem. The path and totals leave out everything from line 3 on.

      """,
  })
}

test "a program with an end and a feed passes, with a bare X100 and a G28 in a comment"
    with scenarios {
  program = "%\n; G28\nG0 X100\nG1 Y10 F250\nM30\n"
  expect_result("-", program, CommandResult {
    stdout: """
      Lengths: mm. Feeds: mm/min. Arc tolerance: 0.01 mm.

        line  move    modes           to X       to Y       to Z     length       feed
              start                 0.0000     0.0000     0.0000
           3  rapid   XY mm abs   100.0000     0.0000     0.0000   100.0000
           4  line    XY mm abs   100.0000    10.0000     0.0000    10.0000     250.00

                       segments     length
      rapid                   1   100.0000
      cutting                 1    10.0000
      total                   2   110.0000

      overall extent        min        max       size
      X                  0.0000   100.0000   100.0000
      Y                  0.0000    10.0000    10.0000
      Z                  0.0000     0.0000     0.0000

      cutting extent        min        max       size
      X                100.0000   100.0000     0.0000
      Y                  0.0000    10.0000    10.0000
      Z                  0.0000     0.0000     0.0000

      OK: no problems found.

      """,
  })
}

test "a plunge after M5 fails the check" with scenarios {
  with_tool(() => {
    result = run_command("-", input: "S1000 M3\nM5\nG1 Z-5 F100\n")
    expect result.exit_code == 1 and result.stderr == "line 3: {messages.spindle_stopped}\n"
  })
}

test "cuts after M5, S0 or M6 fail the check, and their whole path is shown" with scenarios {
  program = """
    S1000 M3
    M5
    G1 Z-5 F100
    X10 M4
    S0 X20
    S800 X30
    G0 Z10
    T2 M6
    G85 Z-4 R2
    G80

    """
  expect_result("-", program, CommandResult {
    exit_code: 1,
    stderr: [3, 5, 9].map(line => "line {line}: {messages.spindle_stopped}\n").join(""),
    stdout: """
      Lengths: mm. Feeds: mm/min. Arc tolerance: 0.01 mm.

        line  move    modes           to X       to Y       to Z     length       feed
              start                 0.0000     0.0000     0.0000
           3  line    XY mm abs     0.0000     0.0000    -5.0000     5.0000     100.00
           4  line    XY mm abs    10.0000     0.0000    -5.0000    10.0000     100.00
           5  line    XY mm abs    20.0000     0.0000    -5.0000    10.0000     100.00
           6  line    XY mm abs    30.0000     0.0000    -5.0000    10.0000     100.00
           7  rapid   XY mm abs    30.0000     0.0000    10.0000    15.0000
           9  rapid   XY mm abs    30.0000     0.0000    10.0000     0.0000
           9  rapid   XY mm abs    30.0000     0.0000     2.0000     8.0000
           9  line    XY mm abs    30.0000     0.0000    -4.0000     6.0000     100.00
           9  line    XY mm abs    30.0000     0.0000     2.0000     6.0000     100.00
           9  rapid   XY mm abs    30.0000     0.0000    10.0000     8.0000

                       segments     length
      rapid                   4    31.0000
      cutting                 6    47.0000
      total                  10    78.0000

      overall extent        min        max       size
      X                  0.0000    30.0000    30.0000
      Y                  0.0000     0.0000     0.0000
      Z                 -5.0000    10.0000    15.0000

      cutting extent        min        max       size
      X                  0.0000    30.0000    30.0000
      Y                  0.0000     0.0000     0.0000
      Z                 -5.0000     2.0000     7.0000

      FAILED: 3 problems.

      """,
  })
}

test "a feed from other units fails the check, and is shown at its real speed" with scenarios {
  program = "G21 G1 X10 F300\nG20 G1 X1\nG0 Y1\nG21 G1 X30\nG20 X2 F10\nG21 X60 M5\n"
  expect_result("-", program, CommandResult {
    exit_code: 1,
    stderr: "line 2: {messages.stale_feed}\nline 6: {messages.stale_feed}\n",
    stdout: """
      Lengths: mm. Feeds: mm/min. Arc tolerance: 0.01 mm.

        line  move    modes           to X       to Y       to Z     length       feed
              start                 0.0000     0.0000     0.0000
           1  line    XY mm abs    10.0000     0.0000     0.0000    10.0000     300.00
           2  line    XY in abs    25.4000     0.0000     0.0000    15.4000     300.00
           3  rapid   XY in abs    25.4000    25.4000     0.0000    25.4000
           4  line    XY mm abs    30.0000    25.4000     0.0000     4.6000     300.00
           5  line    XY in abs    50.8000    25.4000     0.0000    20.8000     254.00
           6  line    XY mm abs    60.0000    25.4000     0.0000     9.2000     254.00

                       segments     length
      rapid                   1    25.4000
      cutting                 5    60.0000
      total                   6    85.4000

      overall extent        min        max       size
      X                  0.0000    60.0000    60.0000
      Y                  0.0000    25.4000    25.4000
      Z                  0.0000     0.0000     0.0000

      cutting extent        min        max       size
      X                  0.0000    60.0000    60.0000
      Y                  0.0000    25.4000    25.4000
      Z                  0.0000     0.0000     0.0000

      FAILED: 2 problems.

      """,
  })
}
