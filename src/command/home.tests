// What the command prints for G28 and G53, which go by machine zero.
import server/scenarios { CommandResult }
import ../messages
import ./tool { expect_result }

test "G28 and G53 go by home, in their line's units" with scenarios {
  program = """
    G28 X-90
    G43 H1
    G1 X0 Y0 F100
    G28 Z20
    X5
    G49 G0 G53 Z-10
    G20 G53 X1
    Y1

    """
  expect_result("- --home -100,-50mm,2in", program, CommandResult {
    stdout: """
      Lengths: mm. Feeds: mm/min. Arc tolerance: 0.01 mm.

        line  move    modes           to X       to Y       to Z     length       feed
              start              -100.0000   -50.0000    50.8000
           1  rapid   XY mm abs   -90.0000   -50.0000    50.8000    10.0000
           1  rapid   XY mm abs  -100.0000   -50.0000    50.8000    10.0000
           3  line    XY mm abs     0.0000     0.0000    50.8000   111.8034     100.00
           4  rapid   XY mm abs     0.0000     0.0000    20.0000    30.8000
           4  rapid   XY mm abs     0.0000     0.0000    50.8000    30.8000
           5  line    XY mm abs     5.0000     0.0000    50.8000     5.0000     100.00
           6  rapid   XY mm abs     5.0000     0.0000    40.8000    10.0000
           7  rapid   XY in abs   -74.6000     0.0000    40.8000    79.6000
           8  rapid   XY in abs   -74.6000    25.4000    40.8000    25.4000

                       segments     length
      rapid                   7   196.6000
      cutting                 2   116.8034
      total                   9   313.4034

      overall extent        min        max       size
      X               -100.0000     5.0000   105.0000
      Y                -50.0000    25.4000    75.4000
      Z                 20.0000    50.8000    30.8000

      cutting extent        min        max       size
      X               -100.0000     5.0000   105.0000
      Y                -50.0000     0.0000    50.0000
      Z                 50.8000    50.8000     0.0000

      OK: no problems found.

      """,
  })
}

test "a G28 with no home stops the path" with scenarios {
  program = """
    G0 X5
    G91 G28 Z0
    G90 G0 X10

    """
  expect_result("-", program, CommandResult {
    exit_code: 1,
    stderr: "line 2: {messages.no_home("G28")}\n",
    stdout: """
      Lengths: mm. Feeds: mm/min. Arc tolerance: 0.01 mm.

        line  move    modes           to X       to Y       to Z     length       feed
              start                 0.0000     0.0000     0.0000
           1  rapid   XY mm abs     5.0000     0.0000     0.0000     5.0000

                       segments     length
      rapid                   1     5.0000
      cutting                 0     0.0000
      total                   1     5.0000

      overall extent        min        max       size
      X                  0.0000     5.0000     5.0000
      Y                  0.0000     0.0000     0.0000
      Z                  0.0000     0.0000     0.0000

      FAILED: 1 problem. The path and totals leave out everything from line 2 on.

      """,
  })
}

test "a report in inches shows home, arcs and feeds in inches" with scenarios {
  program = "G20 G0 X1 Y0 Z0.1\nG1 Z-0.25 F12\nG3 X0 Y1 I-1\nG21 G1 X-12.7 F254\nG91 G28 Z0\n"
  expect_result("- -u inch --home -10in,0,127", program, CommandResult {
    stdout: """
      Lengths: in. Feeds: in/min. Arc tolerance: 0.0003937 in.

        line  move    modes           to X       to Y       to Z     length       feed
              start              -10.00000    0.00000    5.00000
           1  rapid   XY in abs    1.00000    0.00000    0.10000   12.04201
           2  line    XY in abs    1.00000    0.00000   -0.25000    0.35000      12.00
           3  arc ccw XY in abs    0.00000    1.00000   -0.25000    1.57080      12.00
                center X0.00000 Y0.00000, radius 1.00000, sweep 90.000 degrees
           4  line    XY mm abs   -0.50000    1.00000   -0.25000    0.50000      10.00
           5  rapid   XY mm inc   -0.50000    1.00000   -0.25000    0.00000
           5  rapid   XY mm inc   -0.50000    1.00000    5.00000    5.25000

                       segments     length
      rapid                   3   17.29201
      cutting                 3    2.42080
      total                   6   19.71281

      overall extent        min        max       size
      X               -10.00000    1.00000   11.00000
      Y                 0.00000    1.00000    1.00000
      Z                -0.25000    5.00000    5.25000

      cutting extent        min        max       size
      X                -0.50000    1.00000    1.50000
      Y                 0.00000    1.00000    1.00000
      Z                -0.25000    0.10000    0.35000

      OK: no problems found.

      """,
  })
}
