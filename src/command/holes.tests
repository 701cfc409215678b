// What the command prints for drilling cycles.
import server/scenarios { CommandResult }
import ../messages
import ./tool { expect_result }

test "a cycle keeps its levels through changes of units and cycle code" with scenarios {
  program = """
    G0 Z30
    G99 G81 X10 Z-5 R2 F100
    G20 X1
    G21 G82 Y10 Z-8 P0.5
    M29 S500
    G98 G84 X40
    G80
    X0

    """
  expect_result("-", program, CommandResult {
    exit_code: 1,
    stderr: "line 3: {messages.stale_feed}\n",
    stdout: """
      Lengths: mm. Feeds: mm/min. Arc tolerance: 0.01 mm.

        line  move    modes           to X       to Y       to Z     length       feed
              start                 0.0000     0.0000     0.0000
           1  rapid   XY mm abs     0.0000     0.0000    30.0000    30.0000
           2  rapid   XY mm abs    10.0000     0.0000    30.0000    10.0000
           2  rapid   XY mm abs    10.0000     0.0000     2.0000    28.0000
           2  line    XY mm abs    10.0000     0.0000    -5.0000     7.0000     100.00
           2  rapid   XY mm abs    10.0000     0.0000     2.0000     7.0000
           3  rapid   XY in abs    25.4000     0.0000     2.0000    15.4000
           3  rapid   XY in abs    25.4000     0.0000     2.0000     0.0000
           3  line    XY in abs    25.4000     0.0000    -5.0000     7.0000     100.00
           3  rapid   XY in abs    25.4000     0.0000     2.0000     7.0000
           4  rapid   XY mm abs    25.4000    10.0000     2.0000    10.0000
           4  rapid   XY mm abs    25.4000    10.0000     2.0000     0.0000
           4  line    XY mm abs    25.4000    10.0000    -8.0000    10.0000     100.00
           4  rapid   XY mm abs    25.4000    10.0000     2.0000    10.0000
           6  rapid   XY mm abs    40.0000    10.0000     2.0000    14.6000
           6  rapid   XY mm abs    40.0000    10.0000     2.0000     0.0000
           6  line    XY mm abs    40.0000    10.0000    -8.0000    10.0000     100.00
           6  line    XY mm abs    40.0000    10.0000     2.0000    10.0000     100.00
           6  rapid   XY mm abs    40.0000    10.0000    30.0000    28.0000
           8  rapid   XY mm abs     0.0000    10.0000    30.0000    40.0000

                       segments     length
      rapid                  14   200.0000
      cutting                 5    44.0000
      total                  19   244.0000

      overall extent        min        max       size
      X                  0.0000    40.0000    40.0000
      Y                  0.0000    10.0000    10.0000
      Z                 -8.0000    30.0000    38.0000

      cutting extent        min        max       size
      X                 10.0000    40.0000    30.0000
      Y                  0.0000    10.0000    10.0000
      Z                 -8.0000     2.0000    10.0000

      FAILED: 1 problem.

      """,
  })
}

test "a cycle's levels are forgotten when it ends" with scenarios {
  program = """
    G0 Z10
    G73 X5 Z-4 R2 Q1 F100
    G80
    G81 X10 Z-4
    G80

    """
  expect_result("-", program, CommandResult {
    exit_code: 1,
    stderr: "line 4: {messages.hole_without_levels}\n",
    stdout: """
      Lengths: mm. Feeds: mm/min. Arc tolerance: 0.01 mm.

        line  move    modes           to X       to Y       to Z     length       feed
              start                 0.0000     0.0000     0.0000
           1  rapid   XY mm abs     0.0000     0.0000    10.0000    10.0000
           2  rapid   XY mm abs     5.0000     0.0000    10.0000     5.0000
           2  rapid   XY mm abs     5.0000     0.0000     2.0000     8.0000
           2  line    XY mm abs     5.0000     0.0000    -4.0000     6.0000     100.00
           2  rapid   XY mm abs     5.0000     0.0000    10.0000    14.0000

                       segments     length
      rapid                   4    37.0000
      cutting                 1     6.0000
      total                   5    43.0000

      overall extent        min        max       size
      X                  0.0000     5.0000     5.0000
      Y                  0.0000     0.0000     0.0000
      Z                 -4.0000    10.0000    14.0000

      cutting extent        min        max       size
      X                  5.0000     5.0000     0.0000
      Y                  0.0000     0.0000     0.0000
      Z                 -4.0000     2.0000     6.0000

      FAILED: 1 problem. The path and totals leave out everything from line 4 on.

      """,
  })
}

test "a hole that starts below R stops the path" with scenarios {
  program = """
    G0 Z20
    G99 G81 X10 Z-5 R2 F100
    X20 R10
    G80

    """
  expect_result("-", program, CommandResult {
    exit_code: 1,
    stderr: "line 3: {messages.start_below_r}\n",
    stdout: """
      Lengths: mm. Feeds: mm/min. Arc tolerance: 0.01 mm.

        line  move    modes           to X       to Y       to Z     length       feed
              start                 0.0000     0.0000     0.0000
           1  rapid   XY mm abs     0.0000     0.0000    20.0000    20.0000
           2  rapid   XY mm abs    10.0000     0.0000    20.0000    10.0000
           2  rapid   XY mm abs    10.0000     0.0000     2.0000    18.0000
           2  line    XY mm abs    10.0000     0.0000    -5.0000     7.0000     100.00
           2  rapid   XY mm abs    10.0000     0.0000     2.0000     7.0000

                       segments     length
      rapid                   4    55.0000
      cutting                 1     7.0000
      total                   5    62.0000

      overall extent        min        max       size
      X                  0.0000    10.0000    10.0000
      Y                  0.0000     0.0000     0.0000
      Z                 -5.0000    20.0000    25.0000

      cutting extent        min        max       size
      X                 10.0000    10.0000     0.0000
      Y                  0.0000     0.0000     0.0000
      Z                 -5.0000     2.0000     7.0000

      FAILED: 1 problem. The path and totals leave out everything from line 3 on.

      """,
  })
}
