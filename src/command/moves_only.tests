// All that's printed with --moves-only, which leaves out the rows that go nowhere.
import server/scenarios { CommandResult, run_command }
import ../messages
import ./tool { expect_result, with_tool }

const bracket: Str = embed "../../examples/bracket.nc"

test "a CAM program loses its idle returns home, and its first hole's first rapid" with scenarios {
  expect_result("- --home -300,-200,6in --moves-only", bracket, CommandResult {
    stdout: """
      Lengths: mm. Feeds: mm/min. Arc tolerance: 0.01 mm.

        line  move    modes           to X       to Y       to Z     length       feed
              start              -300.0000  -200.0000   152.4000
           7  rapid   XY mm abs    20.0000    20.0000   152.4000   388.3298
           8  rapid   XY mm abs    20.0000    20.0000    15.0000   137.4000
           9  rapid   XY mm abs    20.0000    20.0000     5.0000    10.0000
           9  line    XY mm abs    20.0000    20.0000   -18.0000    23.0000     200.00
           9  rapid   XY mm abs    20.0000    20.0000    15.0000    33.0000
          10  rapid   XY mm abs    60.0000    20.0000    15.0000    40.0000
          10  rapid   XY mm abs    60.0000    20.0000     5.0000    10.0000
          10  line    XY mm abs    60.0000    20.0000   -18.0000    23.0000     200.00
          10  rapid   XY mm abs    60.0000    20.0000    15.0000    33.0000
          12  rapid   XY mm inc    60.0000    20.0000   152.4000   137.4000

                       segments     length
      rapid                   8   789.1298
      cutting                 2    46.0000
      total                  10   835.1298

      overall extent        min        max       size
      X               -300.0000    60.0000   360.0000
      Y               -200.0000    20.0000   220.0000
      Z                -18.0000   152.4000   170.4000

      cutting extent        min        max       size
      X                 20.0000    60.0000    40.0000
      Y                 20.0000    20.0000     0.0000
      Z                -18.0000     5.0000    23.0000

      OK: no problems found.

      """,
  })
}

test "a row that's left out still sets the feed, and is in neither extent" with scenarios {
  program = "G0 X10 Y0 Z5\nG1 Z5 F300\nG0 Z-1\nG1 X10 F120\nY20\nG3 X0 Y30 I-10\nG0 X0 Y30\n"
  expect_result("- --moves-only", program, CommandResult {
    stdout: """
      Lengths: mm. Feeds: mm/min. Arc tolerance: 0.01 mm.

        line  move    modes           to X       to Y       to Z     length       feed
              start                 0.0000     0.0000     0.0000
           1  rapid   XY mm abs    10.0000     0.0000     5.0000    11.1803
           3  rapid   XY mm abs    10.0000     0.0000    -1.0000     6.0000
           5  line    XY mm abs    10.0000    20.0000    -1.0000    20.0000     120.00
           6  arc ccw XY mm abs     0.0000    30.0000    -1.0000    15.7080     120.00
                center X0.0000 Y20.0000, radius 10.0000, sweep 90.000 degrees

                       segments     length
      rapid                   2    17.1803
      cutting                 2    35.7080
      total                   4    52.8883

      overall extent        min        max       size
      X                  0.0000    10.0000    10.0000
      Y                  0.0000    30.0000    30.0000
      Z                 -1.0000     5.0000     6.0000

      cutting extent        min        max       size
      X                  0.0000    10.0000    10.0000
      Y                  0.0000    30.0000    30.0000
      Z                 -1.0000    -1.0000     0.0000

      OK: no problems found.

      """,
  })
}

test "without the option, those rows are shown and counted" with scenarios {
  program = "G0 X10 Y0 Z5\nG1 Z5 F300\nG0 Z-1\nG1 X10 F120\nY20\nG3 X0 Y30 I-10\nG0 X0 Y30\n"
  expect_result("-", program, CommandResult {
    stdout: """
      Lengths: mm. Feeds: mm/min. Arc tolerance: 0.01 mm.

        line  move    modes           to X       to Y       to Z     length       feed
              start                 0.0000     0.0000     0.0000
           1  rapid   XY mm abs    10.0000     0.0000     5.0000    11.1803
           2  line    XY mm abs    10.0000     0.0000     5.0000     0.0000     300.00
           3  rapid   XY mm abs    10.0000     0.0000    -1.0000     6.0000
           4  line    XY mm abs    10.0000     0.0000    -1.0000     0.0000     120.00
           5  line    XY mm abs    10.0000    20.0000    -1.0000    20.0000     120.00
           6  arc ccw XY mm abs     0.0000    30.0000    -1.0000    15.7080     120.00
                center X0.0000 Y20.0000, radius 10.0000, sweep 90.000 degrees
           7  rapid   XY mm abs     0.0000    30.0000    -1.0000     0.0000

                       segments     length
      rapid                   3    17.1803
      cutting                 4    35.7080
      total                   7    52.8883

      overall extent        min        max       size
      X                  0.0000    10.0000    10.0000
      Y                  0.0000    30.0000    30.0000
      Z                 -1.0000     5.0000     6.0000

      cutting extent        min        max       size
      X                  0.0000    10.0000    10.0000
      Y                  0.0000    30.0000    30.0000
      Z                 -1.0000     5.0000     6.0000

      OK: no problems found.

      """,
  })
}

test "the real position decides, and not the units or the printed length" with scenarios {
  program = "G0 X25.4\nG20 G0 X1\nG91 G0 X0\nG21 X0.00001\nY3\n"
  expect_result("- --moves-only", program, CommandResult {
    stdout: """
      Lengths: mm. Feeds: mm/min. Arc tolerance: 0.01 mm.

        line  move    modes           to X       to Y       to Z     length       feed
              start                 0.0000     0.0000     0.0000
           1  rapid   XY mm abs    25.4000     0.0000     0.0000    25.4000
           4  rapid   XY mm inc    25.4000     0.0000     0.0000     0.0000
           5  rapid   XY mm inc    25.4000     3.0000     0.0000     3.0000

                       segments     length
      rapid                   3    28.4000
      cutting                 0     0.0000
      total                   3    28.4000

      overall extent        min        max       size
      X                  0.0000    25.4000    25.4000
      Y                  0.0000     3.0000     3.0000
      Z                  0.0000     0.0000     0.0000

      OK: no problems found.

      """,
  })
}

test "each row of a hole or a G28 is judged by itself" with scenarios {
  program = "G0 X4 Y3 Z2\nG99 G85 Z-6 R2 F80\nX10\nG80\nG28 G91 Z3\n"
  expect_result("- --home 4,3,50 --moves-only", program, CommandResult {
    stdout: """
      Lengths: mm. Feeds: mm/min. Arc tolerance: 0.01 mm.

        line  move    modes           to X       to Y       to Z     length       feed
              start                 4.0000     3.0000    50.0000
           1  rapid   XY mm abs     4.0000     3.0000     2.0000    48.0000
           2  line    XY mm abs     4.0000     3.0000    -6.0000     8.0000      80.00
           2  line    XY mm abs     4.0000     3.0000     2.0000     8.0000      80.00
           3  rapid   XY mm abs    10.0000     3.0000     2.0000     6.0000
           3  line    XY mm abs    10.0000     3.0000    -6.0000     8.0000      80.00
           3  line    XY mm abs    10.0000     3.0000     2.0000     8.0000      80.00
           5  rapid   XY mm inc    10.0000     3.0000     5.0000     3.0000
           5  rapid   XY mm inc    10.0000     3.0000    50.0000    45.0000

                       segments     length
      rapid                   4   102.0000
      cutting                 4    32.0000
      total                   8   134.0000

      overall extent        min        max       size
      X                  4.0000    10.0000     6.0000
      Y                  3.0000     3.0000     0.0000
      Z                 -6.0000    50.0000    56.0000

      cutting extent        min        max       size
      X                  4.0000    10.0000     6.0000
      Y                  3.0000     3.0000     0.0000
      Z                 -6.0000     2.0000     8.0000

      OK: no problems found.

      """,
  })
}

test "with no row left, the totals are zero and there are no extents" with scenarios {
  program = "G28 G91 Z0\nG28 X0 Y0\nG90 G0 G53 Z0\nM30\n"
  expect_result("- --home -300,-200,150 --moves-only", program, CommandResult {
    stdout: """
      Lengths: mm. Feeds: mm/min. Arc tolerance: 0.01 mm.

        line  move    modes           to X       to Y       to Z     length       feed
              start              -300.0000  -200.0000   150.0000

                       segments     length
      rapid                   0     0.0000
      cutting                 0     0.0000
      total                   0     0.0000

      OK: no problems found.

      """,
  })
}

test "a cut that's left out still needs a feed" with scenarios {
  program = "G0 X5\nG1 X5\nX9 F100\n"
  expect_result("- --moves-only", program, CommandResult {
    exit_code: 1,
    stderr: "line 2: {messages.no_feed}\n",
    stdout: """
      Lengths: mm. Feeds: mm/min. Arc tolerance: 0.01 mm.

        line  move    modes           to X       to Y       to Z     length       feed
              start                 0.0000     0.0000     0.0000
           1  rapid   XY mm abs     5.0000     0.0000     0.0000     5.0000
           3  line    XY mm abs     9.0000     0.0000     0.0000     4.0000     100.00

                       segments     length
      rapid                   1     5.0000
      cutting                 1     4.0000
      total                   2     9.0000

      overall extent        min        max       size
      X                  0.0000     9.0000     9.0000
      Y                  0.0000     0.0000     0.0000
      Z                  0.0000     0.0000     0.0000

      cutting extent        min        max       size
      X                  5.0000     9.0000     4.0000
      Y                  0.0000     0.0000     0.0000
      Z                  0.0000     0.0000     0.0000

      FAILED: 1 problem.

      """,
  })
}

test "a full circle keeps its row, so the extents still hold it" with scenarios {
  with_tool(() => {
    program =
      each("G2 I5 F9", "G3 X0 Y0 J-5 F9", "G18 G20 G91 G2 X0 K1 F9", "G2 Z-1 I5 F9", "G2 I5")
    result = run_command("- --moves-only", input: program)
    expect result.stdout.contains("sweep 360.000 degrees")
    expect result == run_command("-", input: program)
  })
}

test "a rejected arc loses its row only if it ends where it starts, and still fails"
    with scenarios {
  program = "G2 X0 R5 F9\nI0\nX10 I4\n"
  expect_result("- --moves-only", program, CommandResult {
    exit_code: 1,
    stderr: "line 1: arc rejected: R can't place the center of an arc that ends where it starts\n"
      + "line 2: arc rejected: its radius is zero\n"
      + "line 3: {messages.radii_differ("4.0000 mm", "6.0000 mm", "0.0100 mm")}\n",
    stdout: """
      Lengths: mm. Feeds: mm/min. Arc tolerance: 0.01 mm.

        line  move    modes           to X       to Y       to Z     length       feed
              start                 0.0000     0.0000     0.0000
           3  arc cw  XY mm abs    10.0000     0.0000     0.0000   REJECTED       9.00

                       segments     length
      rapid                   0     0.0000
      cutting                 0     0.0000
      total                   0     0.0000

      FAILED: 3 problems. The totals leave out 3 rejected arcs.

      """,
  })
}

test "the option is in the help, and takes no value" with scenarios {
  with_tool(() => {
    expect run_command("--help").stdout.contains("--moves-only")
    expect run_command("--moves-only -", input: "G0 X1").exit_code == 0
    expect run_command("- --moves-only=yes", input: "G0 X1").exit_code == 2
  })
}

// These keep to so few places that lines often go nowhere, and any real move shows in print.
const settings: List<Text> = ["", "G20", "G21", "G90", "G91", "F9", "F0", "G98", "G99", "G17"]

const moves: List<Text> = [
  "G0 X0", "G0 X25.4", "G0 X1", "G0 Z1", "G1 X0", "G1 X1", "G1 Y0 Z0", "G80 G28 X0", "G80 G28 Z1",
  "G2 I1", "G3 Z1 J1", "G2 X0 R30", "G2 X1 I0", "G2 I0", "G90 G81 Z-1 R0", "G90 G85 X1 Z-1 R0", "",
]

type Setting = Int where 0 <= it < 10
type Move = Int where 0 <= it < 17
type Lines = List<(Setting, Move)> where it.size <= 16

// The rows of a report, from the start row on.
fn rows_of(report: Str) -> List<Text> {
  rows = report.cut_text("\n\n                 segments").0.lines()
  rows[3..].filter(row => not row.contains("center")).map(row => "{row}")
}

fn end_of(row: Str) -> Text { row[25..58] }

test "the option changes no problem or verdict, and drops just the rows that stand still" (
  lines: Lines,
  ending: Bool,
) with scenarios {
  var program = "%\n"
  for (setting, move) in lines { program += "{settings[setting]}\n{moves[move]}\n" }
  if ending { program += "M30\n" }
  with_tool(() => {
    all = run_command("- --home 0,0,1", input: program)
    fewer = run_command("- --home 0,0,1 --moves-only", input: program)
    expect fewer.stderr == all.stderr and fewer.exit_code == all.exit_code
    expect fewer.stdout.lines().last() == all.stdout.lines().last()

    var kept = List<Text>()
    for row in rows_of(all.stdout) {
      is_arc = row.contains("arc") and not row.contains("REJECTED")
      if is_arc or kept.last().map(above => end_of(above)) != end_of(row) { kept.push(row) }
    }

    expect rows_of(fewer.stdout) == kept
  })
}

test "full circles in two planes are kept, among rows that are left out" with scenarios {
  program = "G0 X10\nG1 X10 F100\nG3 I-10\nG18 G2 K4\nG0 X10\n"
  expect_result("- --moves-only", program, CommandResult {
    stdout: """
      Lengths: mm. Feeds: mm/min. Arc tolerance: 0.01 mm.

        line  move    modes           to X       to Y       to Z     length       feed
              start                 0.0000     0.0000     0.0000
           1  rapid   XY mm abs    10.0000     0.0000     0.0000    10.0000
           3  arc ccw XY mm abs    10.0000     0.0000     0.0000    62.8319     100.00
                center X0.0000 Y0.0000, radius 10.0000, sweep 360.000 degrees
           4  arc cw  ZX mm abs    10.0000     0.0000     0.0000    25.1327     100.00
                center X10.0000 Z4.0000, radius 4.0000, sweep 360.000 degrees

                       segments     length
      rapid                   1    10.0000
      cutting                 2    87.9646
      total                   3    97.9646

      overall extent        min        max       size
      X                -10.0000    14.0000    24.0000
      Y                -10.0000    10.0000    20.0000
      Z                  0.0000     8.0000     8.0000

      cutting extent        min        max       size
      X                -10.0000    14.0000    24.0000
      Y                -10.0000    10.0000    20.0000
      Z                  0.0000     8.0000     8.0000

      OK: no problems found.

      """,
  })
}
