// What the command prints for a program with an end or without one, and for a file with no block.
import server/scenarios { CommandResult, run_command, write_file }
import ../messages
import ./tool { expect_result, with_tool }

test "a program with an end and a feed passes, with a bare X100 and a G28 in a comment"
    with scenarios {
  program = "%\n; G28\nG0 X100\nG1 Y10 F250\nM30\n"
  expect_result("-", program, CommandResult {
    stdout: """
      Lengths: mm. Feeds: mm/min. Arc tolerance: 0.01 mm.

        line  move    modes           to X       to Y       to Z     length       feed
              start                 0.0000     0.0000     0.0000
           3  rapid   XY mm abs   100.0000     0.0000     0.0000   100.0000
           4  line    XY mm abs   100.0000    10.0000     0.0000    10.0000     250.00

                       segments     length
      rapid                   1   100.0000
      cutting                 1    10.0000
      total                   2   110.0000

      overall extent        min        max       size
      X                  0.0000   100.0000   100.0000
      Y                  0.0000    10.0000    10.0000
      Z                  0.0000     0.0000     0.0000

      cutting extent        min        max       size
      X                100.0000   100.0000     0.0000
      Y                  0.0000    10.0000    10.0000
      Z                  0.0000     0.0000     0.0000

      OK: no problems found.

      """,
  })
}

test "a copy that broke off fails the check, and its whole path is shown" with scenarios {
  program = "%\nG0 Z5\nG1 Z-1 F100\nX12"
  expect_result("-", program, CommandResult {
    exit_code: 1,
    stderr: "line 4: {messages.cut_off}\n",
    stdout: """
      Lengths: mm. Feeds: mm/min. Arc tolerance: 0.01 mm.

        line  move    modes           to X       to Y       to Z     length       feed
              start                 0.0000     0.0000     0.0000
           2  rapid   XY mm abs     0.0000     0.0000     5.0000     5.0000
           3  line    XY mm abs     0.0000     0.0000    -1.0000     6.0000     100.00
           4  line    XY mm abs    12.0000     0.0000    -1.0000    12.0000     100.00

                       segments     length
      rapid                   1     5.0000
      cutting                 2    18.0000
      total                   3    23.0000

      overall extent        min        max       size
      X                  0.0000    12.0000    12.0000
      Y                  0.0000     0.0000     0.0000
      Z                 -1.0000     5.0000     6.0000

      cutting extent        min        max       size
      X                  0.0000    12.0000    12.0000
      Y                  0.0000     0.0000     0.0000
      Z                 -1.0000     5.0000     6.0000

      FAILED: 1 problem.

      """,
  })
}

test "a path that has stopped isn't also said to be cut off" with scenarios {
  program = "%\nG0 X5\nG41\nG1 X20\n"
  expect_result("-", program, CommandResult {
    exit_code: 1,
    stderr: "line 3: unsupported code G41\n",
    stdout: """
      Lengths: mm. Feeds: mm/min. Arc tolerance: 0.01 mm.

        line  move    modes           to X       to Y       to Z     length       feed
              start                 0.0000     0.0000     0.0000
           2  rapid   XY mm abs     5.0000     0.0000     0.0000     5.0000

                       segments     length
      rapid                   1     5.0000
      cutting                 0     0.0000
      total                   1     5.0000

      overall extent        min        max       size
      X                  0.0000     5.0000     5.0000
      Y                  0.0000     0.0000     0.0000
      Z                  0.0000     0.0000     0.0000

      FAILED: 1 problem. The path and totals leave out everything from line 3 on.

      """,
  })
}

test "a file with no block fails the check" with scenarios {
  program = "%\n(nothing was posted)\n"
  expect_result("-", program, CommandResult {
    exit_code: 1,
    stderr: "line 2: {messages.no_blocks}\n",
    stdout: """
      Lengths: mm. Feeds: mm/min. Arc tolerance: 0.01 mm.

        line  move    modes           to X       to Y       to Z     length       feed
              start                 0.0000     0.0000     0.0000

                       segments     length
      rapid                   0     0.0000
      cutting                 0     0.0000
      total                   0     0.0000

      FAILED: 1 problem.

      """,
  })
}

test "an empty file fails on line 1, and a final line break doesn't add a line" with scenarios {
  with_tool(() => {
    (text, line) = each(("", 1), ("\u{feff}", 1), ("\n", 1), ("%\r\n\r\n", 2), ("%\n\n ", 3))
    write_file("empty.nc", text)
    result = run_command("empty.nc")
    expect result.exit_code == 1 and result.stdout.ends_with("FAILED: 1 problem.\n")
    expect result.stderr == "line {line}: {messages.no_blocks}\n"
  })
}

test "a block after the end stops the path" with scenarios {
  program = "%\nG0 Z5\nM30\nG1 Z-5 F100\n%\n"
  expect_result("-", program, CommandResult {
    exit_code: 1,
    stderr: "line 4: the program ended on line 3, so this would never run\n",
    stdout: """
      Lengths: mm. Feeds: mm/min. Arc tolerance: 0.01 mm.

        line  move    modes           to X       to Y       to Z     length       feed
              start                 0.0000     0.0000     0.0000
           2  rapid   XY mm abs     0.0000     0.0000     5.0000     5.0000

                       segments     length
      rapid                   1     5.0000
      cutting                 0     0.0000
      total                   1     5.0000

      overall extent        min        max       size
      X                  0.0000     0.0000     0.0000
      Y                  0.0000     0.0000     0.0000
      Z                  0.0000     5.0000     5.0000

      FAILED: 1 problem. The path and totals leave out everything from line 4 on.

      """,
  })
}
