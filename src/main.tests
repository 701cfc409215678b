// The command's options, exit codes and layout. Its other tests are in command/, by subject.
import server/scenarios { CommandResult, run_command, start_command, write_file }
import ./command/tool { expect_result, with_tool }

fn with_part_file(scene: fn()) {
  with_tool(() => {
    write_file("part.nc", "G0 X25.4\n")
    scene()
  })
}

test "the report has each segment's line, modes, end and length, and the totals" with scenarios {
  with_tool(() => {
    result = run_command("-", input: "%\r\nG0 X3 Y4\r\nG1 Z-2 F50\r\nG20 G91 G18 X1 F10\r\nM30")
    expect result == CommandResult {
      stdout: """
        Lengths: mm. Feeds: mm/min. Arc tolerance: 0.01 mm.

          line  move    modes           to X       to Y       to Z     length       feed
                start                 0.0000     0.0000     0.0000
             2  rapid   XY mm abs     3.0000     4.0000     0.0000     5.0000
             3  line    XY mm abs     3.0000     4.0000    -2.0000     2.0000      50.00
             4  line    ZX in inc    28.4000     4.0000    -2.0000    25.4000     254.00

                         segments     length
        rapid                   1     5.0000
        cutting                 2    27.4000
        total                   3    32.4000

        overall extent        min        max       size
        X                  0.0000    28.4000    28.4000
        Y                  0.0000     4.0000     4.0000
        Z                 -2.0000     0.0000     2.0000

        cutting extent        min        max       size
        X                  3.0000    28.4000    25.4000
        Y                  4.0000     4.0000     0.0000
        Z                 -2.0000     0.0000     2.0000

        OK: no problems found.

        """,
    }
  })
}

test "the report's units don't change how the program is read" with scenarios {
  with_part_file(() => {
    result = run_command("part.nc --report-units inch")
    expect result.stdout.starts_with("Lengths: in. Feeds: in/min.")
    expect result.stdout.contains("rapid   XY mm abs    1.00000    0.00000    0.00000    1.00000\n")
  })
}

test "a length that's halfway between two last places rounds as a position does" with scenarios {
  with_tool(() => {
    // A thirty-second of an inch is 0.79375 mm.
    result = run_command("-", input: "G20 G0 X0.03125")
    expect result.stdout.contains("XY in abs     0.7938     0.0000     0.0000     0.7938\n")
    expect result.stdout.contains("total                   1     0.7938\n")
  })
}

test "an unsupported code fails the check, and the report says what's left out" with scenarios {
  with_tool(() => {
    result = run_command("-", input: "G0 X1\nG30 Z0\nX77\nM98\n")
    expect result.exit_code == 1
    expect result.stderr == "line 2: unsupported code G30\nline 4: unsupported code M98\n"
    expect not result.stdout.contains("77")
    expect result.stdout.ends_with(
      "FAILED: 2 problems. The path and totals leave out everything from line 2 on.\n"
    )
  })
}

test "a program that can't be checked exits with 2" with scenarios {
  with_part_file(() => {
    expect run_command("x")
      == CommandResult { exit_code: 2, stderr: "toolpath: \"x\": no such file or folder\n" }
    expect run_command(each("", "part.nc -u cm", "part.nc -t -1", "part.nc -t 1cm")).exit_code == 2
  })
}

test "a reader that goes away ends the tool with 141" with scenarios {
  with_part_file(() => {
    process = start_command("part.nc")
    process.close_output()
    expect process.wait_for_exit(1m) == 141
  })
}

test "the cutter starts at home, which is shown in the report's units" with scenarios {
  with_part_file(() => {
    result = run_command("part.nc -u inch {each("--home ", "--home=")}-25.4,0mm,0in")
    expect result.stdout.lines()[3..5] == [
      "        start               -1.00000    0.00000    0.00000",
      "     1  rapid   XY mm abs    1.00000    0.00000    0.00000    2.00000",
    ]
  })
}

test "a tolerance that isn't a length exits with 2" with scenarios {
  with_tool(() => {
    result = run_command("- -t 1cm", input: "G0 X1\n")
    expect result.exit_code == 2 and result.stdout == "" and result.stderr.contains("length")
  })
}

test "a home that isn't three lengths exits with 2" with scenarios {
  with_part_file(() => {
    result = run_command("part.nc --home{each("", " 1,2", " -1,2,3,4", " 1,2,3cm", "=")}")
    expect result.exit_code == 2 and result.stdout == "" and result.stderr.contains("--home")
  })
}

test "words after a block's semicolon stop the path, and a remark there doesn't" with scenarios {
  program = "g0 z5 ; clear the clamp\nG0 X1; G1 Z-5\nG0 X2\n"
  expect_result("-", program, CommandResult {
    exit_code: 1,
    stderr: "line 2: the words after ';' are a comment on some machines, and run on others\n",
    stdout: """
      Lengths: mm. Feeds: mm/min. Arc tolerance: 0.01 mm.

        line  move    modes           to X       to Y       to Z     length       feed
              start                 0.0000     0.0000     0.0000
           1  rapid   XY mm abs     0.0000     0.0000     5.0000     5.0000

                       segments     length
      rapid                   1     5.0000
      cutting                 0     0.0000
      total                   1     5.0000

      overall extent        min        max       size
      X                  0.0000     0.0000     0.0000
      Y                  0.0000     0.0000     0.0000
      Z                  0.0000     5.0000     5.0000

      FAILED: 1 problem. The path and totals leave out everything from line 2 on.

      """,
  })
}
