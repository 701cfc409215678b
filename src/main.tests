// These tests run the real main on a simulated machine.
import server/scenarios { CommandResult, run_command, start_command, write_file }
import ./command/tool { with_tool }
import ./messages

fn with_part_file(scene: fn()) {
  with_tool(() => {
    write_file("part.nc", "G0 X25.4\n")
    scene()
  })
}

test "the report has each segment's line, modes, end and length, and the totals" with scenarios {
  with_tool(() => {
    result = run_command("-", input: "%\r\nG0 X3 Y4\r\nG1 Z-2 F50\r\nG20 G91 G18 X1 F10\r\nM30")
    expect result == CommandResult {
      stdout: """
        Lengths: mm. Feeds: mm/min. Arc tolerance: 0.01 mm.

          line  move    modes           to X       to Y       to Z     length       feed
                start                 0.0000     0.0000     0.0000
             2  rapid   XY mm abs     3.0000     4.0000     0.0000     5.0000
             3  line    XY mm abs     3.0000     4.0000    -2.0000     2.0000      50.00
             4  line    ZX in inc    28.4000     4.0000    -2.0000    25.4000     254.00

                         segments     length
        rapid                   1     5.0000
        cutting                 2    27.4000
        total                   3    32.4000

        overall extent        min        max       size
        X                  0.0000    28.4000    28.4000
        Y                  0.0000     4.0000     4.0000
        Z                 -2.0000     0.0000     2.0000

        cutting extent        min        max       size
        X                  3.0000    28.4000    25.4000
        Y                  4.0000     4.0000     0.0000
        Z                 -2.0000     0.0000     2.0000

        OK: no problems found.

        """,
    }
  })
}

test "the report's units don't change how the program is read" with scenarios {
  with_part_file(() => {
    result = run_command("part.nc --report-units inch")
    expect result.stdout.starts_with("Lengths: in. Feeds: in/min.")
    expect result.stdout.contains("rapid   XY mm abs    1.00000    0.00000    0.00000    1.00000\n")
  })
}

test "a length that's halfway between two last places rounds as a position does" with scenarios {
  with_tool(() => {
    // A thirty-second of an inch is 0.79375 mm.
    result = run_command("-", input: "G20 G0 X0.03125")
    expect result.stdout.contains("XY in abs     0.7938     0.0000     0.0000     0.7938\n")
    expect result.stdout.contains("total                   1     0.7938\n")
  })
}

test "an unsupported code fails the check, and the report says what's left out" with scenarios {
  with_tool(() => {
    result = run_command("-", input: "G0 X1\nG30 Z0\nX77\nM98\n")
    expect result.exit_code == 1
    expect result.stderr == "line 2: unsupported code G30\nline 4: unsupported code M98\n"
    expect not result.stdout.contains("77")
    expect result.stdout.ends_with(
      "FAILED: 2 problems. The path and totals leave out everything from line 2 on.\n"
    )
  })
}

test "a program that can't be checked exits with 2" with scenarios {
  with_part_file(() => {
    expect run_command("x")
      == CommandResult { exit_code: 2, stderr: "toolpath: \"x\": no such file or folder\n" }
    expect run_command(each("", "part.nc -u cm", "part.nc -t -1", "part.nc -t 1cm")).exit_code == 2
  })
}

test "a reader that goes away ends the tool with 141" with scenarios {
  with_part_file(() => {
    process = start_command("part.nc")
    process.close_output()
    expect process.wait_for_exit(1m) == 141
  })
}

test "an arc's row has its center, radius and sweep, and a rejected one is marked" with scenarios {
  with_tool(() => {
    result = run_command("-", input: "G2 X10.004 I5 F90\nG3 X20 I1")
    expect result.exit_code == 1
    expect result.stdout.lines()[4..7] == [
      "     1  arc cw  XY mm abs    10.0040     0.0000     0.0000    15.7142      90.00",
      "          center X5.0000 Y0.0000, radius 5.0000 to 5.0040, sweep 180.000 degrees",
      "     2  arc ccw XY mm abs    20.0000     0.0000     0.0000   REJECTED      90.00",
    ]
    expect result.stdout.ends_with("FAILED: 1 problem. The totals leave out 1 rejected arc.\n")
    expect result.stderr.starts_with(
      "line 2: arc rejected: start radius 1.0000 mm and end radius 8.9960"
    )
  })
}

test "the user's tolerance decides, in either unit, whatever the program's units" with scenarios {
  with_tool(() => {
    // The radii differ by a thousandth of an inch.
    program = each("G2 X10.0254 I5 F9", "G20 G2 X2.001 I1 F9")
    for (options, exit_code) in [
      ("", 1),
      ("-t 0.0254", 0),
      ("-t 0.02539999mm", 1),
      ("--tolerance 0.001in", 0),
      ("--tolerance 0.00099999in", 1),
      ("-u inch -t 0.001", 1),
    ] {
      expect run_command("- {options}".trim(), input: program).exit_code == u8(exit_code)
    }
  })
}

const plate: [u8] = embed "../examples/plate.nc"
const bracket: [u8] = embed "../examples/bracket.nc"

test "the README's CAM program passes, but only with a home" with scenarios {
  with_tool(() => {
    write_file("bracket.nc", bracket)
    result = run_command("bracket.nc --home -300,-200,6in")
    expect result.exit_code == 0
    expect result.stdout.contains("total                  14   835.1298\n")
    expect run_command("bracket.nc").stderr == "line 4: {messages.no_home("G28")}\n"
  })
}

test "the README's example passes" with scenarios {
  with_tool(() => {
    write_file("plate.nc", plate)
    result = run_command("plate.nc")
    expect result.exit_code == 0
    expect result.stdout.contains("total                   6   123.8159\n")
  })
}

test "the tolerance doesn't change a step, and radii that disagree come first" with scenarios {
  with_tool(() => {
    for (tolerance, program, message) in [
      ("5", "G3 X0.0005 Y0.0005 J5 F9", "line 1: arc rejected: it may be a full circle"),
      ("0.0001", "G3 X0.0005 J5 F9", "line 1: arc rejected: it may be a full circle"),
      ("0.0001", "G3 X0.0005 Y0.0005 J5 F9", "line 1: arc rejected: start radius 5.0000 mm"),
    ] {
      expect run_command("- -t {tolerance}", input: program).stderr.starts_with(message)
    }

    expect run_command("- -t 5", input: "G3 X0.001 J5 F9").exit_code == 0
  })
}

test "an empty file fails on line 1, and a final line break doesn't add a line" with scenarios {
  with_tool(() => {
    (text, line) = each(("", 1), ("\u{feff}", 1), ("\n", 1), ("%\r\n\r\n", 2), ("%\n\n ", 3))
    write_file("empty.nc", text)
    result = run_command("empty.nc")
    expect result.exit_code == 1 and result.stdout.ends_with("FAILED: 1 problem.\n")
    expect result.stderr == "line {line}: {messages.no_blocks}\n"
  })
}

test "the cutter starts at home, which is shown in the report's units" with scenarios {
  with_part_file(() => {
    result = run_command("part.nc -u inch {each("--home ", "--home=")}-25.4,0mm,0in")
    expect result.stdout.lines()[3..5] == [
      "        start               -1.00000    0.00000    0.00000",
      "     1  rapid   XY mm abs    1.00000    0.00000    0.00000    2.00000",
    ]
  })
}

test "a home that isn't three lengths exits with 2" with scenarios {
  with_part_file(() => {
    result = run_command("part.nc --home{each("", " 1,2", " -1,2,3,4", " 1,2,3cm", "=")}")
    expect result.exit_code == 2 and result.stdout == "" and result.stderr.contains("--home")
  })
}

test "the doubtful programs that the README gives as limits pass" with scenarios {
  with_tool(() => {
    program = each(
      "G2 X0.001 Y0.0004 I50 F100",
      "G0 X10 Y10\nG20 G2 X0.3937 Y0.3937 R-1 F1",
      "G49\nT1 M6\nG91 G1 Z-5 F100",
      "%\nG0 Z5\nM2",
      "G1 X10 F0.001",
      "S0 M3\nG0 Z10\nG84 X5 Z-4 R2 F100",
      "%\nG1 Z-5 F100\n(50% stepover)\nG0 Z5\nM30\n%",
      "G2 X1 I0.497 F10",
    )
    expect run_command("-", input: program).exit_code == 0
  })
}
