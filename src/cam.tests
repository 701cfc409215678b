// All that's printed for programs that go home, set tool lengths and drill, as a CAM system's do.
import server/scenarios { CommandResult, run_command }
import ./main as command

fn expect_result(arguments: Str, program: Str, expected: CommandResult) {
  scenarios.run(command.main, autostart: false, () => {
    expect run_command(arguments, input: program) == expected
  })
}

test "a G28 with no home stops the path" with scenarios {
  program = """
    G0 X5
    G91 G28 Z0
    G90 G0 X10

    """
  expect_result("-", program, CommandResult {
    exit_code: 1,
    stderr: "line 2: G28 goes by machine zero, so give that with --home X,Y,Z\n",
    stdout: """
      Lengths: mm. Feeds: mm/min. Arc tolerance: 0.01 mm.

        line  move    modes           to X       to Y       to Z     length       feed
              start                 0.0000     0.0000     0.0000
           1  rapid   XY mm abs     5.0000     0.0000     0.0000     5.0000

                       segments     length
      rapid                   1     5.0000
      cutting                 0     0.0000
      total                   1     5.0000

      overall extent        min        max       size
      X                  0.0000     5.0000     5.0000
      Y                  0.0000     0.0000     0.0000
      Z                  0.0000     0.0000     0.0000

      FAILED: 1 problem. The path and totals leave out everything from line 2 on.

      """,
  })
}
