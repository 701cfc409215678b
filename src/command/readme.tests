// Runs the examples that README.md gives, and the limits that it warns of.
import server/scenarios { run_command, write_file }
import ../messages
import ./tool { with_tool }

const plate: [u8] = embed "../../examples/plate.nc"
const bracket: [u8] = embed "../../examples/bracket.nc"

test "the README's example passes" with scenarios {
  with_tool(() => {
    write_file("plate.nc", plate)
    result = run_command("plate.nc")
    expect result.exit_code == 0
    expect result.stdout.contains("total                   6   123.8159\n")
  })
}

test "the README's CAM program passes, but only with a home" with scenarios {
  with_tool(() => {
    write_file("bracket.nc", bracket)
    result = run_command("bracket.nc --home -300,-200,6in")
    expect result.exit_code == 0
    expect result.stdout.contains("total                  14   835.1298\n")
    expect run_command("bracket.nc").stderr == "line 4: {messages.no_home("G28")}\n"
  })
}

test "the doubtful programs that the README gives as limits pass" with scenarios {
  with_tool(() => {
    program = each(
      "G2 X0.001 Y0.0004 I50 F100",
      "G0 X10 Y10\nG20 G2 X0.3937 Y0.3937 R-1 F1",
      "G49\nT1 M6\nG91 G1 Z-5 F100",
      "%\nG0 Z5\nM2",
      "G1 X10 F0.001",
      "S0 M3\nG0 Z10\nG84 X5 Z-4 R2 F100",
      "%\nG1 Z-5 F100\n(50% stepover)\nG0 Z5\nM30\n%",
      "G2 X1 I0.497 F10",
    )
    expect run_command("-", input: program).exit_code == 0
  })
}
