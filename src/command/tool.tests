// Runs the real main on a simulated machine.
import server/scenarios { CommandResult, run_command }
import ../main as command

pub fn with_tool(scene: fn()) { scenarios.run(command.main, autostart: false, scene) }

// Compares the exit code and all that's printed, when `program` is on standard input.
pub fn expect_result(arguments: Str, program: Str, expected: CommandResult) {
  with_tool(() => { expect run_command(arguments, input: program) == expected })
}
