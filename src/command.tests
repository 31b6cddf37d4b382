// Runs the real main on a simulated machine, for the tests of the whole command.
import server/scenarios { CommandResult, run_command }
import ./helpers { eight_bit_bounds }
import ./main

pub fn with_tool(scene: fn()) { scenarios.run(main.main, autostart: false, scene) }

// Gives the command a file of these records, which start on its second line.
pub fn run_on(arguments: Str, records: Str) -> CommandResult {
  run_command(arguments, input: "{eight_bit_bounds}\n{records}")
}

pub fn printed(lines: Str, exit_code: u8 = 0) -> CommandResult {
  CommandResult { exit_code, stdout: "{lines}\n" }
}

pub fn refused(exit_code: u8, message: Str) -> CommandResult {
  CommandResult { exit_code, stderr: "padbounds: {message}\n" }
}

pub fn no_repair(reason: Str) -> CommandResult { refused(1, "found no repair: {reason}") }
