// Helpers for the tests that run the real main on a simulated machine.
import server/scenarios { CommandResult, run_command }

pub fn try_dmd(arguments: Str) -> CommandResult { run_command("--state state {arguments}") }

// Runs a command that has to succeed, and returns what it printed.
pub fn dmd(arguments: Str) -> Text {
  result = try_dmd(arguments)
  expect (result.exit_code, result.stderr) == (0, "")
  result.stdout
}

pub fn refused(reason: Str) -> CommandResult {
  CommandResult { exit_code: 1, stderr: "dmd: {reason}\n" }
}
