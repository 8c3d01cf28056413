// Helpers for the tests in end_to_end/, which run the real main on a simulated machine.
import server/scenarios { CommandResult, run_command, write_file }

pub fn with_tool(scene: fn()) { scenarios.run(main, autostart: false, scene) }

pub fn ordercode(arguments: Str) -> CommandResult { run_command("--today 2027-01-07 {arguments}") }

pub fn explain_with(orders: Str, arguments: Str) -> CommandResult {
  write_file("orders.txt", orders)
  ordercode("explain {arguments} --orders orders.txt")
}

pub fn printed(exit_code: Int, lines: Str) -> CommandResult {
  CommandResult { exit_code, stdout: "{lines}\n" }
}

// What `--brief` gives when nothing matches.
pub fn unmatched(reason: Str) -> CommandResult {
  CommandResult { exit_code: 1, stderr: "{reason}\n" }
}

pub fn refused(message: Str) -> CommandResult {
  CommandResult { exit_code: 2, stderr: "ordercode: {message}\n" }
}
