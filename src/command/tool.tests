// Runs the real main on a simulated machine, for the tests of the whole command.
import server/scenarios { CommandResult, run_command, start_command }
import ../main

// The schedule is in the .kiln file that the arguments name, or else on standard input.
pub fn run_kiln(arguments: Str, schedule: Str = "") -> CommandResult {
  var ran = CommandResult {}
  input = if file_in(arguments) is none { schedule } else { "" }
  with_tool(arguments, schedule, () => { ran = run_command(arguments, input: input) })
  ran
}

// The same for a file, but nothing can be written to standard output.
pub fn run_with_output_closed(arguments: Str, schedule: Str) -> CommandResult {
  var ran = CommandResult {}
  with_tool(arguments, schedule, () => {
    process = start_command(arguments)
    process.close_output()
    exit_code = process.wait_for_exit(1m) else panic("it ends")
    ran = CommandResult { exit_code, stderr: process.stderr() }
  })

  ran
}

pub fn printed(table: Str, warnings: Str = "") -> CommandResult {
  CommandResult { stdout: table, stderr: warnings }
}

pub fn rejected(message: Str) -> CommandResult { CommandResult { exit_code: 1, stderr: message } }

fn with_tool(arguments: Str, schedule: Str, scene: fn()) {
  var files = List<(Str, [u8])>()
  if file_in(arguments) is some(name) { files.push((name, schedule.bytes)) }
  scenarios.run(main.main, autostart: false, files: files, scene)
}

fn file_in(arguments: Str) -> Str? {
  arguments.words().first_where(word => word.ends_with(".kiln"))
}
