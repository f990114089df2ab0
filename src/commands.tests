// Runs the real main on a simulated machine. A test that uses these needs `with scenarios`.
import server/scenarios { CommandResult, run_command }
import ./main

pub fn run(arguments: Str, files: [(Str, Text)] = [], input: [u8] = []) -> CommandResult {
  var ended = CommandResult {}
  scenarios.run(main.main, autostart: false, () => {
    for (name, contents) in files { scenarios.write_file(name, contents) }
    ended = run_command(arguments, input)
  })

  ended
}

// Checks a pattern that's given as standard input.
pub fn run_on(pattern: Str) -> CommandResult { run("-", input: pattern) }

pub fn run_with_export(pattern: Str, exported: Str, options: Str = "") -> CommandResult {
  files = [("pattern.seams", Text(pattern)), ("band.dxf", Text(exported))]
  run("pattern.seams --dxf band.dxf {options}", files)
}

// How a run ends if it prints these lines, and nothing else.
pub fn printed(exit_code: u8, lines: [Str]) -> CommandResult {
  CommandResult { exit_code, stdout: lines.map(line => "{line}\n").join("") }
}

// How a run ends if it refuses its input. The message starts with the file's name.
pub fn refused(message: Str) -> CommandResult {
  CommandResult { exit_code: 2, stderr: "seams: {message}\n" }
}
