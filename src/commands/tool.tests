// Runs the real main on a simulated machine, for the tests in this folder.
import server/scenarios { CommandResult, run_command, write_file }
import ../main

// Each file is a name and its text. Every call gets a new machine.
pub fn workspan(arguments: Str, files: [(Str, Str)] = []) -> CommandResult {
  var result = CommandResult {}
  scenarios.run(main.main, autostart: false, () => {
    for (name, text) in files { write_file(name, text) }
    result = run_command(arguments)
  })

  result
}

// Each solution is a file's name and its source. Any input program is saved as input.ws.
fn on_solutions(command: Str, solutions: [(Str, Str)], options: Str, input: Str?) -> CommandResult {
  arguments = "{command} {solutions.map(((name, _)) => name).join(" ")} {options}"
  program = input else return workspan(arguments, solutions)
  workspan("{arguments} --input-file input.ws", solutions + [("input.ws", program)])
}

pub fn run(source: Str, options: Str = "", input: Str? = none) -> CommandResult {
  on_solutions("run", [("solution.ws", source)], options, input)
}

pub fn measure(source: Str, options: Str = "", input: Str? = none) -> CommandResult {
  on_solutions("measure", [("solution.ws", source)], options, input)
}

pub fn graph(source: Str, options: Str = "") -> CommandResult {
  on_solutions("graph", [("solution.ws", source)], options, input: none)
}

pub fn compare(solutions: [(Str, Str)], options: Str = "", input: Str? = none) -> CommandResult {
  on_solutions("compare", solutions, options, input)
}

// What a command gives when it succeeds with this report and no notes.
pub fn printed(report: Str) -> CommandResult { CommandResult { stdout: report } }

// What it gives when it fails with this message, after any report.
pub fn failed(message: Str, report: Str = "") -> CommandResult {
  CommandResult { exit_code: 1, stdout: report, stderr: "{message}\n" }
}
