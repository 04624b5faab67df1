// Runs the real main on a simulated machine, for the tests in this folder.
import server/scenarios { CommandResult, run_command, write_file }
import ../main

// Each file is a name and its text. Every call gets a new machine.
pub fn workspan(arguments: Str, files: [(Str, Str)] = []) -> CommandResult {
  var result = CommandResult {}
  scenarios.run(main.main, autostart: false, () => {
    for (name, text) in files { write_file(name, text) }
    result = run_command(arguments)
  })

  result
}

// Saves the source as solution.ws, and any input program as input.ws.
fn on_solution(command: Str, source: Str, options: Str, input: Str?) -> CommandResult {
  arguments = "{command} solution.ws {options}"
  program = input else return workspan(arguments, [("solution.ws", source)])
  workspan("{arguments} --input-file input.ws", [("solution.ws", source), ("input.ws", program)])
}

pub fn run(source: Str, options: Str = "", input: Str? = none) -> CommandResult {
  on_solution("run", source, options, input)
}

pub fn measure(source: Str, options: Str = "", input: Str? = none) -> CommandResult {
  on_solution("measure", source, options, input)
}

pub fn graph(source: Str, options: Str = "") -> CommandResult {
  on_solution("graph", source, options, input: none)
}

// Each solution is a file's name and its source.
pub fn compare(solutions: [(Str, Str)], options: Str = "") -> CommandResult {
  workspan("compare {solutions.map(((name, _)) => name).join(" ")} {options}", solutions)
}

// What a command gives when it succeeds with this report and no notes.
pub fn printed(report: Str) -> CommandResult { CommandResult { stdout: report } }

// What it gives when it fails with this message, after any report.
pub fn failed(message: Str, report: Str = "") -> CommandResult {
  CommandResult { exit_code: 1, stdout: report, stderr: "{message}\n" }
}
