// The command line. This is the only module that reads files or prints.
import cli
import io
import ./report
import ./trial { Failure, Script }

// Counts the work, the longest chain and the peak memory of interview solutions.
data Options {
  // solve's arguments, which may use n (default: 'shuffle(range(n), 1)')
  input: Text?,
  input_file: cli.File?,  // a program whose input(n) returns an array of solve's arguments
  max_work: Size?,        // stop a run that needs more work than this
  command: Command,
} where input is none or input_file is none, "give --input or --input-file, but not both"

type Command =
  | run(file: cli.File, Run)  // print a solution's answer and costs for one input
  | costs                     // print the table that operations are charged from

data Run {
  size: Size = 8,  // the value of n
}

Options is cli.Cli { input as "-i --input ARGUMENTS", command as "COMMAND" }
Run is cli.Cli { size as "-n --size" }

const default_input = "shuffle(range(n), 1)"

fn read_solution(file: cli.File) -> Script {
  trial.load_solution(file.text(), io.read_text(file.path()))
}

fn read_input(options: Options) -> Script {
  if options.input_file is some(file) {
    return trial.load_input_file(file.text(), io.read_text(file.path()))
  }

  trial.load_arguments(options.input else default_input)
}

// What a command has to say. It may have a report even though it failed.
data Response { report: Text, failure: Failure? = none }

fn respond(options: Options) -> Response {
  max_work: Int = options.max_work else Int.max_value()
  match options.command {
    :run(file, run) => {
      outcome = trial.run(read_solution(file), read_input(options), run.size, max_work)
      Response { report: report.one_run(outcome) }
    }
    :costs => Response { report: report.cost_table() }
  }
}

fn main() -> u8 {
  options = cli.read<Options>("workspan") catch e { return cli.report(e) }
  response = respond(options) catch e {
    match e {
      Failure(failure) => Response { report: "", failure }
      io.Error(reason) => return io.report(2, "workspan: {reason}")
    }
  }

  io.write_stdout(response.report) catch e { return io.report(3, "workspan: output was lost: {e}") }
  failure = response.failure else return 0
  io.print_error(failure.message)
  1
}
