// The command line. This is the only module that reads files or prints.
import cli
import io
import ./comparisons
import ./plans { InputSize, Plan }
import ./report
import ./study
import ./trial { Failure, Script }

// Counts the work, the longest chain and the peak memory of interview solutions.
// Without --sizes, measure and compare run n = 1, 2, 4 and so on up to 4096, or until it's too
// costly. A solution that's left off after one to five sizes gets those in between too.
// compare also checks the answers at every n from 1 to 31 that's below where a solution stopped.
data Options {
  // solve's arguments, which may use n (default: 'shuffle(range(n), 1)')
  input: Text?,
  input_file: cli.File?,  // a program whose input(n) returns an array of solve's arguments
  max_work: Size?,        // stop a run that needs more work than this
  command: Command,
} where input is none or input_file is none, "give --input or --input-file, but not both"

type Command =
  | run(file: cli.File, Run)            // print a solution's answer and costs for one input
  | measure(file: cli.File, Measure)    // show how a solution's costs grow with its input
  | compare(files: Solutions, Compare)  // measure solutions side by side, and check that they agree
  | graph(file: cli.File, Graph)        // print which steps wait for which, for one input
  | costs                               // print the table that operations are charged from

data Run {
  size: Size = 8,  // the value of n
}

data Measure {
  // values of n, as in 10,20,40,80 (default: 1, 2, 4 and so on up to 4096, and the sizes in between
  // for a solution that's left off after one to five of those)
  sizes: Sizes?,
  lines: Size = 5,  // how many of the fastest growing lines to show
}

data Compare {
  // values of n, as in 10,20,40,80 (default: 1, 2, 4 and so on up to 4096, and the sizes in between
  // for a solution that's left off after one to five of those, with answers also checked at every n
  // from 1 to 31)
  sizes: Sizes?,
}

data Graph {
  size: Size = 4,  // the value of n
  dot: Bool,       // write it for Graphviz
}

type Solutions = List<cli.File> where it.size >= 2, "needs two or more solutions"

type Sizes { values: List<InputSize> }

Sizes is Shown {
  fn text(self) -> Text { @values.map(size => "{size}").join(",") }
}

Sizes is FromText {
  misfit = "has to be whole numbers from 1 up, with commas between them and no leading zeros, so write 1024 and not 1,024"

  fn read(text: Str) -> Sizes? {
    var values = List<InputSize>()
    for word in text.split(',') {
      // A leading zero most likely comes from a number that was copied with its commas.
      if word.trim().trim_prefix("+").starts_with("0") { return none }
      values.push(try InputSize.of(try word.trim().to_int()))
    }

    Sizes { values }
  }
}

Options is cli.Cli { input as "-i --input ARGUMENTS", command as "COMMAND" }
Run is cli.Cli { size as "-n --size" }
Measure is cli.Cli { sizes as "--sizes LIST" }
Compare is cli.Cli { sizes as "--sizes LIST" }
Graph is cli.Cli { size as "-n --size" }

const default_input = "shuffle(range(n), 1)"

fn read_solution(file: cli.File) -> Script {
  trial.load_solution(file.text(), io.read_text(file.path()))
}

fn read_input(options: Options) -> Script {
  if options.input_file is some(file) {
    return trial.load_input_file(file.text(), io.read_text(file.path()))
  }

  trial.load_arguments(options.input else default_input)
}

fn plan_of(options: Options, sizes: Sizes?) -> Plan {
  plans.plan(if sizes is some(given) { given.values } else { [] }, options.max_work)
}

// What a command has to say. The notes are for standard error, and a failure may have a report.
data Response { report: Text, notes: List<Text> = [], has_failed: Bool = false }

// This can't reach a clock or a source of randomness, so the report depends on the command line and
// the files alone.
fn respond(options: Options) -> Response uses files.read {
  max_work: Int = options.max_work else Int.max_value()
  match options.command {
    :run(file, run) => {
      finished = trial.run(read_solution(file), read_input(options), run.size, max_work)
      Response { report: report.one_run(finished) }
    }
    :measure(file, measure) => {
      found =
        study.measure(read_solution(file), read_input(options), plan_of(options, measure.sizes))
      Response {
        report: report.measurements(found, measure.lines),
        notes: report.study_notes(found),
        has_failed: found.has_failed(),
      }
    }
    :compare(files, compare) => {
      solutions = files.map(file => read_solution(file))
      found = comparisons.compare(solutions, read_input(options), plan_of(options, compare.sizes))
      Response {
        report: report.comparison(found.studies),
        notes: report.comparison_notes(found),
        has_failed: found.has_failed(),
      }
    }
    :graph(file, wanted) => {
      finished = trial.run(
        read_solution(file),
        read_input(options),
        wanted.size,
        max_work,
        wants_graph: true,
      )
      graph = finished.outcome.graph else panic("a graph was asked for")
      Response {
        report: if wanted.dot { report.graph_dot(graph) } else { report.graph_table(graph) },
      }
    }
    :costs => Response { report: report.cost_table() }
  }
}

fn main() -> u8 {
  options = cli.read<Options>("workspan") catch e { return cli.report(e) }
  response = respond(options) catch e {
    match e {
      Failure(failure) => Response { report: "", notes: [failure.message], has_failed: true }
      io.Error(reason) => return io.report(2, "workspan: {reason}")
    }
  }

  io.with_stdout(add => add(response.report)) catch e {
    return io.report(3, "workspan: output was lost: {e}")
  }

  for note in response.notes { io.print_error(note) }
  if response.has_failed { 1 } else { 0 }
}
