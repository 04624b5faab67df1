// Runs a solution on an input of one size. The input is made by a program in the same language,
// which is run first and isn't charged to the solution.
import printf
import ./answers
import ./code { Program }
import ./compiler
import ./heap { Heap }
import ./lexer { Mistake }
import ./machine { OutOfWork, Outcome }
import ./values { Value }

// A compiled file, and the function that a run of it starts with.
pub data Script { name: Text, lines: List<Text>, program: Program, entry: Size }

// A run that finished.
pub data Trial {
  outcome: Outcome,
  was_given_changeable: Bool,  // One of the arguments was an array or a map.
  is_in_place: Bool,           // The answer was left in those, and not returned.
}

pub fn Trial.has_same_answer(self, other: Trial) -> Bool {
  answers.are_same(@outcome.heap, @outcome.answer, other.outcome.heap, other.outcome.answer)
}

// Why there's no result. The message is ready for a terminal.
pub data Failure { message: Text, is_out_of_work: Bool = false }

pub fn load_solution(name: Str, source: Str) -> Script { load(name, source, entry: "solve") }

// The file's `input(n)` returns an array of the solution's arguments.
pub fn load_input_file(name: Str, source: Str) -> Script {
  script = load(name, source, entry: "input")
  script.check_arguments(1)
  script
}

// The text is the solution's arguments, as they would be written in a call, and may use `n`.
pub fn load_arguments(text: Str) -> Script {
  name = "--input"
  lines = lines_of(text)
  program = compiler.compile_arguments(text) catch mistake { fail explain(name, lines, mistake) }
  Script { name, lines, program, entry: 0 }
}

fn load(name: Str, source: Str, entry: Str) -> Script {
  shown_name = printf.replace_control_chars(name)
  lines = lines_of(source)
  program = compiler.compile(source) catch mistake { fail explain(shown_name, lines, mistake) }
  index = program.find(entry)
    else fail Failure { message: "{shown_name}: there's no function called `{entry}`" }
  Script { name: shown_name, lines, program, entry: index }
}

// The candidate wrote these, and the interviewer's terminal will show them.
fn lines_of(source: Str) -> List<Text> {
  source.lines().map(line => printf.replace_control_chars(line.trim().replace("\t", " ")))
}

pub fn run(
  solution: Script,
  input: Script,
  size: Size,
  max_work: Int,
  wants_graph: Bool = false,
) -> Trial {
  var made = input.call(Heap(), [:number(size)], max_work, wants_graph: false)
  :array(array) = made.answer else {
    message =
      "`input` has to return an array of arguments, but returned {made.answer.description()}"
    fail input.explain(Mistake { line: input.entry_line(), message })
  }

  arguments = copy made.heap.items(array)
  solution.check_arguments(arguments.size)
  var outcome = solution.call(take made.heap, arguments, max_work, wants_graph)
  changeable = arguments.filter(argument => argument is :array(_) | :map(_))
  was_given_changeable = not changeable.is_empty()
  is_in_place =
    was_given_changeable and not solution.program.functions[solution.entry].has_return_value
  if is_in_place { gather_in_place(edit outcome, changeable) }
  Trial { outcome, was_given_changeable, is_in_place }
}

// Makes the answer the array or map that the caller passed, or an array of them if there are
// several.
fn gather_in_place(edit outcome: Outcome, changeable: [Value]) {
  // This costs the solution nothing.
  claim identical(outcome.meter, old outcome.meter)
  claim outcome.peak_words == old outcome.peak_words
  claim outcome.input_words == old outcome.input_words

  outcome.answer = if changeable is [only] { only } else { outcome.heap.new_array(changeable) }
}

fn Script.call(
  self,
  take heap: Heap,
  arguments: [Value],
  max_work: Int,
  wants_graph: Bool,
) -> Outcome {
  machine.run(@program, @entry, heap, arguments, max_work, wants_graph) catch stop {
    fail match stop {
      Mistake(mistake) => @explain(mistake)
      OutOfWork(out) => {
        message = "stopped, as the work would pass {out.max_work.with_commas()}"
        Failure { ..@explain(Mistake { line: out.line, message }), is_out_of_work: true }
      }
    }
  }
}

fn Script.check_arguments(self, given: Size) {
  function = @program.functions[@entry]
  compiler.check_argument_count(
    function.name, function.parameters, given, function.line,
  ) catch mistake {
    fail @explain(mistake)
  }
}

fn Script.entry_line(self) -> Size { @program.functions[@entry].line }
fn Script.explain(self, mistake: Mistake) -> Failure { explain(@name, @lines, mistake) }

fn explain(name: Str, lines: [Text], mistake: Mistake) -> Failure {
  var message = "{name}:{mistake.line}: {printf.replace_control_chars(mistake.message)}"
  if lines.get(mistake.line - 1) is some(line) and not line.is_empty() {
    message.add("\n    {line}")
  }

  Failure { message }
}
