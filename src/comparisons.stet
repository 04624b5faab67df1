// Measures solutions side by side, and checks their answers against each other.
import ./plans { InputSize, Plan, Step }
import ./study { Stop, Study }
import ./trial { Script, Trial }

// Two solutions, by their places in the list, whose answers differ at a size.
pub data Disagreement { size: InputSize, first: Int, second: Int }

// The studies are just what `measure` gives. So a failure at a size that was only run to check the
// answer is kept apart from them.
pub data Comparison {
  studies: List<Study>,
  failed_checks: List<Stop>,
  disagreements: List<Disagreement>,  // Each pair's at its smallest size, in order of size.
  only_nil: List<Text>,  // The names of the solutions that never gave an answer worth checking.
}

pub fn Comparison.has_failed(self) -> Bool {
  @studies.any(study => study.has_failed())
    or not @failed_checks.is_empty()
    or not @disagreements.is_empty()
    or not @only_nil.is_empty()
}

// A solution that's being compared.
data Entrant {
  study: Study,
  failed_check: Stop? = none,

  // Whether each of these was so at any size that it finished, with a row or without.
  was_given_changeable: Bool = false,
  has_answered: Bool = false,  // Its answer wasn't nil, as one that's left in place never is.
}

// Its real answer may be in an array or a map that it was given, where nothing looks.
fn Entrant.is_only_nil(self) -> Bool { @was_given_changeable and not @has_answered }

// All of the solutions run one size before any runs the next, so that answers needn't be kept.
pub fn compare(solutions: [Script], input: Script, plan: Plan) -> Comparison {
  var entrants = solutions.map(solution => Entrant { study: Study { solution } })
  var disagreements = List<Disagreement>()
  for step in plan.steps {
    disagreements.append(run_step(edit entrants, step, input, plan))
  }

  Comparison {
    studies: entrants.map(entrant => entrant.study),
    failed_checks: entrants.filter_map(entrant => entrant.failed_check),
    disagreements: smallest_for_each_pair(disagreements),
    only_nil: entrants
      .filter(entrant => entrant.is_only_nil())
      .map(entrant => entrant.study.solution.name),
  }
}

// Each solution gets its own copy of the input, and its answer is checked against that of the first
// to finish.
fn run_step(edit entrants: [Entrant], step: Step, input: Script, plan: Plan) -> List<Disagreement> {
  var reference: (Int, Trial)? = none, disagreements = List<Disagreement>()
  for index in 0..entrants.size {
    finished = entrants[index].run(step, input, plan) else continue
    if reference is some((first, known)) {
      if known.has_same_answer(finished) { continue }
      disagreements.push(Disagreement { size: step.size, first, second: index })
    } else {
      reference = (index, finished)
    }
  }

  disagreements
}

fn smallest_for_each_pair(disagreements: [Disagreement]) -> List<Disagreement> {
  var smallest = Map<(Int, Int), Disagreement>()
  for each in disagreements.sorted_by(each => each.size) {
    _ = smallest.get_or_insert((each.first, each.second), each)
  }

  smallest.values()
}

// Returns none if the solution has no answer at this size. Powers of two hide slips at odd sizes,
// so a size that gets no row is still run, as a check.
fn Entrant.run(edit self, step: Step, input: Script, plan: Plan) -> Trial? {
  attempt = if @study.wants_row(step) {
    @study.add_row(step.size, input, plan)
  } else {
    @check(step.size, input, plan)
  }

  finished = try attempt
  if finished.was_given_changeable { @was_given_changeable = true }
  if finished.outcome.answer is not :nil { @has_answered = true }
  attempt
}

// Runs a size just for its answer. One that's too costly is skipped, and larger ones are still run.
fn Entrant.check(edit self, size: InputSize, input: Script, plan: Plan) -> Trial? {
  // A check adds no row, drops none, and changes no figure.
  claim identical(@study, old @study)

  if @study.has_stopped_by(size) or @failed_check is not none { return none }
  trial.run(@study.solution, input, size, plan.max_work) catch failure {
    if not failure.is_out_of_work { @failed_check = Stop { size, failure, is_left_off: false } }
    return none
  }
}
