// Measures a solution across inputs of increasing size.
import ./answers
import ./growth { Growth, Point }
import ./machine { Outcome }
import ./plans { InputSize, Plan, Step }
import ./trial { Failure, Script }

pub table Measure | title: Str     | heading: Str {
  work            | "work"         | "Total work"
  chain           | "chain"        | "Longest chain"
  memory          | "peak memory"  | "Peak memory, in words"
  extra_memory    | "beyond input" | "Peak memory beyond the input, in words"
}

// The costs of one run.
pub data Row {
  size: InputSize,
  costs: List<Int>,
  work_by_line: List<Int>,
  chain_by_line: List<Int>,
}

pub fn Row.cost(self, measure: Measure) -> Int { @costs[Int(measure)] }

fn row_of(size: InputSize, outcome: Outcome) -> Row {
  // The lines' costs add up to the totals that are reported beside them.
  claim result.work_by_line.sum() == result.cost(:work) == outcome.meter.work
  claim result.chain_by_line.sum() == result.cost(:chain) == outcome.meter.chain

  costs = Measure.all.map(measure => match measure {
    :work => outcome.meter.work
    :chain => outcome.meter.chain
    :memory => outcome.peak_words
    :extra_memory => outcome.peak_words - outcome.input_words
  })

  Row {
    size,
    costs,
    work_by_line: outcome.meter.work_by_line,
    chain_by_line: outcome.meter.chain_by_line(),
  }
}

// The size at which a study ended early. A solution is left off, and hasn't failed, if it only ran
// out of work at a size of our choosing, and has a row to show.
pub data Stop { size: InputSize, failure: Failure, is_left_off: Bool }

// The rows are in order of size, and come before the stop.
pub data Study { solution: Script, rows: List<Row> = [], stop: Stop? = none }

pub fn measure(solution: Script, input: Script, plan: Plan) -> Study {
  var study = Study { solution }
  for step in plan.steps {
    if study.wants_row(step) { _ = study.add_row(step.size, input, plan) }
  }

  study
}

fn Study.wants_row(self, step: Step) -> Bool {
  not @has_stopped_by(step.size) and (not step.is_between or @is_left_off_early())
}

fn Study.is_left_off_early(self) -> Bool {
  @stop is some(stop) and stop.is_left_off and plans.is_early(stop.size)
}

// The first size at which two solutions gave different answers.
pub data Disagreement { size: InputSize, first: Text, second: Text }

// The studies are just what `measure` gives. So a failure at a size that was only run to check the
// answer is kept apart from them.
pub data Comparison {
  studies: List<Study>,
  failed_checks: List<Stop>,
  disagreements: List<Disagreement>,
  only_nil: List<Text>,  // The names of the solutions that never gave an answer worth checking.
}

// A solution that's being compared.
data Entrant {
  study: Study,
  failed_check: Stop? = none,

  // Whether each of these was so at any size that it finished, with a row or without.
  was_given_changeable: Bool = false,
  has_answered: Bool = false,  // Its answer wasn't nil, as one that's left in place never is.
}

// Its real answer may be in an array or a map that it was given, where nothing looks.
fn Entrant.is_only_nil(self) -> Bool { @was_given_changeable and not @has_answered }

// All of the solutions run one size before any runs the next, so that answers needn't be kept.
pub fn compare(solutions: [Script], input: Script, plan: Plan) -> Comparison {
  var entrants = solutions.map(solution => Entrant { study: Study { solution } })
  var mismatches = List<Mismatch>()
  for step in plan.steps {
    mismatches.append(run_step(edit entrants, step, input, plan))
  }

  var disagreements = Map<(Int, Int), Disagreement>()
  for each in mismatches.sorted_by(each => each.size) {
    (first, second) = (solutions[each.first].name, solutions[each.second].name)
    found = Disagreement { size: each.size, first, second }
    _ = disagreements.get_or_insert((each.first, each.second), found)
  }

  Comparison {
    studies: entrants.map(entrant => entrant.study),
    failed_checks: entrants.filter_map(entrant => entrant.failed_check),
    disagreements: disagreements.values(),
    only_nil: entrants
      .filter(entrant => entrant.is_only_nil())
      .map(entrant => entrant.study.solution.name),
  }
}

// Two solutions, by their places in the list, whose answers differ at a size.
data Mismatch { size: InputSize, first: Int, second: Int }

// Each solution gets its own copy of the input, and its answer is checked against that of the first
// to finish.
fn run_step(edit entrants: [Entrant], step: Step, input: Script, plan: Plan) -> List<Mismatch> {
  var reference: (Int, Outcome)? = none, mismatches = List<Mismatch>()
  for index in 0..entrants.size {
    outcome = entrants[index].run(step, input, plan) else continue
    if reference is some((first, known)) {
      if answers.are_same(known.heap, known.answer, outcome.heap, outcome.answer) { continue }
      mismatches.push(Mismatch { size: step.size, first, second: index })
    } else {
      reference = (index, outcome)
    }
  }

  mismatches
}

// Returns none if the solution has no answer at this size. Powers of two hide slips at odd sizes,
// so a size that gets no row is still run, as a check.
fn Entrant.run(edit self, step: Step, input: Script, plan: Plan) -> Outcome? {
  finished = if @study.wants_row(step) {
    @study.add_row(step.size, input, plan)
  } else {
    @check(step.size, input, plan)
  }

  outcome = try finished
  if outcome.was_given_changeable { @was_given_changeable = true }
  if outcome.answer is not :nil { @has_answered = true }
  finished
}

// Runs a size just for its answer. One that's too costly is skipped, and larger ones are still run.
fn Entrant.check(edit self, size: InputSize, input: Script, plan: Plan) -> Outcome? {
  // A check adds no row, drops none, and changes no figure.
  claim identical(@study, old @study)

  if @study.has_stopped_by(size) or @failed_check is not none { return none }
  trial.run(@study.solution, input, size, plan.max_work) catch failure {
    if not failure.is_out_of_work { @failed_check = Stop { size, failure, is_left_off: false } }
    return none
  }
}

fn Study.has_stopped_by(self, size: InputSize) -> Bool { @stop is some(stop) and stop.size <= size }

// Returns none if the study stops at this size. The size may be below some that have been run, and
// then stopping at it drops those.
fn Study.add_row(edit self, size: InputSize, input: Script, plan: Plan) -> Outcome? {
  smaller = @rows.partition_point(row => row.size < size)
  outcome = trial.run(@solution, input, size, plan.max_work) catch failure {
    @rows.truncate(smaller)
    is_left_off = failure.is_out_of_work and plan.are_sizes_ours and not @rows.is_empty()
    @stop = Stop { size, failure, is_left_off }
    return none
  }

  @rows.insert(smaller, row_of(size, outcome))
  outcome
}

pub fn Study.cost_at(self, size: InputSize, measure: Measure) -> Int? {
  row = try @rows.get(@rows.partition_point(row => row.size < size))
  if row.size == size { row.cost(measure) } else { none }
}

pub fn Study.growth(self, cost: fn(Row) -> Int) -> Growth { growth.estimate(@points(cost)) }

pub fn Study.points(self, cost: fn(Row) -> Int) -> List<Point> {
  @rows.map(row => Point { size: row.size, cost: cost(row) })
}
