// Measures a solution across inputs of increasing size.
import ./answers
import ./growth { Growth, Point }
import ./machine { Outcome }
import ./trial { Failure, Script }

pub type InputSize = Size where it >= 1

// The sizes are increasing. If they were our choice and not the user's, running out of work just
// means that we've gone far enough, and sizes between them may be run too.
pub data Plan { sizes: List<InputSize>, max_work: Int, are_sizes_ours: Bool }

// This keeps each run under a second or so, even if the solution never ends.
const default_max_work = 20_000_000

pub fn plan(sizes: [InputSize], max_work: Int?) -> Plan {
  if sizes.is_empty() {
    doubling = List.filled_by(13, doublings => InputSize(1 << doublings))
    return Plan { sizes: doubling, max_work: max_work else default_max_work, are_sizes_ours: true }
  }

  var increasing = sizes.sorted()
  increasing.dedup()
  Plan { sizes: increasing, max_work: max_work else Int.max_value(), are_sizes_ours: false }
}

// The sizes below 32 that doubling skips, in order. Named sizes are never added to.
fn Plan.sizes_between(self) -> List<InputSize> {
  if not @are_sizes_ours { return [] }
  List.filled_by(31, at => InputSize(at + 1)).filter(size => not @sizes.has(size))
}

pub table Measure | title: Str     | heading: Str {
  work            | "work"         | "Total work"
  chain           | "chain"        | "Longest chain"
  memory          | "peak memory"  | "Peak memory, in words"
  extra_memory    | "beyond input" | "Peak memory beyond the input, in words"
}

// The costs of one run.
pub data Row {
  size: InputSize,
  costs: List<Int>,
  work_by_line: List<Int>,
  chain_by_line: List<Int>,
}

pub fn Row.cost(self, measure: Measure) -> Int { @costs[Int(measure)] }

fn row_of(size: InputSize, outcome: Outcome) -> Row {
  // The lines' costs add up to the totals that are reported beside them.
  claim result.work_by_line.sum() == result.cost(:work) == outcome.meter.work
  claim result.chain_by_line.sum() == result.cost(:chain) == outcome.meter.chain

  costs = Measure.all.map(measure => match measure {
    :work => outcome.meter.work
    :chain => outcome.meter.chain
    :memory => outcome.peak_words
    :extra_memory => outcome.peak_words - outcome.input_words
  })

  Row {
    size,
    costs,
    work_by_line: outcome.meter.work_by_line,
    chain_by_line: outcome.meter.chain_by_line(),
  }
}

// The size at which a study ended early.
pub data Stop { size: InputSize, failure: Failure, is_planned: Bool }

// The rows are in order of size, and come before the stop.
pub data Study { solution: Script, rows: List<Row> = [], stop: Stop? = none }

pub fn measure(solution: Script, input: Script, plan: Plan) -> Study {
  var study = Study { solution }
  for size in plan.sizes { _ = study.add_size(size, input, plan) }
  if study.is_left_off_early() {
    for size in plan.sizes_between() { _ = study.add_size(size, input, plan) }
  }

  study
}

// A solution that's left off after fewer doubling sizes than this gets the sizes between them too.
const enough_doublings = 6

fn Study.is_left_off_early(self) -> Bool {
  @stop is some(stop) and stop.is_planned and @rows.size < enough_doublings
}

// The first size at which two solutions gave different answers.
pub data Disagreement { size: InputSize, first: Text, second: Text }

// The studies are just what `measure` gives. So a failure at a size that was only run to check the
// answer is kept apart from them.
pub data Comparison {
  studies: List<Study>,
  failed_checks: List<Stop>,
  disagreements: List<Disagreement>,
  only_nil: List<Text>,  // The names of the solutions that never gave an answer worth checking.
}

// A solution that's being compared.
data Entrant {
  study: Study,
  is_measuring: Bool = true,
  failed_check: Stop? = none,

  // Whether each of these was so at any size that it finished, with a row or without.
  was_given_changeable: Bool = false,
  has_answered: Bool = false,  // Its answer wasn't nil, as one that's left in place never is.
}

// Its real answer may be in an array or a map that it was given, where nothing looks.
fn Entrant.is_only_nil(self) -> Bool { @was_given_changeable and not @has_answered }

// All of the solutions run one size before any runs the next, so that answers needn't be kept.
pub fn compare(solutions: [Script], input: Script, plan: Plan) -> Comparison {
  var entrants = solutions.map(solution => Entrant { study: Study { solution } })
  var mismatches = List<Mismatch>()
  for size in plan.sizes {
    mismatches.append(run_size(edit entrants, size, input, plan))
  }

  // Powers of two hide slips at odd sizes, so everyone runs the sizes between, if only as a check.
  for edit entrant in entrants { entrant.is_measuring = entrant.study.is_left_off_early() }
  for size in plan.sizes_between() {
    mismatches.append(run_size(edit entrants, size, input, plan))
  }

  var disagreements = Map<(Int, Int), Disagreement>()
  for each in mismatches.sorted_by(each => each.size) {
    (first, second) = (solutions[each.first].name, solutions[each.second].name)
    found = Disagreement { size: each.size, first, second }
    _ = disagreements.get_or_insert((each.first, each.second), found)
  }

  Comparison {
    studies: entrants.map(entrant => entrant.study),
    failed_checks: entrants.filter_map(entrant => entrant.failed_check),
    disagreements: disagreements.values(),
    only_nil: entrants
      .filter(entrant => entrant.is_only_nil())
      .map(entrant => entrant.study.solution.name),
  }
}

// Two solutions, by their places in the list, whose answers differ at a size.
data Mismatch { size: InputSize, first: Int, second: Int }

// Each solution gets its own copy of the input, and its answer is checked against that of the first
// to finish.
fn run_size(
  edit entrants: [Entrant],
  size: InputSize,
  input: Script,
  plan: Plan,
) -> List<Mismatch> {
  var reference: (Int, Outcome)? = none, mismatches = List<Mismatch>()
  for index in 0..entrants.size {
    outcome = entrants[index].run(size, input, plan) else continue
    if reference is some((first, known)) {
      if answers.are_same(known.heap, known.answer, outcome.heap, outcome.answer) { continue }
      mismatches.push(Mismatch { size, first, second: index })
    } else {
      reference = (index, outcome)
    }
  }

  mismatches
}

// Returns none if the solution has no answer at this size.
fn Entrant.run(edit self, size: InputSize, input: Script, plan: Plan) -> Outcome? {
  finished = if @is_measuring {
    @study.add_size(size, input, plan)
  } else {
    @check(size, input, plan)
  }

  outcome = try finished
  if outcome.was_given_changeable { @was_given_changeable = true }
  if outcome.answer is not :nil { @has_answered = true }
  finished
}

// Runs a size just for its answer. One that's too costly is skipped, and larger ones are still run.
fn Entrant.check(edit self, size: InputSize, input: Script, plan: Plan) -> Outcome? {
  // A check adds no row, drops none, and changes no figure.
  claim identical(@study, old @study)

  if @study.has_stopped_by(size) or @failed_check is not none { return none }
  trial.run(@study.solution, input, size, plan.max_work) catch failure {
    if not failure.is_out_of_work { @failed_check = Stop { size, failure, is_planned: false } }
    return none
  }
}

fn Study.has_stopped_by(self, size: InputSize) -> Bool { @stop is some(stop) and stop.size <= size }

// Returns none if the study stops at this size or a smaller one. The size may be below some that
// have been run, and then stopping at it drops those.
fn Study.add_size(edit self, size: InputSize, input: Script, plan: Plan) -> Outcome? {
  if @has_stopped_by(size) { return none }
  smaller = @rows.partition_point(row => row.size < size)
  outcome = trial.run(@solution, input, size, plan.max_work) catch failure {
    @rows.truncate(smaller)
    is_planned = failure.is_out_of_work and plan.are_sizes_ours and not @rows.is_empty()
    @stop = Stop { size, failure, is_planned }
    return none
  }

  @rows.insert(smaller, row_of(size, outcome))
  outcome
}

pub fn Study.cost_at(self, size: InputSize, measure: Measure) -> Int? {
  row = try @rows.get(@rows.partition_point(row => row.size < size))
  if row.size == size { row.cost(measure) } else { none }
}

pub fn Study.growth(self, cost: fn(Row) -> Int) -> Growth { growth.estimate(@points(cost)) }

pub fn Study.points(self, cost: fn(Row) -> Int) -> List<Point> {
  @rows.map(row => Point { size: row.size, cost: cost(row) })
}
