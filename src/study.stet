// Measures a solution across inputs of increasing size.
import ./growth { Growth, Point }
import ./machine { Outcome }
import ./plans { InputSize, Plan, Step }
import ./trial { Failure, Script, Trial }

pub table Measure | title: Str     | heading: Str {
  work            | "work"         | "Total work"
  chain           | "chain"        | "Longest chain"
  memory          | "peak memory"  | "Peak memory, in words"
  extra_memory    | "beyond input" | "Peak memory beyond the input, in words"
}

// The costs of one run.
pub data Row {
  size: InputSize,
  costs: List<Int>,
  work_by_line: List<Int>,
  chain_by_line: List<Int>,
}

pub fn Row.cost(self, measure: Measure) -> Int { @costs[Int(measure)] }

fn row_of(size: InputSize, outcome: Outcome) -> Row {
  // The lines' costs add up to the totals that are reported beside them.
  claim result.work_by_line.sum() == result.cost(:work) == outcome.meter.work
  claim result.chain_by_line.sum() == result.cost(:chain) == outcome.meter.chain

  costs = Measure.all.map(measure => match measure {
    :work => outcome.meter.work
    :chain => outcome.meter.chain
    :memory => outcome.peak_words
    :extra_memory => outcome.peak_words - outcome.input_words
  })

  Row {
    size,
    costs,
    work_by_line: outcome.meter.work_by_line,
    chain_by_line: outcome.meter.chain_by_line(),
  }
}

// The size at which a study ended early. A solution is left off, and hasn't failed, if it only ran
// out of work at a size of our choosing, and has a row to show.
pub data Stop { size: InputSize, failure: Failure, is_left_off: Bool }

// The rows are in order of size, and come before the stop.
pub data Study { solution: Script, rows: List<Row> = [], stop: Stop? = none }

pub fn measure(solution: Script, input: Script, plan: Plan) -> Study {
  var study = Study { solution }
  for step in plan.steps {
    if study.wants_row(step) { _ = study.add_row(step.size, input, plan) }
  }

  study
}

pub fn Study.has_failed(self) -> Bool { @stop is some(stop) and not stop.is_left_off }

pub fn Study.has_stopped_by(self, size: InputSize) -> Bool {
  @stop is some(stop) and stop.size <= size
}

pub fn Study.wants_row(self, step: Step) -> Bool {
  not @has_stopped_by(step.size) and (not step.is_between or @is_left_off_early())
}

fn Study.is_left_off_early(self) -> Bool {
  @stop is some(stop) and stop.is_left_off and plans.is_early(stop.size)
}

// Returns none if the study stops at this size. The size may be below some that have been run, and
// then stopping at it drops those.
pub fn Study.add_row(edit self, size: InputSize, input: Script, plan: Plan) -> Trial? {
  smaller = @rows.partition_point(row => row.size < size)
  finished = trial.run(@solution, input, size, plan.max_work) catch failure {
    @rows.truncate(smaller)
    is_left_off = failure.is_out_of_work and plan.are_sizes_ours and not @rows.is_empty()
    @stop = Stop { size, failure, is_left_off }
    return none
  }

  @rows.insert(smaller, row_of(size, finished.outcome))
  finished
}

pub fn Study.cost_at(self, size: InputSize, measure: Measure) -> Int? {
  row = try @rows.get(@rows.partition_point(row => row.size < size))
  if row.size == size { row.cost(measure) } else { none }
}

pub fn Study.growth(self, cost: fn(Row) -> Int) -> Growth { growth.estimate(@points(cost)) }

pub fn Study.points(self, cost: fn(Row) -> Int) -> List<Point> {
  @rows.map(row => Point { size: row.size, cost: cost(row) })
}
