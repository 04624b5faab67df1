type Line = Int where 1 <= it <= 3
type Task = steps(Line, u8) | sequence(List<Task>) | parallel(List<Task>)

fn Meter.perform(edit self, task: Task) {
  match task {
    :steps(line, count) => for _ in 0..Int(count) {
      expect @charge(line, Cost { work: 1, chain: 1 })
    }
    :sequence(tasks) => for each_task in tasks { @perform(each_task) }
    :parallel(branches) => {
      @fork()
      for branch in branches {
        @perform(branch)
        @end_branch()
      }

      @join()
    }
  }
}

// These two are the textbook's definitions.
fn work_of(task: Task) -> Int {
  match task {
    :steps(_, count) => count
    :sequence(tasks) | :parallel(tasks) => tasks.map(inner => work_of(inner)).sum()
  }
}

fn chain_of(task: Task) -> Int {
  match task {
    :steps(_, count) => count
    :sequence(tasks) => tasks.map(inner => chain_of(inner)).sum()
    :parallel(branches) => branches.map(inner => chain_of(inner)).max() else 0
  }
}

test "branches add their work, and only the longest adds to the chain" (task: Task) {
  var meter = Meter(3, Int.max_value())
  meter.perform(task)
  expect meter.work == work_of(task) and meter.chain == chain_of(task)
}

test "work may reach its limit, but not pass it" {
  var meter = Meter(1, 5)
  expect meter.charge(1, Cost { work: 5, chain: 2 })
  expect not meter.charge(1, Cost { work: 1, chain: 1 })
  expect meter.work == 5 and meter.chain == 2
}

// The steps that a line takes, in the whole task or just along its longest chain.
fn steps_at(line: Line, task: Task, is_chain: Bool) -> Int {
  match task {
    :steps(at, count) => if at == line { count } else { 0 }
    :parallel(branches) if is_chain => {
      longest = branches.first_where(branch => chain_of(branch) == chain_of(task)) else return 0
      steps_at(line, longest, is_chain)
    }
    :sequence(tasks) | :parallel(tasks) => tasks.map(inner => steps_at(line, inner, is_chain)).sum()
  }
}

test "each line gets its own share of the work and of the chain" (task: Task) {
  var meter = Meter(3, Int.max_value())
  meter.perform(task)
  expect meter.chain_by_line().sum() == meter.chain
  for line in 1..=3 {
    expect meter.work_by_line[line] == steps_at(line, task, is_chain: false)
    expect meter.chain_by_line()[line] == steps_at(line, task, is_chain: true)
  }
}
