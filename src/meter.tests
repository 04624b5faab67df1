type Line = Int where 1 <= it <= 3
type Task = steps(Line, u8) | sequence(List<Task>) | parallel(List<Task>)

fn Meter.perform(edit self, task: Task) {
  match task {
    :steps(line, count) => for _ in 0..Int(count) {
      expect @charge(line, Cost { work: 1, chain: 1 })
    }
    :sequence(tasks) => for each_task in tasks { @perform(each_task) }
    :parallel(branches) => {
      @fork()
      for branch in branches {
        @perform(branch)
        @end_branch()
      }

      @join()
    }
  }
}

// These two are the textbook's definitions.
fn work_of(task: Task) -> Int {
  match task {
    :steps(_, count) => count
    :sequence(tasks) | :parallel(tasks) => tasks.map(inner => work_of(inner)).sum()
  }
}

fn chain_of(task: Task) -> Int {
  match task {
    :steps(_, count) => count
    :sequence(tasks) => tasks.map(inner => chain_of(inner)).sum()
    :parallel(branches) => branches.map(inner => chain_of(inner)).max() else 0
  }
}

test "branches add their work, and only the longest adds to the chain" (task: Task) {
  var meter = Meter(3, Int.max_value())
  meter.perform(task)
  expect meter.work == work_of(task) and meter.chain == chain_of(task)
}

test "work may reach its limit, but not pass it" {
  var meter = Meter(1, 5)
  expect meter.charge(1, Cost { work: 5, chain: 2 })
  expect not meter.charge(1, Cost { work: 1, chain: 1 })
  expect meter.work == 5 and meter.chain == 2
}
