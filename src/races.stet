// Finds parallel branches that depend on each other, whose chain would otherwise be too short.
//
// Branches are run in order, and numbered as they start. So something that was done earlier is
// parallel with the present just if its number lies in an earlier branch of a fork that's still
// open. As in Feng and Leiserson's SP-bags, one writer and one reader are enough to keep for a
// place.
part proofs/race_history

// A use of a place. Branch 0 comes before every fork.
pub data Touch { branch: Int = 0, line: Size = 0 }
pub data Watch { writer: Touch = Touch {}, reader: Touch = Touch {} }

pub table Access | verb: Str {
  read           | "reads"
  write          | "changes"
}

// The earlier use that a new one clashes with.
pub data Clash { access: Access, line: Size }

// The numbers that a fork's finished branches took, with all that was nested in them.
data Finished { first: Int, end: Int }

pub type Branches { latest: Int = 0, forks: List<Finished> = [] }
  claim @latest >= 0
  claim every fork in @forks { 0 < fork.first <= fork.end <= @latest }
  claim every j in 0..@forks.size {
    every i in 0..j { @forks[i].end < @forks[j].first }
  }

pub fn Branches.new() -> Branches { Branches {} }

pub fn Branches.is_forked(self) -> Bool { not @forks.is_empty() }

pub fn Branches.fork(edit self) {
  @latest += 1
  @forks.push(Finished { first: @latest, end: @latest })
}

pub fn Branches.end_branch(edit self) {
  @latest += 1
  @forks[@forks.size - 1].end = @latest
}

pub fn Branches.join(edit self) { _ = @forks.pop() else panic("a join follows its fork") }

fn Branches.is_parallel(self, touch: Touch) -> Bool {
  claim result == any fork in @forks { fork.first <= touch.branch < fork.end }

  index = @forks.partition_point(fork => fork.end <= touch.branch)
  index < @forks.size and @forks[index].first <= touch.branch
}

// Notes a use of a place by the current branch, unless it clashes with an earlier one.
pub fn Branches.touch(self, edit watch: Watch, access: Access, line: Size) -> Clash? {
  if @is_parallel(watch.writer) { return Clash { access: :write, line: watch.writer.line } }
  has_parallel_reader = @is_parallel(watch.reader)
  now = Touch { branch: @latest, line }
  match access {
    :write if has_parallel_reader => return Clash { access: :read, line: watch.reader.line }
    :write => watch.writer = now

    // A parallel reader stays, since a later write that's parallel with this read is with that one.
    :read => if not has_parallel_reader { watch.reader = now }
  }

  none
}
