// Records which steps depend on which. Each step waits for the one before it in its branch, so the
// steps between one fork or join and the next are kept together, as a stretch.
import ./cost { Cost }

// A stretch only waits for earlier ones.
pub data Stretch { waits_for: List<Size>, work: Int = 0, chain: Int = 0, lines: Set<Size> = Set() }

// The stretch that ends with a fork, and the last stretch of each finished branch.
data OpenFork { origin: Size, ends: List<Size> = [] }

pub type Graph {
  pub readonly stretches: List<Stretch>,  // Steps go into the last one.
  forks: List<OpenFork> = [],
}

pub fn Graph.new() -> Graph { Graph { stretches: [Stretch { waits_for: [] }] } }

pub fn Graph.add(edit self, line: Size, cost: Cost) {
  edit current = @stretches[@stretches.size - 1]
  current.work += cost.work
  current.chain += cost.chain
  current.lines.add(line)
}

pub fn Graph.fork(edit self) {
  origin = @stretches.size - 1
  @forks.push(OpenFork { origin })
  @stretches.push(Stretch { waits_for: [origin] })
}

pub fn Graph.end_branch(edit self) {
  edit fork = @forks[@forks.size - 1]
  fork.ends.push(@stretches.size - 1)
  @stretches.push(Stretch { waits_for: [fork.origin] })
}

// The stretch that was started for another branch becomes the one after the join.
pub fn Graph.join(edit self) {
  fork = @forks.pop() else panic("a join follows its fork")
  if not fork.ends.is_empty() { @stretches[@stretches.size - 1].waits_for = fork.ends }
}

// Returns the stretches on the longest chain. Of branches that tie, the first counts.
pub fn Graph.longest_chain(self) -> Set<Size> {
  var finish = List<Int>()
  for stretch in @stretches {
    start = stretch.waits_for.map(earlier => finish[earlier]).max() else 0
    finish.push(start + stretch.chain)
  }

  var chain = Set<Size>(), next: Size? = @stretches.size - 1
  while next is some(index) {
    chain.add(index)
    next = @stretches[index].waits_for.min_by(earlier => -finish[earlier])
  }

  chain
}
