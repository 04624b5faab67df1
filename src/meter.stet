// Adds up work and follows the longest chain. Parallel branches are run one after another, so the
// chain is wound back to the fork at the end of each, and the join goes on from the longest.
import ./chain_lines { ChainLines, total }
import ./cost { Cost }

// The chain's length where a fork's branches start, and at the end of its longest branch so far.
pub data Fork { start: Int, longest: Int }

pub type Meter {
  pub readonly work: Int = 0,
  pub readonly chain: Int = 0,
  pub readonly max_work: Int,
  pub readonly work_by_line: List<Int>,
  pub readonly forks: List<Fork> = [],
  chain_lines: ChainLines,
}
  claim 0 <= @chain <= @work <= @max_work
  claim every fork in @forks { 0 <= fork.start <= fork.longest <= @work }
  claim @work == @work_by_line.sum()

  // Each step of the chain is on some line, either in the current branch or waiting at a fork.
  claim @chain == branch_start(@forks, @forks.size) + @chain_lines.steps.sum()
  claim @chain_lines.forks.size == @forks.size
  claim every depth, fork in @forks {
    fork.start == branch_start(@forks, depth) + total(@chain_lines.forks[depth].before)
      and fork.longest == fork.start + total(@chain_lines.forks[depth].longest)
  }

// The chain's length at the start of a branch that's inside this many of the forks.
spec fn branch_start(forks: [Fork], depth: Int) -> Int {
  if 0 < depth <= forks.size { forks[depth - 1].start } else { 0 }
}

// Lines are counted from 1.
pub fn Meter.new(last_line: Size, max_work: Int) -> Meter {
  require max_work >= 0
  claim result.work == 0 and result.chain == 0

  Meter {
    max_work,
    work_by_line: List.filled(last_line + 1, 0),
    chain_lines: ChainLines(last_line),
  }
}

// Says where the longest chain's steps were taken. Of branches that tie, the first counts.
pub fn Meter.chain_by_line(self) -> [Int] {
  require @forks.is_empty()
  claim result.sum() == @chain

  @chain_lines.steps
}

// Returns false, and charges nothing, if that would take the work past its limit.
pub fn Meter.charge(edit self, line: Size, cost: Cost) -> Bool {
  claim result == (old @work + cost.work <= @max_work)
  claim if result {
    @work == old @work + cost.work and @chain == old @chain + cost.chain
  }

  claim if result {
    @work_by_line == (old @work_by_line).with_item_at(line, (old @work_by_line)[line] + cost.work)
  }

  claim if not result { @work == old @work and @chain == old @chain }
  claim @forks == old @forks

  if cost.work > @max_work - @work { return false }
  @work += cost.work
  @chain += cost.chain
  @work_by_line[line] += cost.work
  @chain_lines.add(line, cost.chain)
  true
}

// Opens a fork, and starts its first branch.
pub fn Meter.fork(edit self) {
  claim @work == old @work and @chain == old @chain
  claim @forks == old @forks + [Fork { start: @chain, longest: @chain }]

  @forks.push(Fork { start: @chain, longest: @chain })
  @chain_lines.fork()
}

// Ends a branch of the innermost fork, and starts the next one where that one started.
pub fn Meter.end_branch(edit self) {
  require not @forks.is_empty()
  spec top = (old @forks).size - 1
  spec before = (old @forks)[top]
  claim @work == old @work and @chain == before.start
  claim @forks
    == (old @forks)[..top] + [Fork { ..before, longest: max(before.longest, old @chain) }]

  edit fork = @forks[@forks.size - 1]
  @chain_lines.end_branch(is_longest: @chain > fork.longest)
  fork.longest = max(fork.longest, @chain)
  @chain = fork.start
}

// Closes the innermost fork. Steps in a branch that hadn't ended would be lost from the chain, so
// there mustn't be any.
pub fn Meter.join(edit self) {
  require not @forks.is_empty(), @chain == @forks[@forks.size - 1].start
  spec top = (old @forks).size - 1
  claim @work == old @work and @chain == (old @forks)[top].longest
  claim @forks == (old @forks)[..top]

  fork = @forks.pop() else panic("a join follows its fork")
  @chain = fork.longest
  @chain_lines.join()
}
