// Keeps track of how many steps of the longest chain each line supplies. Forks and joins only
// handle the lines that a branch has used, so they don't slow down as the source grows.

data Share { line: Size, steps: Int }

// The steps that led up to a fork, and those of its longest branch so far.
data Waiting { before: List<Share>, longest: List<Share> = [] }

pub type ChainLines {
  pub readonly steps: List<Int>,  // By line, since the current branch started.
  used: List<Size> = [],          // The lines that have any.
  forks: List<Waiting> = [],
}

pub fn ChainLines.new(last_line: Size) -> ChainLines {
  ChainLines { steps: List.filled(last_line + 1, 0) }
}

pub inline fn ChainLines.add(edit self, line: Size, steps: Int) {
  if @steps[line] == 0 { @used.push(line) }
  @steps[line] += steps
}

pub fn ChainLines.fork(edit self) {
  before = @take_shares()
  @forks.push(Waiting { before })
}

pub fn ChainLines.end_branch(edit self, is_longest: Bool) {
  if is_longest {
    longest = @take_shares()
    @forks[@forks.size - 1].longest = longest
  } else {
    @clear()
  }
}

pub fn ChainLines.join(edit self) {
  fork = @forks.pop() else panic("a join follows its fork")
  for share in fork.before { @add(share.line, share.steps) }
  for share in fork.longest { @add(share.line, share.steps) }
}

fn ChainLines.take_shares(edit self) -> List<Share> {
  shares = @used.map(line => Share { line, steps: @steps[line] })
  @clear()
  shares
}

fn ChainLines.clear(edit self) {
  for line in @used { @steps[line] = 0 }
  @used.clear()
}
