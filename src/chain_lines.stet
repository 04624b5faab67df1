// Keeps track of how many steps of the longest chain each line supplies. Forks and joins only
// handle the lines that a branch has used, so they don't slow down as the source grows.

pub data Share { line: Size, steps: Int }

pub spec fn total(shares: [Share]) -> Int { shares.sum(share => share.steps) }

// The steps that led up to a fork, and those of its longest branch so far.
pub data Waiting { before: List<Share>, longest: List<Share> = [] }

pub type ChainLines {
  pub readonly steps: List<Int>,  // By line, since the current branch started.
  pub readonly forks: List<Waiting> = [],
  used: List<Size> = [],
}
  claim every line, count in @steps { count == 0 or @used.has(line) }

pub fn ChainLines.new(last_line: Size) -> ChainLines {
  ChainLines { steps: List.filled(last_line + 1, 0) }
}

pub inline fn ChainLines.add(edit self, line: Size, steps: Int) {
  if @steps[line] == 0 { @used.push(line) }
  @steps[line] += steps
}

pub fn ChainLines.fork(edit self) {
  before = @take_shares()
  @forks.push(Waiting { before })
}

pub fn ChainLines.end_branch(edit self, is_longest: Bool) {
  if is_longest {
    longest = @take_shares()
    @forks[@forks.size - 1].longest = longest
  } else {
    @clear()
  }
}

pub fn ChainLines.join(edit self) {
  fork = @forks.pop() else panic("a join follows its fork")
  @add_shares(fork.before)
  @add_shares(fork.longest)
}

fn ChainLines.add_shares(edit self, shares: [Share]) {
  claim @steps.sum() == (old @steps).sum() + total(shares)
  claim @forks == old @forks

  for share in shares { @add(share.line, share.steps) }
}

fn ChainLines.take_shares(edit self) -> List<Share> {
  claim total(result) == (old @steps).sum() and @steps.sum() == 0
  claim @forks == old @forks

  var shares = List<Share>()
  shares.reserve(@used.size)
  for at, line in @used {
    invariant total(shares) + @steps.sum() == (old @steps).sum()
    invariant every other, count in @steps { count == 0 or @used[at..].has(other) }

    shares.push(Share { line, steps: replace(edit @steps[line], 0) })
  }

  @used.clear()
  shares
}

fn ChainLines.clear(edit self) {
  claim @steps.sum() == 0
  claim @forks == old @forks

  for line in @used { @steps[line] = 0 }
  @used.clear()
}
