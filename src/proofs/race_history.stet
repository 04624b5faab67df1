// Proves that a Watch, which keeps one reader and one writer, finds just the races that a full
// history of its place would. The tool never runs this.
part of races

// `depth` counts the open forks that a use is inside. It's parallel with the present from when its
// branch ends until that branch's fork is joined.
data Use { access: Access, branch: Int, depth: Int, is_parallel: Bool = false }

// One place, after any series of forks, branch ends, joins and uses that weren't refused.
pub type History { branches: Branches = Branches(), watch: Watch = Watch {}, uses: List<Use> = [] }
  claim every use in @uses { @branches.agrees_with(use) }
  claim every use in @uses { @branches.stands_for(@watch.kept(use.access), use.branch) }
  claim @watch.reader.branch <= @branches.latest and @watch.writer.branch <= @branches.latest
  claim @remembers(:read) and @remembers(:write)

pub fn History.new() -> History { History {} }

pub fn History.fork(edit self) { @branches.fork() }

pub fn History.end_branch(edit self) {
  require @branches.is_forked()

  depth = @branches.forks.size
  @branches.end_branch()
  @uses = @uses.map(use => if use.depth == depth { Use { ..use, is_parallel: true } } else { use })
}

pub fn History.join(edit self) {
  require @branches.is_forked()

  depth = @branches.forks.size
  @branches.join()
  @uses = @uses.map(use => if use.depth == depth {
    Use { ..use, depth: depth - 1, is_parallel: false }
  } else {
    use
  })
}

// Returns whether the use is refused.
pub fn History.touch(edit self, access: Access, line: Size) -> Bool {
  // It's refused just if any earlier use is parallel with it, and one of the two is a change.
  claim result == any use in old @uses {
    use.is_parallel and (access is :write or use.access is :write)
  }

  if @branches.touch(edit @watch, access, line) is not none { return true }
  @uses.push(Use { access, branch: @branches.latest, depth: @branches.forks.size })
  false
}

spec fn Watch.kept(self, access: Access) -> Int {
  if access is :read { @reader.branch } else { @writer.branch }
}

// The watch only holds uses that really happened.
spec fn History.remembers(self, access: Access) -> Bool {
  kept = @watch.kept(access)
  kept == 0 or any use in @uses { use.access == access and use.branch == kept }
}

// A use's branch number says the same as its depth and `is_parallel` do.
spec fn Branches.agrees_with(self, use: Use) -> Bool {
  use.branch <= @latest
    and 0 <= use.depth <= @forks.size
    and every at, fork in @forks { (fork.first <= use.branch) == (at < use.depth) }
    and use.is_parallel == (use.depth > 0 and use.branch < @forks[use.depth - 1].end)
}

// Whenever branch `other` is parallel with the present, now or later, so is `kept`. Either `kept`
// is parallel already, in a fork that `other` is inside too, or `other` is in a branch that hasn't
// ended, and `kept` is in that same branch.
spec fn Branches.stands_for(self, kept: Int, other: Int) -> Bool {
  (any fork in @forks { fork.first <= kept < fork.end and fork.first <= other })
    or every fork in @forks { other < fork.first or fork.end <= min(kept, other) }
}
