// Starts, ends and joins parallel branches, and gives a `par for` its turns.
part of machine

fn Machine.fork(edit self, branches: Size, operation: Operation = :fork) {
  @charge(operation, branches)
  @meter.fork()
  @branches.fork()
  if edit @graph is some(graph) { graph.fork() }
}

inline fn Machine.end_branch(edit self) {
  @meter.end_branch()
  @branches.end_branch()
  if edit @graph is some(graph) { graph.end_branch() }
}

inline fn Machine.join(edit self) {
  @meter.join()
  @branches.join()
  if edit @graph is some(graph) { graph.join() }
}

fn Machine.range_size(self) -> Size {
  start = @number(@stack[@stack.size - 2])
  end = @number(@top())
  if end <= start { return 0 }
  if end.checked_sub(start) is some(count) and Size.of(count) is some(size) { return size }
  fail @mistake("{start}..{end} has too many numbers to count their cost")
}

// Pushes the number of turns, which is fixed here so that no turn goes unpaid.
fn Machine.fork_over_items(edit self) {
  spec before = old self
  spec count = if before.top() is :array(id) {
    before.heap.items(id).size
  } else {
    before.heap.list_items(before.top()).size
  }

  // There's a turn for each item, and each is paid for.
  claim if succeeds {
    @top() == :number(count) and @meter.work == before.meter.work + 1 + count
  }

  claim if succeeds and before.top() is :array(_) {
    @meter.chain == before.meter.chain + 1 + count.bit_width()
  }

  // Nobody gets to the end of a list any sooner by marking the loop.
  claim if succeeds and before.top() is :list(_) | :nil { @has_paid(before.meter, 1 + count) }

  (operation, turns) = match @top() {
    :array(array) => (Operation.fork, @read_size(array))

    // A cell can only be reached through the one before it, so the whole walk goes on the chain.
    :list(_) | :nil => (Operation.fork_over_list, @heap.list_items(@top()).size)
    :map(_) | :number(_) | :truth(_) => fail @cannot_go_over(@top())
  }

  @fork(turns, operation)
  @stack.push(:number(turns))
}

// The top two slots are an array or the rest of a list, and how many turns are left.
fn Machine.next_item_branch(edit self, exit: Size) {
  // A turn doesn't pay to be handed its item.
  claim @has_paid(old @meter, 0)

  slot = @stack.size - 2
  turns_left = @number(@top())
  if turns_left == 0 {
    @at = exit
    return
  }

  @overwrite(slot + 1, :number(turns_left - 1))
  if @stack[slot] is :list(cell) { return @pass_cell(slot, cell) }

  // The turn itself reads the length and the item, so it clashes with one that changes either.
  array = @array(@stack[slot])
  index = @read_size(array) - turns_left
  @stack.push(@read_item(array, index))
}
