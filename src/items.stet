// The instructions that make arrays and lists, or reach their items.
part of machine

fn Machine.literal(edit self, count: Size, is_list: Bool) {
  @charge(:literal, count)
  items = @stack.last_items(count)
  made = if is_list { @heap.new_list(items) } else { @heap.new_array(copy items) }
  @give(count, made)
}

fn Machine.get_item(edit self) {
  subscript = @pop()
  target = @pop()
  if target is :map(map) { return @stack.push(@read_entry(map, subscript)) }
  @charge(:item_access)
  (array, index) = @place(target, subscript)
  @stack.push(@read_item(array, index))
}

fn Machine.set_item(edit self) {
  value = @pop()
  subscript = @pop()
  target = @pop()
  if target is :map(map) { return @write_entry(map, subscript, value) }
  @charge(:item_access)
  (array, index) = @place(target, subscript)
  @touch(array, index, :write)
  @heap.set(array, index, value)
}

inline fn Machine.place(edit self, target: Value, subscript: Value) -> (Id, Size) {
  index = @number(subscript)
  :array(array) = target else fail @wrong_kind("an array or a map", target)
  size = @read_size(array)
  if not 0 <= index < size {
    fail @mistake("index {index} is outside an array of {size.with_noun("item")}")
  }

  (array, index)
}

// The top two slots are an array and the next index, or the rest of a list and a spare.
fn Machine.next_item(edit self, exit: Size) {
  @charge(:test)
  slot = @stack.size - 2
  match @stack[slot] {
    :array(array) => {
      index = @number(@top())
      if index >= @read_size(array) {
        @at = exit
        return
      }

      @overwrite(slot + 1, :number(index + 1))
      @stack.push(@read_item(array, index))
    }
    :list(cell) => @pass_cell(slot, cell)
    :nil => @at = exit
    :map(_) | :number(_) | :truth(_) => fail @cannot_go_over(@stack[slot])
  }
}

// Pushes the cell's item, and leaves just the rest of the list in the slot.
inline fn Machine.pass_cell(edit self, slot: Size, cell: Id) {
  @overwrite(slot, @heap.items(cell)[1])
  @stack.push(@heap.items(cell)[0])
}

fn Machine.cannot_go_over(self, value: Value) -> Mistake {
  if value is :map(_) {
    return @mistake("`for` can't go over a map, but it can go over `keys(m)`")
  }

  @wrong_kind("an array, a list or a range", value)
}

// Pushes the number of turns, which is fixed here so that no turn goes unpaid.
fn Machine.fork_over_items(edit self) {
  spec before = old self
  spec count = if before.top() is :array(id) {
    before.heap.items(id).size
  } else {
    before.heap.list_items(before.top()).size
  }

  // There's a turn for each item, and each is paid for.
  claim if succeeds {
    @top() == :number(count) and @meter.work == before.meter.work + 1 + count
  }

  claim if succeeds and before.top() is :array(_) {
    @meter.chain == before.meter.chain + 1 + count.bit_width()
  }

  // Nobody gets to the end of a list any sooner by marking the loop.
  claim if succeeds and before.top() is :list(_) | :nil { @has_paid(before.meter, 1 + count) }

  (operation, turns) = match @top() {
    :array(array) => (Operation.fork, @read_size(array))

    // A cell can only be reached through the one before it, so the whole walk goes on the chain.
    :list(_) | :nil => (Operation.fork_over_list, @heap.list_items(@top()).size)
    :map(_) | :number(_) | :truth(_) => fail @cannot_go_over(@top())
  }

  @fork(turns, operation)
  @stack.push(:number(turns))
}

// The top two slots are an array or the rest of a list, and how many turns are left.
fn Machine.next_item_branch(edit self, exit: Size) {
  // A turn doesn't pay to be handed its item.
  claim @has_paid(old @meter, 0)

  slot = @stack.size - 2
  turns_left = @number(@top())
  if turns_left == 0 {
    @at = exit
    return
  }

  @overwrite(slot + 1, :number(turns_left - 1))
  if @stack[slot] is :list(cell) { return @pass_cell(slot, cell) }

  // The turn itself reads the length and the item, so it clashes with one that changes either.
  array = @array(@stack[slot])
  index = @read_size(array) - turns_left
  @stack.push(@read_item(array, index))
}

inline fn Machine.read_size(edit self, array: Id) -> Size {
  @touch(array, none, :read)
  @heap.items(array).size
}

inline fn Machine.read_item(edit self, array: Id, index: Size) -> Value {
  @touch(array, index, :read)
  @heap.items(array)[index]
}

// Every use of an array's item, or with no index its length, is reported here. Each use of an item
// reads the length, so `push` and `pop` only have to write that. The same goes for a map, with its
// entries for items and the whole set of its keys for a length.
inline fn Machine.touch(edit self, id: Id, index: Size?, access: Access) {
  if not @branches.is_forked() { return }
  clash = @heap.touch(@branches, id, index, access, @line) else return
  fail @race(id, index, access, clash)
}

fn Machine.race(self, id: Id, index: Size?, access: Access, clash: Clash) -> Mistake {
  place = match (@heap.is_map(id), index) {
    (false, some(item)) => "item {item} of an array"
    (false, none) => "the length of an array"
    (true, some(entry)) =>
      "the value of key {answers.text_of(@heap, @heap.written_key(id, entry))} in a map"
    (true, none) => "the keys of a map"
  }

  other = "a parallel branch {clash.access.verb} at line {clash.line}"
  @mistake("this {access.verb} {place}, which {other}")
}

inline fn Machine.array(self, value: Value) -> Id {
  :array(array) = value else fail @wrong_kind("an array", value)
  array
}
