// Hands each turn of a `for` its number or its item. A `par for` uses these too, where it can.
part of machine

// The top two slots are the next number and the range's end.
fn Machine.next_number(edit self, exit: Size) {
  slot = @stack.size - 2
  next = @number(@stack[slot])
  if next >= @number(@top()) {
    @at = exit
    return
  }

  @overwrite(slot, :number(next + 1))
  @stack.push(:number(next))
}

// The top two slots are an array and the next index, or the rest of a list and a spare.
fn Machine.next_item(edit self, exit: Size) {
  @charge(:test)
  slot = @stack.size - 2
  match @stack[slot] {
    :array(array) => {
      index = @number(@top())
      if index >= @read_size(array) {
        @at = exit
        return
      }

      @overwrite(slot + 1, :number(index + 1))
      @stack.push(@read_item(array, index))
    }
    :list(cell) => @pass_cell(slot, cell)
    :nil => @at = exit
    :map(_) | :number(_) | :truth(_) => fail @cannot_go_over(@stack[slot])
  }
}

// Pushes the cell's item, and leaves just the rest of the list in the slot.
inline fn Machine.pass_cell(edit self, slot: Size, cell: Id) {
  @overwrite(slot, @heap.items(cell)[1])
  @stack.push(@heap.items(cell)[0])
}

fn Machine.cannot_go_over(self, value: Value) -> Mistake {
  if value is :map(_) {
    return @mistake("`for` can't go over a map, but it can go over `keys(m)`")
  }

  @wrong_kind("an array, a list or a range", value)
}
