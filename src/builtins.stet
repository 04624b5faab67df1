// The built-in functions. Each is charged before it makes anything, so that a limit on work also
// limits memory.
part of machine

fn Machine.builtin(edit self, builtin: Builtin, is_marked: Bool) {
  claim if succeeds { @unpaid_words() <= (old self).unpaid_words() }

  first_slot = @stack.size - builtin.parameters
  (first, last) = if builtin.parameters > 0 {
    (@stack[first_slot], @top())
  } else {
    (Value.nil, Value.nil)
  }

  answer: Value = match builtin {
    :min | :max | :abs => :number(@numeric(builtin, @number(first), @number(last)))
    :len => :number(@length(first))
    :array => {
      count = @count(first)
      @charge(:fill, count, is_marked)
      @heap.new_array(List.filled(count, last))
    }
    :range => {
      count = @count(first)
      @charge(:fill, count, is_marked)
      @heap.new_array(List.filled_by(count, number => Value.number(number)))
    }
    :push => @push_item(@array(first), last)
    :pop => {
      @charge(:pop)
      @touch(@array(first), none, :write)
      @heap.pop(@array(first)) else fail @mistake("can't pop from an empty array")
    }
    :slice => @slice(@array(first), @number(@stack[first_slot + 1]), @number(last), is_marked)
    :concat => @concat(first, last, is_marked)
    :reverse => @reverse(first, is_marked)
    :cons => {
      @charge(:list_cell)
      @heap.cons(first, @list(last))
    }
    :head | :tail => {
      @charge(:list_cell)
      :list(cell) = first else fail @wrong_kind("a list that isn't empty", first)
      @heap.items(cell)[if builtin is :head { 0 } else { 1 }]
    }
    :to_list => {
      items = @read_all(@array(first))
      @charge(:copy_list, items.size)
      @heap.new_list(items)
    }
    :to_array => {
      items = @heap.list_items(@list(first))
      @charge(:copy_list, items.size)
      @heap.new_array(items)
    }
    :random => @random(@count(first), @number(@stack[first_slot + 1]), @number(last))
    :shuffle => {
      var items = @read_all(@array(first)), generator = random.new(@number(last))
      @charge(:randomness, items.size)
      generator.shuffle(edit items)
      @heap.new_array(items)
    }
    :map => {
      @charge(:map_basics)
      @heap.new_map()
    }
    :has => :truth(@look_up(@map(first), last) is not none)
    :get => if @look_up(@map(first), @stack[first_slot + 1]) is some(entry) {
      @read_value(@map(first), entry)
    } else {
      last
    }
    :remove => @remove_entry(@map(first), last)
    :keys => @keys(@map(first))
  }

  @give(builtin.parameters, answer)
}

fn Machine.numeric(edit self, builtin: Builtin, a: Int, b: Int) -> Int {
  @charge(:arithmetic)
  if builtin is :min { return min(a, b) }
  if builtin is :max { return max(a, b) }
  if a == Int.min_value() { fail @mistake("abs({a}) doesn't fit in 64 bits") }
  a.abs()
}

fn Machine.length(edit self, value: Value) -> Size {
  if value is :array(array) {
    @charge(:array_size)
    return @read_size(array)
  }

  if value is :map(map) {
    @charge(:map_basics)
    return @read_key_count(map)
  }

  if value is not :list(_) | :nil { fail @wrong_kind("an array, a list or a map", value) }
  size = @heap.list_items(value).size
  @charge(:list_size, size)
  size
}

fn Machine.push_item(edit self, array: Id, item: Value) -> Value {
  @charge(:push, if @heap.is_full(array) { @heap.items(array).size } else { 0 })
  @touch(array, none, :write)
  @heap.push(array, item)
  :nil
}

fn Machine.slice(edit self, array: Id, start: Int, end: Int, is_marked: Bool) -> Value {
  size = @read_size(array)
  if not 0 <= start <= end <= size {
    fail @mistake("can't slice {start}..{end} from an array of {size.with_noun("item")}")
  }

  @charge(:copy_array, end - start, is_marked)
  @heap.new_array(@read_items(array, start, end))
}

fn Machine.concat(edit self, front: Value, back: Value, is_marked: Bool) -> Value {
  if front is :array(array) {
    items = @read_all(array) + @read_all(@array(back))
    @charge(:copy_array, items.size, is_marked)
    return @heap.new_array(items)
  }

  items = @heap.list_items(@list(front, wanted: "an array or a list"))
  @charge(:join_lists, items.size)
  @heap.new_list(items, tail: @list(back))
}

fn Machine.reverse(edit self, value: Value, is_marked: Bool) -> Value {
  if value is :array(array) {
    items = @read_all(array)
    @charge(:copy_array, items.size, is_marked)
    return @heap.new_array(items.reversed())
  }

  items = @heap.list_items(@list(value, wanted: "an array or a list"))
  @charge(:copy_list, items.size)
  @heap.new_list(items.reversed())
}

// The seed is an argument, since a generator with state would tie parallel branches together.
fn Machine.random(edit self, count: Size, below: Int, seed: Int) -> Value {
  if below < 1 { fail @mistake("there's no number from 0 to below {below}") }
  @charge(:randomness, count)
  var generator = random.new(seed)
  @heap.new_array(List.filled_by(count, _ => Value.number(generator.below(below))))
}

fn Machine.read_items(edit self, array: Id, start: Size, end: Size) -> List<Value> {
  for index in start..end { @touch(array, index, :read) }
  copy @heap.items(array)[start..end]
}

fn Machine.read_all(edit self, array: Id) -> List<Value> {
  @read_items(array, 0, @read_size(array))
}

fn Machine.count(self, value: Value) -> Size {
  count = @number(value)
  if not 0 <= count <= Size.max_items() { fail @mistake("an array can't have {count} items") }
  count
}

fn Machine.list(self, value: Value, wanted: Str = "a list") -> Value {
  if value is not :list(_) | :nil { fail @wrong_kind(wanted, value) }
  value
}
