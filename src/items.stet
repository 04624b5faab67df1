// The instructions that make arrays and lists, or reach their items.
part of machine

fn Machine.literal(edit self, count: Size, is_list: Bool) {
  @charge(:literal, count)
  items = @stack.last_items(count)
  made = if is_list { @heap.new_list(items) } else { @heap.new_array(copy items) }
  @give(count, made)
}

inline fn Machine.load_item(edit self, target: Value, subscript: Value) -> Value {
  @charge(:item_access)
  (array, index) = @place(target, subscript)
  @read_item(array, index)
}

inline fn Machine.store_item(edit self, target: Value, subscript: Value, value: Value) {
  @charge(:item_access)
  (array, index) = @place(target, subscript)
  @touch(array, index, :write)
  @heap.set(array, index, value)
}

inline fn Machine.place(edit self, target: Value, subscript: Value) -> (Id, Size) {
  index = @number(subscript)
  :array(array) = target else fail @wrong_kind("an array or a map", target)
  size = @read_size(array)
  if not 0 <= index < size {
    fail @mistake("index {index} is outside an array of {size.with_noun("item")}")
  }

  (array, index)
}

inline fn Machine.read_size(edit self, array: Id) -> Size {
  @touch(array, none, :read)
  @heap.items(array).size
}

inline fn Machine.read_item(edit self, array: Id, index: Size) -> Value {
  @touch(array, index, :read)
  @heap.items(array)[index]
}

inline fn Machine.array(self, value: Value) -> Id {
  :array(array) = value else fail @wrong_kind("an array", value)
  array
}
