// The operations on maps. What they're charged never depends on how long a lookup really took.
part of machine

fn Machine.read_entry(edit self, map: Id) {
  written = @top()
  at = @look_up(map, written)
    else fail @mistake("the key {answers.text_of(@heap, written)} isn't in the map")
  @replace_top(2, @read_item(map, at))
}

fn Machine.write_entry(edit self, map: Id) {
  (written, value) = (@stack[@stack.size - 2], @top())
  key = @key(written)
  if @heap.find(map, key) is some(at) {
    @charge(:map_write, key.item_count())
    @touch(map, none, :read)
    @touch(map, at, :write)
    @heap.set(map, at, value)
  } else {
    moved = if @heap.is_full(map) { @heap.key_count(map) } else { 0 }
    @charge(:map_write, key.item_count() + moved)
    @touch(map, none, :write)
    @heap.add_entry(map, key, written, value)
    @heap.sample(@call_words, @stack)
  }

  @discard(3)
}

// Removing moves another entry away from its watch. That hides no clash and adds none, since
// a later step that is parallel with an earlier use of the map clashes with this change anyway.
fn Machine.remove_entry(edit self, map: Id, written: Value) -> Value {
  key = @key(written)
  @charge(:map_lookup, key.item_count())
  @touch(map, none, :write)
  @heap.remove_entry(map, key)
  :nil
}

fn Machine.keys(edit self, map: Id) -> Value {
  count = @read_key_count(map)
  @charge(:map_keys, count)
  items = @heap.map_items(map)
  @heap.new_array(List.filled_by(count, entry => items[2 * entry]))
}

// Returns where the key's value is among the map's items.
fn Machine.look_up(edit self, map: Id, written: Value) -> Size? {
  key = @key(written)
  @charge(:map_lookup, key.item_count())
  @touch(map, none, :read)
  @heap.find(map, key)
}

fn Machine.read_key_count(edit self, map: Id) -> Size {
  @touch(map, none, :read)
  @heap.key_count(map)
}

fn Machine.key(self, written: Value) -> Key {
  if written is :number(number) { return :number(number) }
  if written is not :list(_) | :nil {
    fail @wrong_kind("a number or a list of numbers as a key", written)
  }

  key_index.key_of_list(@heap.list_items(written).map(item => {
    :number(number) = item else fail @wrong_kind("a number in a list key", item)
    number
  }))
}

fn Machine.map(self, value: Value) -> Id {
  :map(map) = value else fail @wrong_kind("a map", value)
  map
}
