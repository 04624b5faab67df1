// The operations on maps. What they're charged never depends on how long a lookup really took.
part of machine

// Only a key's length affects its price, and not the numbers in it.
spec fn key_price(heap: Heap, written: Value) -> Int {
  if written is :list(_) { 1 + heap.list_items(written).size } else { 1 }
}

fn Machine.read_entry(edit self, map: Id, written: Value) -> Value {
  entry = @look_up(map, written)
    else fail @mistake("the key {answers.text_of(@heap, written)} isn't in the map")
  @read_value(map, entry)
}

inline fn Machine.read_value(edit self, map: Id, entry: Size) -> Value {
  @touch(map, entry, :read)
  @heap.value(map, entry)
}

fn Machine.write_entry(edit self, map: Id, written: Value, value: Value) {
  // The map has to be reachable while it grows, and a new key and its value then are too.
  @stack.push(:map(map))
  @put(map, @key(written), written, value)
  @discard(1)
}

fn Machine.put(edit self, map: Id, key: Key, written: Value, value: Value) {
  // A write only pays for the keys that are there if it adds one to a full map.
  spec before = old @heap
  spec moves = if before.find(map, key) is none and before.is_full(map) {
    before.key_count(map)
  } else {
    0
  }

  claim if succeeds { @has_paid(old @meter, 1 + key.item_count() + moves) }

  if @heap.find(map, key) is some(entry) {
    @charge(:map_write, key.item_count())
    @touch(map, none, :read)
    @touch(map, entry, :write)
    @heap.set_value(map, entry, value)
  } else {
    moved = if @heap.is_full(map) { @heap.key_count(map) } else { 0 }
    @charge(:map_write, key.item_count() + moved)
    @touch(map, none, :write)
    @heap.add_entry(map, key, written, value)
    @heap.sample(@call_words, @stack)
  }
}

// Removing moves another entry away from its watch. That hides no clash and adds none, since
// a later step that is parallel with an earlier use of the map clashes with this change anyway.
fn Machine.remove_entry(edit self, map: Id, written: Value) -> Value {
  claim if succeeds { @has_paid(old @meter, key_price(old @heap, written)) }

  key = @key(written)
  @charge(:map_lookup, key.item_count())
  @touch(map, none, :write)
  @heap.remove_entry(map, key)
  :nil
}

fn Machine.keys(edit self, map: Id) -> Value {
  claim if succeeds { @has_paid(old @meter, 1 + (old @heap).key_count(map)) }

  count = @read_key_count(map)
  @charge(:map_keys, count)
  @heap.new_array(@heap.written_keys(map))
}

// Returns the number of the key's entry.
fn Machine.look_up(edit self, map: Id, written: Value) -> Size? {
  claim if succeeds { @has_paid(old @meter, key_price(old @heap, written)) }

  key = @key(written)
  @charge(:map_lookup, key.item_count())
  @touch(map, none, :read)
  @heap.find(map, key)
}

fn Machine.read_key_count(edit self, map: Id) -> Size {
  @touch(map, none, :read)
  @heap.key_count(map)
}

fn Machine.key(self, written: Value) -> Key {
  claim if succeeds { 1 + result.item_count() == key_price(@heap, written) }

  if written is :number(number) { return :number(number) }
  if written is not :list(_) | :nil {
    fail @wrong_kind("a number or a list of numbers as a key", written)
  }

  key_index.key_of_list(@heap.list_items(written).map(item => {
    :number(number) = item else fail @wrong_kind("a number in a list key", item)
    number
  }))
}

fn Machine.map(self, value: Value) -> Id {
  :map(map) = value else fail @wrong_kind("a map", value)
  map
}
