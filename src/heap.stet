// Holds a run's arrays, list cells and maps, and finds the most words that were reachable at one
// time.
//
// Tracing the heap at every allocation would be far too slow, and counting references would miss
// cycles. So this uses the Merlin algorithm: it notes when each reference is let go, and at the
// next collection works out from those notes exactly when each dead object became unreachable.
import ./key_index { Key, KeyIndex }
import ./races { Access, Branches, Clash, Watch }
import ./values { Id, Value }

// An array, a list cell or a map. A cell's two items are its head and its tail. A map has two items
// for each entry, which are the key as it was added and the value.
data Object {
  items: List<Value>,
  words: Size,                // This is 0 if the place is free.
  released_at: Size = 0,      // How many samples there were when a reference to it was last let go.
  watches: List<Watch> = [],  // Only as many as parallel branches have needed.
}

// Garbage is left to build up by at least this many words between collections.
const slack = 1024

pub type Heap {
  objects: List<Object> = [],
  free: List<Id> = [],
  indexes: Map<Id, KeyIndex> = Map(),  // One for each map, kept apart so that objects stay small.
  pub readonly words: Size = 0,        // With the garbage that hasn't been collected.

  // The words in use, garbage and all, at each moment since the last collection that could turn
  // out to be a new peak.
  samples: List<Size> = [],
  peak: Size = 0,  // As of the last collection.
}

pub fn Heap.new() -> Heap { Heap {} }

// Returns an array's items, or a cell's head and tail. A map is read by its entries.
pub fn Heap.items(self, id: Id) -> [Value] { @objects[id].items }

pub fn Heap.new_array(edit self, take items: List<Value>) -> Value {
  :array(@allocate(1 + items.size, items))
}

pub fn Heap.cons(edit self, head: Value, tail: Value) -> Value {
  require tail is :list(_) | :nil

  :list(@allocate(2, [head, tail]))
}

// Makes cells for the items, in front of a list that they share.
pub fn Heap.new_list(edit self, items: [Value], tail: Value = :nil) -> Value {
  claim @words == old @words + 2 * items.size

  var list = tail
  for item in reverse items { list = @cons(item, list) }
  list
}

pub fn Heap.list_items(self, list: Value) -> List<Value> {
  var items = List<Value>(), rest = list
  while rest is :list(cell) {
    items.push(@items(cell)[0])
    rest = @items(cell)[1]
  }

  items
}

pub fn Heap.set(edit self, id: Id, index: Size, value: Value) {
  @release(@items(id)[index])
  @objects[id].items[index] = value
}

pub fn Heap.is_full(self, id: Id) -> Bool { @objects[id].words == 1 + @items(id).size }

// Doubles the room of a full array or map, or gives one that has none just the items that it needs.
fn Heap.make_room(edit self, id: Id, needed: Size) {
  if not @is_full(id) { return }
  added = max(@items(id).size, needed)
  @objects[id].words += added
  @words += added
}

pub fn Heap.push(edit self, array: Id, value: Value) {
  @make_room(array, needed: 1)
  @objects[array].items.push(value)
}

// The array keeps its room.
pub fn Heap.pop(edit self, array: Id) -> Value? { @objects[array].items.pop() }

pub fn Heap.new_map(edit self) -> Value {
  map = @allocate(1, [])
  @indexes[map] = KeyIndex()
  :map(map)
}

pub fn Heap.is_map(self, id: Id) -> Bool { @indexes.has(id) }
pub fn Heap.key_count(self, map: Id) -> Size { @items(map).size / 2 }

// Where an entry's key and value are among a map's items. Other modules only know an entry by its
// number, which is the one that the map's KeyIndex gives it.
fn key_item(entry: Size) -> Size { 2 * entry }
fn value_item(entry: Size) -> Size { 2 * entry + 1 }

// Returns the number of the key's entry. They go from 0 to just below `key_count`.
pub fn Heap.find(self, map: Id, key: Key) -> Size? { @indexes[map].find(key) }

pub fn Heap.key(self, map: Id, entry: Size) -> Key { @indexes[map].key_of(entry) }
pub fn Heap.written_key(self, map: Id, entry: Size) -> Value { @items(map)[key_item(entry)] }
pub fn Heap.value(self, map: Id, entry: Size) -> Value { @items(map)[value_item(entry)] }

pub fn Heap.set_value(edit self, map: Id, entry: Size, value: Value) {
  @set(map, value_item(entry), value)
}

// Returns the keys in the order that they were added.
pub fn Heap.written_keys(self, map: Id) -> List<Value> {
  claim result.size == @key_count(map)

  entries = @indexes[map].oldest_first()
  List.filled_by(@key_count(map), at => @written_key(map, entries[at]))
}

// Returns each of those keys followed by its value.
pub fn Heap.keys_and_values(self, map: Id) -> List<Value> {
  var items = List<Value>()
  for entry in @indexes[map].oldest_first() {
    items.extend([@written_key(map, entry), @value(map, entry)])
  }

  items
}

// `written` is the key as the program gave it, which the map keeps.
pub fn Heap.add_entry(edit self, map: Id, key: Key, written: Value, value: Value) {
  @make_room(map, needed: 2)
  @indexes[map].add(key)
  @objects[map].items.extend([written, value])
}

// Does nothing if the key is missing. The map keeps its room.
pub fn Heap.remove_entry(edit self, map: Id, key: Key) {
  entry = @find(map, key) else return
  @indexes[map].remove(key)

  // The last entry fills the gap, as it does in the index.
  for item in reverse key_item(entry)..=value_item(entry) {
    @release(@objects[map].items.swap_remove(item))
  }
}

// Notes a use of an array's item or a map's entry, or of its length if there's no index. The notes
// are kept with the object so that they're forgotten when its Id is used again.
pub fn Heap.touch(
  edit self,
  branches: Branches,
  id: Id,
  index: Size?,
  access: Access,
  line: Size,
) -> Clash? {
  position = if index is some(item) { 1 + item } else { 0 }
  edit watches = @objects[id].watches
  if position >= watches.size { watches.grow_to(position + 1, Watch {}) }
  branches.touch(edit watches[position], access, line)
}

fn Heap.allocate(edit self, words: Size, take items: List<Value>) -> Id {
  @words += words
  if @free.pop() is some(id) {
    @objects[id] = Object { items, words }
    return id
  }

  @objects.push(Object { items, words })
  @objects.size - 1
}

// Has to be called whenever a root lets go of a value.
pub inline fn Heap.release(edit self, value: Value) {
  if value.object() is some(id) { @objects[id].released_at = @samples.size }
}

// Has to be called whenever the words in use may have risen. Anything that `roots` doesn't reach
// may be freed.
pub inline fn Heap.sample(edit self, call_words: Size, roots: [Value]) {
  in_use = @words + call_words
  if in_use <= (@samples.last() else @peak) { return }
  @samples.push(in_use)

  // A collection visits every root and place, so it waits for enough garbage to be worth that.
  if in_use > 2 * @peak + roots.size + @objects.size / 2 + slack { @collect(roots) }
}

// Forgets what an earlier run did, and returns how many words the roots reach.
pub fn Heap.restart(edit self, roots: [Value]) -> Size {
  @collect(roots)
  for edit object in @objects { object.watches.clear() }
  @peak = @words
  @words
}

pub fn Heap.peak_words(edit self, roots: [Value]) -> Size {
  @collect(roots)
  @peak
}

fn Heap.collect(edit self, roots: [Value]) {
  claim @words <= old @words

  var is_seen = List.filled(@objects.size, false), found = List<Id>()
  for root in roots {
    if root.object() is some(id) { @find_unseen(id, edit is_seen, edit found) }
  }

  for id in found { @objects[id].released_at = 0 }

  // An object lives as long as anything that reaches it, so the last to be released go first, and
  // take what they reach with them.
  var dead = List<Id>()
  for id, object in @objects {
    if not is_seen[id] and object.words > 0 { dead.push(id) }
  }

  dead.sort_by_int(id => @objects[id].released_at)
  var lost_before = List.filled(@samples.size + 1, 0)
  for id in reverse dead {
    found.clear()
    @find_unseen(id, edit is_seen, edit found)
    lost_before[@objects[id].released_at] += found.sum(each => @objects[each].words)
  }

  var garbage = 0
  for index, in_use in @samples {
    garbage += lost_before[index]
    @peak = max(@peak, in_use - garbage)
  }

  @samples.clear()
  for id in dead {
    @words -= @objects[id].words
    @objects[id] = Object { items: [], words: 0 }
    @free.push(id)
  }

  @indexes.retain((map, _) => @objects[map].words > 0)
}

// Marks an object and those that it reaches, and adds the ones that were unseen to `found`.
fn Heap.find_unseen(self, start: Id, edit is_seen: [Bool], edit found: List<Id>) {
  var next = found.size
  note_if_unseen(start, edit is_seen, edit found)
  while next < found.size {
    for item in @items(found[next]) {
      if item.object() is some(id) { note_if_unseen(id, edit is_seen, edit found) }
    }

    next += 1
  }
}

fn note_if_unseen(id: Id, edit is_seen: [Bool], edit found: List<Id>) {
  if is_seen[id] { return }
  is_seen[id] = true
  found.push(id)
}
