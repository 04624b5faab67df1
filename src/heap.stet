// Holds a run's arrays and list cells.
import ./values { Id, Value }

// An array, or a list cell, whose two items are its head and its tail.
data Object { items: List<Value>, words: Size }

pub type Heap { objects: List<Object> = [] }

pub fn Heap.new() -> Heap { Heap {} }

pub fn Heap.items(self, id: Id) -> [Value] { @objects[id].items }

pub fn Heap.new_array(edit self, take items: List<Value>) -> Value {
  :array(@allocate(1 + items.size, items))
}

pub fn Heap.cons(edit self, head: Value, tail: Value) -> Value {
  require tail is :list(_) | :nil

  :list(@allocate(2, [head, tail]))
}

// Makes cells for the items, in front of a list that they share.
pub fn Heap.new_list(edit self, items: [Value], tail: Value = :nil) -> Value {
  var list = tail
  for item in reverse items { list = @cons(item, list) }
  list
}

pub fn Heap.list_items(self, list: Value) -> List<Value> {
  var items = List<Value>(), rest = list
  while rest is :list(cell) {
    items.push(@items(cell)[0])
    rest = @items(cell)[1]
  }

  items
}

pub fn Heap.set(edit self, array: Id, index: Size, value: Value) {
  @objects[array].items[index] = value
}

pub fn Heap.is_full(self, array: Id) -> Bool { @objects[array].words == 1 + @items(array).size }

pub fn Heap.push(edit self, array: Id, value: Value) {
  if @is_full(array) { @objects[array].words += max(@items(array).size, 1) }
  @objects[array].items.push(value)
}

// The array keeps its room.
pub fn Heap.pop(edit self, array: Id) -> Value? { @objects[array].items.pop() }

fn Heap.allocate(edit self, words: Size, take items: List<Value>) -> Id {
  @objects.push(Object { items, words })
  @objects.size - 1
}
