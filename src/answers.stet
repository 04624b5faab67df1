// Shows and compares the values that runs return.
import ./heap { Heap }
import ./values { Id, Value }

// An array or a list that's partly written.
data Open { id: Id, items: List<Value>, closer: Str, written: Size = 0 }

// Writes a value as a candidate would. Something that's met again inside itself is written as
// `...`. This keeps its own stack, since a program can nest values to any depth.
pub fn text_of(heap: Heap, root: Value) -> Text {
  var text = "", path = List<Open>(), open_ids = Set<Id>(), value = root
  loop {
    match value {
      :number(number) => text.add("{number}")
      :truth(truth) => text.add("{truth}")
      :nil => text.add("nil")
      :array(id) | :list(id) if open_ids.has(id) => text.add("...")
      :array(id) => {
        text.add("[")
        open_ids.add(id)
        path.push(Open { id, items: copy heap.items(id), closer: "]" })
      }
      :list(id) => {
        text.add("list(")
        open_ids.add(id)
        path.push(Open { id, items: heap.list_items(value), closer: ")" })
      }
    }

    while path.last() is some(last) and last.written == last.items.size {
      text.add(last.closer)
      _ = open_ids.swap_remove(last.id)
      _ = path.pop()
    }

    if path.is_empty() { return text }
    edit current = path[path.size - 1]
    if current.written > 0 { text.add(", ") }
    value = current.items[current.written]
    current.written += 1
  }
}

// Whether two runs' values look the same however far you follow them. Sharing makes no difference.
pub fn are_same(left_heap: Heap, left: Value, right_heap: Heap, right: Value) -> Bool {
  var waiting: List<(Value, Value)> = [(left, right)], compared = Set<(Id, Id)>()
  while waiting.pop() is some(pair) {
    match pair {
      (:array(a), :array(b)) | (:list(a), :list(b)) => {
        if compared.has((a, b)) { continue }
        compared.add((a, b))
        (these, those) = (left_heap.items(a), right_heap.items(b))
        if these.size != those.size { return false }
        for at, item in these { waiting.push((item, those[at])) }
      }
      (a, b) => if a != b { return false }
    }
  }

  true
}
