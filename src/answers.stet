// Shows and compares the answers of runs.
import ./heap { Heap }
import ./values { Id, Value }

// An array, a list or a map that's partly written. A map's items are its keys and values in turn.
data Open { id: Id, items: List<Value>, closer: Str, written: Size = 0 }

// Writes a value as a candidate would. Something that's met again inside itself is written as
// `...`. This keeps its own stack, since a program can nest values to any depth.
//
// What's shared is written each time that it's met, which can be exponentially often. So the text
// is cut short once it would have `max_repeats` more items than the heap has words.
pub fn text_of(heap: Heap, root: Value, max_repeats: Size = 1_000_000) -> Text {
  var text = "", path = List<Open>(), open_ids = Set<Id>(), value = root
  var items_left = heap.words + max_repeats
  loop {
    match value {
      :number(number) => text.add("{number}")
      :truth(truth) => text.add("{truth}")
      :nil => text.add("nil")
      :array(id) | :list(id) | :map(id) if open_ids.has(id) => text.add("...")
      :array(id) | :list(id) | :map(id) => {
        (opener, items, closer) = match value {
          :array(_) => ("[", copy heap.items(id), "]")
          :map(_) => ("\{", heap.keys_and_values(id), "}")
          else => ("list(", heap.list_items(value), ")")
        }

        items_left -= items.size
        if items_left < 0 {
          return text + "... (cut short, as it repeats too much that's shared)"
        }

        text.add(opener)
        open_ids.add(id)
        path.push(Open { id, items, closer })
      }
    }

    while path.last() is some(last) and last.written == last.items.size {
      text.add(last.closer)
      _ = open_ids.swap_remove(last.id)
      _ = path.pop()
    }

    if path.is_empty() { return text }
    edit current = path[path.size - 1]
    follows_key = heap.is_map(current.id) and current.written % 2 == 1
    if current.written > 0 {
      text.add(if follows_key { ": " } else { ", " })
    }

    value = current.items[current.written]
    current.written += 1
  }
}

// Whether two runs' values look the same however far you follow them. Sharing makes no difference,
// and nor does the order of a map's keys.
//
// Objects that have been matched are grouped, as in Hopcroft and Karp's test for automata, since
// there can be far more pairs than objects.
pub fn are_same(left_heap: Heap, left: Value, right_heap: Heap, right: Value) -> Bool {
  var waiting: List<(Value, Value)> = [(left, right)], matched = Groups {}
  while waiting.pop() is some(pair) {
    match pair {
      (:array(a), :array(b)) | (:list(a), :list(b)) => {
        if not matched.merge(:left(a), :right(b)) { continue }
        (these, those) = (left_heap.items(a), right_heap.items(b))
        if these.size != those.size { return false }
        for at, item in these { waiting.push((item, those[at])) }
      }
      (:map(a), :map(b)) => {
        if not matched.merge(:left(a), :right(b)) { continue }
        if left_heap.key_count(a) != right_heap.key_count(b) { return false }
        for entry in 0..left_heap.key_count(a) {
          other = right_heap.find(b, left_heap.key(a, entry)) else return false
          waiting.push((left_heap.value(a, entry), right_heap.value(b, other)))
        }
      }
      (a, b) => if a != b { return false }
    }
  }

  true
}

type Member = left(Id) | right(Id)

// Following the parents leads to the member that stands for a group.
type Groups { parents: Map<Member, Member> = Map() }

// Returns false if the two were in one group already.
fn Groups.merge(edit self, a: Member, b: Member) -> Bool {
  (first, second) = (@leader(a), @leader(b))
  if first == second { return false }
  @parents[first] = second
  true
}

// Each search halves the path for the next.
fn Groups.leader(edit self, start: Member) -> Member {
  var member = start
  while @parents.get(member) is some(parent) {
    grandparent = @parents.get(parent) else return parent
    @parents[member] = grandparent
    member = grandparent
  }

  member
}
