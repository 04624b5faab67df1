import ./compiler
import ./machine { Outcome }

// Runs the turn on `t` that many times, and returns `t`. `first` is the array that it starts as.
fn built_by(turn: Str, turns: Int) -> Outcome {
  body = "let first = [nil]; let t = first; let l = nil; for i in 0..{turns} \{ {turn} }"
  helper = `fn holding(value) { let m = map(); m[0] = value; return m }`
  program = compiler.compile("fn main() \{ {body}; return t }; {helper}")
  machine.run(program, 0, Heap(), [], 1_000_000)
}

// Each way for a value to be reached twice. Written in full, each has 10^8 items or more.
const sharing_turns: List<Text> = [
  "t = [t, t]",
  "t = list(t, t)",
  "t = array(3, t)",
  "t = [[t], list(t)]",
  "l = cons(l, l); t = l",
  "l = cons(i, l); push(t, l)",
  "t = [t, t, first]; first[0] = t",
  "if i == 0 \{ l = range(10000) }; push(t, l)",
  "let m = map(); m[0] = t; m[1] = t; t = m",
]

test "an answer's text is bounded by its memory, however it's shared" {
  made = built_by(each(sharing_turns), 20_000)

  // The longest item, with its comma, is a number of 20 characters.
  expect text_of(made.heap, made.answer).size <= 22 * (made.peak_words + 1_000_000)
}

test "an answer's text is bounded by its memory for a map whose keys share their tails" {
  made = built_by("if i == 0 \{ t = map() }; l = cons(i, l); t[l] = 0", 1000)
  text = text_of(made.heap, made.answer, max_repeats: 0)
  expect text.starts_with("\{list(0): 0, list(1, 0): 0, ") and text.ends_with("that's shared)")
  expect text.size <= 22 * made.peak_words
}

test "an answer is only cut short for what it repeats, and then says so" {
  unshared = built_by("t = [i, list(t), []]", 2)
  expect text_of(unshared.heap, unshared.answer, max_repeats: 0)
    == "[1, list([0, list([nil]), []]), []]"

  // This has 22 items, in 11 words.
  shared = built_by("t = [t, t]", 3)
  half = "[[[nil], [nil]], [[nil], [nil]]]"
  expect text_of(shared.heap, shared.answer, max_repeats: 11) == "[{half}, {half}]"
  expect text_of(shared.heap, shared.answer, max_repeats: 10)
    == "[{half}, [[[nil], [nil]], [[nil], ... (cut short, as it repeats too much that's shared)"
}

// The last node's items are moved into `first`, which the first node points to.
fn ring_of(node: Str, nodes: Int) -> Outcome {
  close = "if i == {nodes - 1} \{ pop(first); for x in t \{ push(first, x) } }"
  built_by("t = {node}; {close}", nodes)
}

// A ring of like nodes looks the same whatever its length, and every node meets every other.
test "the time to compare two answers is bounded by their memory, however each is shared" {
  node = each("[t]", "[t, t]", "[0, list(t)]", "[[t], list(t, t)]", "[holding(t), holding(t)]")
  (a, b) = (ring_of(node, 20_000), ring_of(node, 20_001))
  expect are_same(a.heap, a.answer, b.heap, b.answer)
}

type Node = Int where 0 <= it <= 2
type Link = zero | array(Node) | list_of(Node)
type Links = List<Link> where it.size <= 2

// Three arrays, whose Ids are 0 to 2, that may hold each other in any way.
fn heap_of(nodes: [Links; 3]) -> Heap {
  var heap = Heap()
  for _ in nodes { _ = heap.new_array([]) }
  for id, links in nodes {
    for link in links {
      item: Value = match link {
        :zero => :number(0)
        :array(node) => :array(node)
        :list_of(node) => heap.cons(:array(node), :nil)
      }

      heap.push(id, item)
    }
  }

  heap
}

// Follows every path, until it comes back to a pair that it's already inside.
fn look_alike(heaps: (Heap, Heap), left: Value, right: Value, inside: [(Id, Id)]) -> Bool {
  (:array(a), :array(b)) | (:list(a), :list(b)) = (left, right) else return left == right
  if inside.has((a, b)) { return true }
  (these, those) = (heaps.0.items(a), heaps.1.items(b))
  these.size == those.size
    and every at, item in these { look_alike(heaps, item, those[at], inside + [(a, b)]) }
}

test "two answers are the same just if no path through them finds a difference" (
  left: [Links; 3],
  right: [Links; 3],
) {
  for heaps in [(heap_of(left), heap_of(right)), (heap_of(left), heap_of(left))] {
    for a in 0..3 {
      for b in 0..3 {
        expect are_same(heaps.0, :array(a), heaps.1, :array(b))
          == look_alike(heaps, :array(a), :array(b), [])
      }
    }
  }
}

type SmallKey = Int where 0 <= it <= 3
type Change = put(map: Node, SmallKey, target: Node?) | remove(map: Node, SmallKey)

// Three maps, whose Ids are 0 to 2, and a table of what each holds under each key.
data Maps { heap: Heap, contents: Map<(Id, SmallKey), Value> }

// The maps may hold each other in any way. A value with no target is 0.
fn maps_after(changes: [Change]) -> Maps {
  keys: List<Text> = ["1", "list(1)", "nil", "list(1, 0)"]
  var body = "let m = [map(), map(), map()]", contents = Map<(Id, SmallKey), Value>()
  for change in changes {
    match change {
      :put(map, key, target) => {
        body.add(
          "; m[{map}][{keys[key]}] = {if target is some(other) { "m[{other}]" } else { "0" }}"
        )
        contents[(map, key)] = if target is some(other) { :map(other) } else { :number(0) }
      }
      :remove(map, key) => {
        body.add("; remove(m[{map}], {keys[key]})")
        contents.swap_remove((map, key))
      }
    }
  }

  program = compiler.compile("fn main() \{ {body}; return m }")
  Maps { heap: machine.run(program, 0, Heap(), [], 1_000_000).heap, contents }
}

// Two maps differ if a key is in just one, or leads to values that are already known to differ.
fn differing_pairs(left: Maps, right: Maps) -> Set<(Id, Id)> {
  var differing = Set<(Id, Id)>()
  for _ in 0..9 {
    for pair in 0..9 {
      (a, b) = (Id(pair / 3), Id(pair % 3))
      for key in 0..4 {
        differs = match (left.contents.get((a, key)), right.contents.get((b, key))) {
          (some(:map(x)), some(:map(y))) => differing.has((x, y))
          (x, y) => x != y
        }

        if differs { differing.add((a, b)) }
      }
    }
  }

  differing
}

test "maps are the same just if they have the same keys with the same values, in any order" (
  changes: List<Change>,
) {
  left = maps_after(changes)
  for others in [changes, changes.reversed(), copy changes[changes.size / 4..]] {
    right = maps_after(others)
    differing = differing_pairs(left, right)
    for a in 0..3 {
      for b in 0..3 {
        expect are_same(left.heap, :map(a), right.heap, :map(b)) == not differing.has((a, b))
      }
    }
  }
}
