// The published cost table. Every operation costs 1, plus 1 for each of its items.

// Whether an operation can share its items out among parallel workers.
pub type Sharing = serial | if_marked | always

pub table Operation | sharing: Sharing | written: Str                       | items: Str = "" {
  arithmetic        | :serial          | "+ - * / % min max abs"
  comparison        | :serial          | "== != < <= > >="
  logic             | :serial          | "and or not"
  assignment        | :serial          | "let x = v, x = v"
  test              | :serial          | "each test of if, while or for"
  call              | :serial          | "f(a, b)"                          | "arguments"
  fork              | :always          | "par(a, b), par for"               | "branches"
  fork_over_list    | :serial          | "par for over a list"              | "items walked"
  literal           | :serial          | "[a, b], list(a, b)"               | "items"
  item_access       | :serial          | "a[i], a[i] = v"
  array_size        | :serial          | "len(array)"
  push              | :serial          | "push(array, v)"                   | "items copied, if it's full"
  pop               | :serial          | "pop(array)"
  fill              | :if_marked       | "array(n, v), range(n)"            | "items made"
  copy_array        | :if_marked       | "slice, concat, reverse of arrays" | "items copied"
  list_cell         | :serial          | "cons head tail"
  list_size         | :serial          | "len(list)"                        | "items walked"
  join_lists        | :serial          | "concat(list, list)"               | "items of the first list"
  copy_list         | :serial          | "reverse(list), to_list, to_array" | "items copied"
  randomness        | :serial          | "random shuffle"                   | "items made"
  map_basics        | :serial          | "map(), len(map)"
  map_lookup        | :serial          | "m[key], has, get, remove"         | "items of a list key"
  map_write         | :serial          | "m[key] = v"                       | "list items and keys moved"
  map_keys          | :serial          | "keys(map)"                        | "keys"
}

// The steps that an operation takes, and how many of them have to follow one another.
pub data Cost { work: Int, chain: Int } where 1 <= chain <= work

// The rows where LANGUAGE.md gives a chain of 1 + bits(k). This doesn't read the `sharing` column,
// so that a slip there is caught.
spec fn runs_in_parallel(operation: Operation, is_marked: Bool) -> Bool {
  operation is :fork or (is_marked and operation is :fill | :copy_array)
}

pub fn price(operation: Operation, items: Size = 0, is_marked: Bool = false) -> Cost {
  // An operation pays for every item, however it's marked.
  claim result.work == 1 + items

  // The chain is the one number that the table gives, so a mark can't shorten a serial operation.
  claim result.chain
    == 1 + if runs_in_parallel(operation, is_marked) { items.bit_width() } else { items }

  // The last two follow from the first two, but don't read `runs_in_parallel` or the formula. They
  // guard against a change to the table that is made here and in the code alike.
  //
  // Nothing runs in parallel unless the program says so.
  claim if operation is not :fork and not is_marked { result.chain == result.work }

  // No mark can make a chain shorter than it takes to split the items up by halves.
  claim result.chain >= 1 + items.bit_width()

  is_shared = match operation.sharing {
    :serial => false
    :if_marked => is_marked
    :always => true
  }

  // Shared items are the nodes of a balanced binary tree, so their chain is its height.
  Cost { work: 1 + items, chain: 1 + if is_shared { items.bit_width() } else { items } }
}

test "shared items add the height of a balanced tree to the chain" {
  chains = [0, 1, 2, 3, 4, 7, 8, 1000].map(branches => price(:fork, branches).chain)
  expect chains == [1, 2, 3, 3, 4, 4, 5, 11]
}

test "a mark only helps an operation that can share its items" {
  expect price(:copy_array, 1000, is_marked: true) == Cost { work: 1001, chain: 11 }
  expect price(:copy_array, 1000) == Cost { work: 1001, chain: 1001 }
  expect price(:copy_list, 1000, is_marked: true) == Cost { work: 1001, chain: 1001 }
}
