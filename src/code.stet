// A compiled program: instructions for a machine with one stack, which holds both the variables of
// the calls in progress and the values that expressions are working on.
import ./operators { Arithmetic, Comparison }

pub table Builtin | parameters: Size | can_be_marked: Bool = false {
  min             | 2
  max             | 2
  abs             | 1
  len             | 1
  array           | 2                | true
  range           | 1                | true
  push            | 2
  pop             | 1
  slice           | 3                | true
  concat          | 2                | true
  reverse         | 1                | true
  cons            | 2
  head            | 1
  tail            | 1
  to_list         | 1
  to_array        | 1
  random          | 3
  shuffle         | 2
  map             | 0
  has             | 2
  get             | 3
  remove          | 2
  keys            | 1
}

pub type Op =
  | number(Int)
  | truth(Bool)
  | nil
  | load(slot: Size)  // A slot is counted from the call's first parameter.
  | store(slot: Size)
  | declare  // The value on top becomes a variable where it is.
  | discard(count: Size)
  | negate
  | invert
  | calculate(Arithmetic)
  | compare(Comparison)
  | short_circuit(on: Bool, target: Size)  // Jumps if the top value is `on`, or else drops it.
  | check_truth
  | jump(target: Size)
  | jump_unless(target: Size)
  | next_number(exit: Size)  // Pushes the next value of a `for` over a range, or else jumps.
  | next_item(exit: Size)    // The same, for an array or a list.
  | literal(count: Size, is_list: Bool)
  | get_item
  | set_item
  | repeat_place  // Pushes the two values on top again, for `a[i] += v`.
  | call(function: Size)
  | builtin(Builtin, is_marked: Bool)
  | leave
  | fork(branches: Size)
  | fork_over_range  // There's a branch for each number in the range on top.
  | next_branch(exit: Size)  // This is `next_number` for a `par for`, whose fork has paid for it.
  | fork_over_items  // There's a branch for each item of the array or list on top.
  | next_item_branch(exit: Size)  // Pushes the item for the next of those, or else jumps.
  | end_branch
  | join

pub data Instruction { op: Op, line: Size }

pub data Function {
  name: Text,
  line: Size,
  parameters: Size,
  variables: Size = 0,  // How many names it declares, with its parameters.
  start: Size = 0,
  has_return_value: Bool = false,  // Whether any `return` in its text has a value.
}

pub data Program { instructions: List<Instruction>, functions: List<Function>, last_line: Size }

pub fn Program.find(self, name: Str) -> Size? { @functions.find_where(each => each.name == name) }
