// The values that a candidate's program works on.

// An object's place in the heap.
pub type Id = Size

// nil is also the empty list. Copying an array, a list or a map only copies its Id.
pub type Value = number(Int) | truth(Bool) | nil | array(Id) | list(Id) | map(Id)

// Returns none for a value that isn't in the heap.
pub inline fn Value.object(self) -> Id? {
  if self is :array(id) | :list(id) | :map(id) { id } else { none }
}

// Names the kind of a value, for a message.
pub fn Value.description(self) -> Str {
  match self {
    :number(_) => "a number"
    :truth(_) => "true or false"
    :nil => "nil"
    :array(_) => "an array"
    :list(_) => "a list"
    :map(_) => "a map"
  }
}
