// The values that a candidate's program works on.

pub type Value = number(Int) | truth(Bool) | nil

// Names the kind of a value, for a message.
pub fn Value.description(self) -> Str {
  match self {
    :number(_) => "a number"
    :truth(_) => "true or false"
    :nil => "nil"
  }
}
