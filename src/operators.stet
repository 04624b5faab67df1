// What the operators do to whole numbers.

pub table Arithmetic | symbol: Str {
  add                | "+"
  subtract           | "-"
  multiply           | "*"
  divide             | "/"
  remainder          | "%"
}

pub table Comparison | symbol: Str {
  equal              | "=="
  unequal            | "!="
  below              | "<"
  at_most            | "<="
  above              | ">"
  at_least           | ">="
}

// The answer with no limit on a number's size.
spec fn exact(operator: Arithmetic, a: Int, b: Int) -> Int {
  match operator {
    :add => a + b
    :subtract => a - b
    :multiply => a * b
    :divide => rounded_down(a, b)
    :remainder => a - b * rounded_down(a, b)
  }
}

spec fn rounded_down(a: Int, b: Int) -> Int {
  if b == 0 { return 0 }
  if a % b != 0 and (a < 0) != (b < 0) { a / b - 1 } else { a / b }
}

spec fn fits(number: Int) -> Bool { Int.min_value() <= number <= Int.max_value() }

// Returns none for a division by zero, or an answer that doesn't fit in 64 bits. Division rounds
// down, so `i % n` is an index even where i is negative.
pub fn Arithmetic.apply(self, a: Int, b: Int) -> Int? {
  claim (result is none)
    == ((self is :divide | :remainder and b == 0) or not fits(exact(self, a, b)))
  claim if result is some(answer) { answer == exact(self, a, b) }

  match self {
    :add => a.checked_add(b)
    :subtract => a.checked_sub(b)
    :multiply => a.checked_mul(b)
    :divide => if b == 0 or (b == -1 and a == Int.min_value()) { none } else { a.floor_div(b) }
    :remainder => if b == 0 { none } else { a.floor_mod(b) }
  }
}

pub fn Comparison.holds(self, a: Int, b: Int) -> Bool {
  match self {
    :equal => a == b
    :unequal => a != b
    :below => a < b
    :at_most => a <= b
    :above => a > b
    :at_least => a >= b
  }
}

test "division rounds down, and the extremes don't wrap" {
  expect Arithmetic.divide.apply(-7, 2) == -4 and Arithmetic.remainder.apply(-7, 2) == 1
  expect Arithmetic.divide.apply(Int.min_value(), -1) is none
  expect Arithmetic.remainder.apply(Int.min_value(), -1) == 0
  expect Arithmetic.add.apply(Int.max_value(), 1) is none
}
