// The solutions that the tests of more than one command use.

pub const sum = `
  fn solve(xs) {
    let total = 0
    for x in xs { total += x }
    return total
  }
  `

// Adds up its input as `sum` does, but empties it, and is wrong from 5 items on.
pub const draining_sum = `
  fn solve(xs) {
    let total = 0
    for i in 0..min(len(xs), 4) { total += pop(xs) }
    return total
  }
  `

pub const pairs = `
  fn solve(xs) {
    let total = 1000 * len(array(1000, 0))
    par for i in 0..len(xs) {
      for x in xs {}
    }
    return total
  }
  `

pub const squares = `
  fn solve(xs) {
    let out = par array(len(xs), 0)
    par for x in xs { out[x] = x * x }
    return out
  }
  `

pub const looping_fibonacci = `
  fn solve(n) {
    let a = 0
    let b = 1
    for i in 0..n {
      let c = (a + b) % 1000000007
      a = b
      b = c
    }
    return a
  }
  `
