# Sorts in place: quadratic work, but almost no memory beyond the input.
fn solve(xs) {
  for i in 1..len(xs) {
    let x = xs[i]
    let j = i
    while j > 0 and xs[j - 1] > x {
      xs[j] = xs[j - 1]
      j -= 1
    }
    xs[j] = x
  }
  return xs
}
