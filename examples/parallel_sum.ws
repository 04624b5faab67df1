# Adds up an array by halves: linear work on a logarithmic chain.
fn solve(xs) { return sum(xs, 0, len(xs)) }

fn sum(xs, low, high) {
  if high == low { return 0 }
  if high - low == 1 { return xs[low] }
  let middle = (low + high) / 2
  let left, right = par(sum(xs, low, middle), sum(xs, middle, high))
  return left + right
}
