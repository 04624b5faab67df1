# Sorts the two halves in parallel. The merge is serial, so it makes up most of the chain.
fn solve(xs) {
  let n = len(xs)
  if n <= 1 { return xs }
  let left, right = par(solve(slice(xs, 0, n / 2)), solve(slice(xs, n / 2, n)))
  return merge(left, right)
}

fn merge(a, b) {
  let out = array(len(a) + len(b), 0)
  let i = 0
  let j = 0
  for k in 0..len(out) {
    if j == len(b) or i < len(a) and a[i] <= b[j] {
      out[k] = a[i]
      i += 1
    } else {
      out[k] = b[j]
      j += 1
    }
  }
  return out
}
