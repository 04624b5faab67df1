fn solve(n) { return place(array(n, 0), 0, n) }
fn place(cols, row, n) {
  if row == n { return 1 }
  let total = 0
  for c in 0..n {
    let ok = true
    for r in 0..row {
      if cols[r] == c or abs(cols[r] - c) == row - r { ok = false; break }
    }
    if ok {
      cols[row] = c
      total += place(cols, row + 1, n)
    }
  }
  return total
}
