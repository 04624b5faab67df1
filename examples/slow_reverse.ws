# Looks linear, but concat copies its first list every time. Try it with --input 'to_list(range(n))'.
fn solve(xs) {
  if xs == nil { return nil }
  let rest = solve(tail(xs))
  return concat(rest, list(head(xs)))
}
