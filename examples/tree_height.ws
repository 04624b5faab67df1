# Try it with --input-file examples/tree_input.ws.
fn solve(node) {
  if node == nil { return 0 }
  let left, right = par(solve(node[0]), solve(node[1]))
  return 1 + max(left, right)
}
