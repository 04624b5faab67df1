# An input file for tree_height.ws: a balanced tree of n nodes, each of which is [left, right].
fn input(n) { return [tree(n)] }

fn tree(n) {
  if n == 0 { return nil }
  return [tree((n - 1) / 2), tree(n / 2)]
}
