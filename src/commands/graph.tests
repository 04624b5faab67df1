import server/scenarios
import ./solutions { squares }
import ./tool { graph, printed }

test "graph shows what each stretch waits for, as a table or for Graphviz" with scenarios {
  two = "fn solve(n) \{\nlet a, b = par(n + 1, n * n * n)\nreturn a + b\n}"
  as_table = """
       stretch  work  chain  lines  waits for
    *        0     3      3  2      -
             1     1      1  2      0
    *        2     2      2  2      0
    *        3     3      3  2 3    1 2

    A stretch is the steps between one fork or join and the next. * marks the longest chain.

    """
  expect graph(two, "-i n") == printed(as_table)
  dot = graph(two, "-i n --dot").stdout
  expect dot.starts_with("digraph") and dot.ends_with("  s1 -> s3\n  s2 -> s3 [color=red]\n}\n")
}

test "graph has a stretch for each turn of a par for over items" with scenarios {
  expected = """
       stretch  work  chain  lines  waits for
    *        0     8      8  2 3    -
    *        1     2      2  3      0
             2     2      2  3      0
    *        3     0      0  -      1 2

    A stretch is the steps between one fork or join and the next. * marks the longest chain.

    """
  expect graph(squares, "-n 2") == printed(expected)
}

const nested_forks = `
  fn solve(n) {
    let a, b = par(n + 1, both(n))
    return a + b
  }
  fn both(n) {
    let c, d = par(n * n * n, n - 1)
    return c + d
  }
  `

test "graph marks the longest chain through nested forks" with scenarios {
  expected = """
       stretch  work  chain  lines  waits for
    *        0     3      3  2      -
             1     1      1  2      0
    *        2     5      5  2 6    0
    *        3     2      2  6      2
             4     1      1  6      2
    *        5     3      3  6 7    3 4
    *        6     3      3  2 3    1 5

    A stretch is the steps between one fork or join and the next. * marks the longest chain.

    """
  expect graph(nested_forks, "-i n") == printed(expected)
}

test "graph --dot draws the longest chain through nested forks in red" with scenarios {
  expected = """
    digraph steps \{
      node [shape=box]
      s0 [label="lines 2\\nwork 3, chain 3", color=red]
      s1 [label="lines 2\\nwork 1, chain 1"]
      s0 -> s1
      s2 [label="lines 2 6\\nwork 5, chain 5", color=red]
      s0 -> s2 [color=red]
      s3 [label="lines 6\\nwork 2, chain 2", color=red]
      s2 -> s3 [color=red]
      s4 [label="lines 6\\nwork 1, chain 1"]
      s2 -> s4
      s5 [label="lines 6 7\\nwork 3, chain 3", color=red]
      s3 -> s5 [color=red]
      s4 -> s5
      s6 [label="lines 2 3\\nwork 3, chain 3", color=red]
      s1 -> s6
      s5 -> s6 [color=red]
    }

    """
  expect graph(nested_forks, "-i n --dot") == printed(expected)
}
