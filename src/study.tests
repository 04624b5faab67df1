fn study_of(source: Str) -> Study {
  measure(
    trial.load_solution("test.ws", source),
    trial.load_arguments("n"),
    plan([4, 8, 16, 32], none),
  )
}

// Its first and last lines both cost something.
const loops = `
  fn solve(n) { array(500, 0)
    for i in 0..n {}
    if n < 32 {
      range(n)
    }
    par for i in 0..n { range(n) }
    for i in 0..2 * n {} }
  `

test "lines are ranked by growth and then by cost, and those that are listed add up to the totals" {
  study = study_of(loops)
  by_work = study.ranked_lines((row, line) => row.work_by_line[line])
  expect by_work.map(each => (Int(each.line), each.cost))
    == [(6, 33 + 32 * 33), (7, 66), (2, 33), (1, 501), (3, 2)]
  expect by_work.sum(each => each.cost) == study.rows[3].cost(:work)

  by_chain = study.ranked_lines((row, line) => row.chain_by_line[line])
  expect by_chain.map(each => (Int(each.line), each.cost))
    == [(7, 66), (6, 7 + 33), (2, 33), (1, 501), (3, 2)]
  expect by_chain.sum(each => each.cost) == study.rows[3].cost(:chain)
}

const queens = `
  fn solve(n) { return place(array(n, 0), 0) }
  fn place(columns, row) {
    if row == len(columns) { return 1 }
    let total = 0
    for c in 0..len(columns) {
      let is_free = true
      for r in 0..row {
        if columns[r] == c or abs(columns[r] - c) == row - r { is_free = false }
      }
      if is_free {
        columns[row] = c
        total += place(columns, row + 1)
      }
    }
    return total
  }
  `

// The default plan gets this far. Line 8 doesn't run at n = 1, so it has too few sizes for a label.
test "the line that grows most and does most of the work comes first, even with no label" {
  study = measure(
    trial.load_solution("test.ws", queens),
    trial.load_arguments("n"),
    plan([1, 2, 4, 8], none),
  )
  first = study.ranked_lines((row, line) => row.work_by_line[line])[0]
  expect first.line == 8 and first.growth is :unclear
  expect 2 * first.cost > study.rows[3].cost(:work)
}
