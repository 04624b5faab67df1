fn study_of(source: Str) -> Study {
  measure(
    trial.load_solution("test.ws", source),
    trial.load_arguments("n"),
    plan([4, 8, 16, 32], none),
  )
}

// Its first and last lines both cost something.
const loops = `
  fn solve(n) { array(500, 0)
    for i in 0..n {}
    if n < 32 {
      range(n)
    }
    par for i in 0..n { range(n) }
    for i in 0..2 * n {} }
  `

test "lines are ranked by growth and then by cost, and those that are listed add up to the totals" {
  study = study_of(loops)
  by_work = study.ranked_lines((row, line) => row.work_by_line[line])
  expect by_work.map(each => (Int(each.line), each.cost))
    == [(6, 33 + 32 * 33), (7, 66), (2, 33), (1, 501), (3, 2)]
  expect by_work.sum(each => each.cost) == study.rows[3].cost(:work)

  by_chain = study.ranked_lines((row, line) => row.chain_by_line[line])
  expect by_chain.map(each => (Int(each.line), each.cost))
    == [(7, 66), (6, 7 + 33), (2, 33), (1, 501), (3, 2)]
  expect by_chain.sum(each => each.cost) == study.rows[3].cost(:chain)
}
