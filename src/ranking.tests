import ./plans { InputSize }
import ./trial

fn study_of(source: Str, sizes: [InputSize]) -> Study {
  solution = trial.load_solution("test.ws", source)
  study.measure(solution, trial.load_arguments("n"), plans.plan(sizes, none))
}

// Its first and last lines both cost something.
const loops = `
  fn solve(n) { array(500, 0)
    for i in 0..n {}
    if n < 32 {
      range(n)
    }
    par for i in 0..n { range(n) }
    for i in 0..2 * n {} }
  `

test "lines are ranked by growth and then by cost, and those that are listed add up to the totals" {
  found = study_of(loops, [4, 8, 16, 32])
  by_work = ranked_lines(found, (row, line) => row.work_by_line[line])
  expect by_work.map(each => (Int(each.line), each.cost))
    == [(6, 33 + 32 * 33), (7, 66), (2, 33), (1, 501), (3, 2)]
  expect by_work.sum(each => each.cost) == found.rows[3].cost(:work)

  by_chain = ranked_lines(found, (row, line) => row.chain_by_line[line])
  expect by_chain.map(each => (Int(each.line), each.cost))
    == [(7, 66), (6, 7 + 33), (2, 33), (1, 501), (3, 2)]
  expect by_chain.sum(each => each.cost) == found.rows[3].cost(:chain)
}

const queens = `
  fn solve(n) { return place(array(n, 0), 0) }
  fn place(columns, row) {
    if row == len(columns) { return 1 }
    let total = 0
    for c in 0..len(columns) {
      let is_free = true
      for r in 0..row {
        if columns[r] == c or abs(columns[r] - c) == row - r { is_free = false }
      }
      if is_free {
        columns[row] = c
        total += place(columns, row + 1)
      }
    }
    return total
  }
  `

// Line 8 doesn't run at n = 1, so it has too few of these sizes for a label.
test "the line that grows most and does most of the work comes first, even with no label" {
  found = study_of(queens, [1, 2, 4, 8])
  first = ranked_lines(found, (row, line) => row.work_by_line[line])[0]
  expect first.line == 8 and first.growth is :unclear
  expect 2 * first.cost > found.rows[3].cost(:work)
}

type Formula = level | linear | quadratic | quartic | doubling
type SizeCount = Int where 1 <= it <= 6

// A line that starts to run at some size, and may do more than its formula at any of them.
data Shape { formula: Formula, scale: u8, idle_sizes: u8, extra: [u8; 6] }

fn Shape.cost(self, at: Size) -> Int {
  if at < @idle_sizes % 6 { return 0 }
  n = 1 << at
  steps = match @formula {
    :level => 1
    :linear => n
    :quadratic => n.pow(2)
    :quartic => n.pow(4)
    :doubling => 1 << n
  }

  steps * (1 + Int(@scale)) + @extra[at]
}

test "a line with no label is never listed below one that it both outgrew and outweighs" (
  shapes: [Shape; 5],
  sizes: SizeCount,
) {
  rows = List.filled_by(sizes, at => Row {
    size: InputSize(1 << at),
    costs: [],
    work_by_line: [0] + shapes.map(shape => shape.cost(at)),
    chain_by_line: [],
  })

  found = Study { solution: trial.load_solution("test.ws", "\n\n\n\nfn solve() \{}"), rows }
  ranked = ranked_lines(found, (row, line) => row.work_by_line[line])
  expect ranked.size == shapes.count(shape => shape.cost(sizes - 1) > 0)
  for at, lower in ranked {
    for higher in ranked[..at] {
      lower_start = max(rows[0].work_by_line[lower.line], 1)
      higher_start = max(rows[0].work_by_line[higher.line], 1)
      has_outgrown = lower.cost * higher_start >= higher.cost * lower_start
      if lower.growth is :unclear { expect not (has_outgrown and lower.cost > higher.cost) }

      // Lines with labels stay in the order of their labels.
      if lower.growth is not :unclear and higher.growth is not :unclear {
        expect lower.growth.rank() <= higher.growth.rank()
      }
    }
  }
}

fn line_label(line: Str, sizes: [InputSize]) -> Text {
  found = study_of("fn solve(n) \{ {line} }", sizes)
  ranked_lines(found, (row, at) => row.work_by_line[at])[0].growth.label()
}

test "a line's label follows the same rules as a total's" {
  halving = `while n > 1 { n = n / 2; range(50) }`
  expect line_label(halving, [40, 41, 42, 43]) == "unclear"
  expect line_label(`let a = []; for i in 0..n { push(a, i) }`, [14, 15, 16, 17, 18, 19])
    == "unclear"
  expect line_label("range(n * n); {halving}", [2, 4, 8, 16, 32, 64]) == "~n^2"
}
