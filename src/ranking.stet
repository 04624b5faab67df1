// Ranks a solution's lines by how fast their costs grow.
import ./growth { Growth }
import ./study { Row, Study }

// A line's growth, how many times over its cost rose, and its cost on the largest input.
pub data LineCost { line: Size, growth: Growth, rise: F64, cost: Int }

// Returns the lines that cost anything on the largest input, with the fastest growing first, and
// the costliest first among equals.
pub fn ranked_lines(study: Study, cost: fn(Row, Size) -> Int) -> List<LineCost> {
  largest = study.rows.last() else return []
  var lines = List<LineCost>()
  for line in 1..=study.solution.program.last_line {
    if cost(largest, line) == 0 { continue }
    points = study.points(row => cost(row, line))
    lines.push(LineCost {
      line,
      growth: growth.estimate(points),
      rise: growth.rise(points),
      cost: cost(largest, line),
    })
  }

  lines.sorted_by(each => (-each.rank_among(lines), -each.cost))
}

// The innermost line often has no label, since small inputs don't reach it. So a line with none
// ranks as high as any that rose no more and costs no more.
fn LineCost.rank_among(self, lines: [LineCost]) -> F64 {
  var rank = @growth.rank()
  if @growth is not :unclear { return rank }
  for other in lines {
    if other.rise <= @rise and other.cost <= @cost { rank = max(rank, other.growth.rank()) }
  }

  rank
}
