// Fits straight lines by least squares. With no weights, every point counts the same.

// The error is the root mean square of the distances from the line, under the fit's own weights.
pub data Fit { slope: F64, error: F64 }

// Fits y = a + slope × x.
pub fn fit_line(xs: [F64], ys: [F64], weights: [F64] = []) -> Fit {
  line = best_line(xs, ys, weights)
  squares = weighted_sum(xs.size, weights, at => line.residual(xs[at], ys[at]).powi(2))
  Fit { slope: line.slope, error: (squares / F64(xs.size)).sqrt() }
}

// Fits y = a + b × other + slope × x, by taking the other term's part out of both sides first.
pub fn fit_beside(other: [F64], xs: [F64], ys: [F64], weights: [F64] = []) -> Fit {
  fit_line(residuals(other, xs, weights), residuals(other, ys, weights), weights)
}

// A fitted line goes through the mean of its points.
data Line { mean_x: F64, mean_y: F64, slope: F64 }

fn Line.residual(self, x: F64, y: F64) -> F64 { y - @mean_y - @slope * (x - @mean_x) }

fn best_line(xs: [F64], ys: [F64], weights: [F64]) -> Line {
  total = weighted_sum(xs.size, weights, _ => 1.0)
  mean_x = weighted_sum(xs.size, weights, at => xs[at]) / total
  mean_y = weighted_sum(xs.size, weights, at => ys[at]) / total
  slope = weighted_sum(xs.size, weights, at => (xs[at] - mean_x) * (ys[at] - mean_y))
    / weighted_sum(xs.size, weights, at => (xs[at] - mean_x).powi(2))
  Line { mean_x, mean_y, slope }
}

fn residuals(xs: [F64], ys: [F64], weights: [F64]) -> List<F64> {
  line = best_line(xs, ys, weights)
  List.filled_by(xs.size, at => line.residual(xs[at], ys[at]))
}

fn weighted_sum(count: Size, weights: [F64], term: fn(Int) -> F64) -> F64 {
  var sum = 0.0
  for at in 0..count {
    sum += term(at) * if weights.is_empty() { 1.0 } else { weights[at] }
  }

  sum
}

test "a fit's error has the same weights as its line" {
  expect fit_line([0.0, 0.0, 2.0, 2.0], [0.0, 2.0, 6.0, 8.0]) == Fit { slope: 3.0, error: 1.0 }
  expect fit_line([0.0, 1.0, 2.0], [1.0, 3.0, 99.0], weights: [1.0, 1.0, 0.0])
    == Fit { slope: 2.0, error: 0.0 }
}

test "a fit beside another term isn't tilted by it" {
  fit = fit_beside([1.0, 2.0, 3.0, 4.0], [1.0, 4.0, 9.0, 16.0], [59.0, 115.0, 175.0, 239.0])
  expect fit == Fit { slope: 2.0, error: 0.0 }
}
