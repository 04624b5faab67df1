// Estimates how a cost grows, from a few measurements. This is the only floating-point arithmetic
// in the program, and it never affects a cost.

pub data Point { size: Int, cost: Int } where size >= 1 and cost >= 0

// Each is n^power × (log n)^logs. The simpler of two similar curves comes first.
pub table Curve | label: Str  | power: F64 | logs: Int {
  logarithmic   | "log n"     | 0.0        | 1
  log_squared   | "log^2 n"   | 0.0        | 2
  log_cubed     | "log^3 n"   | 0.0        | 3
  square_root   | "sqrt n"    | 0.5        | 0
  linear        | "n"         | 1.0        | 0
  n_log_n       | "n log n"   | 1.0        | 1
  n_log_squared | "n log^2 n" | 1.0        | 2
  quadratic     | "n^2"       | 2.0        | 0
  n2_log_n      | "n^2 log n" | 2.0        | 1
  cubic         | "n^3"       | 3.0        | 0
}

pub type Growth = unclear | constant | curve(Curve) | power(F64) | exponential

// Small inputs are mostly overhead, so only this many of the largest are looked at.
const points_used = 6
const fewest_points = 4

// A curve that's typically further than this from the measurements doesn't describe them.
const worst_error = 0.08

// A power that's read off the measurements has to be this many times closer than a familiar curve.
const familiarity = 6.0

// The points are in order of size, and no two have the same one.
pub fn estimate(all_points: [Point]) -> Growth {
  points = all_points.last_items(points_used)
  if points.size < fewest_points { return :unclear }
  if stays_level(points) { return :constant }

  // A line that only runs on large inputs is judged by those.
  first_used = (points.find_last_where(point => point.cost == 0) else -1) + 1
  if points.size - first_used < fewest_points { return :unclear }
  fit_rising(points[first_used..])
}

// Whether the larger half of the inputs cost no more than the smaller half, give or take 2%.
fn stays_level(points: [Point]) -> Bool {
  half = points.size / 2
  highest(points[half..]) <= 1.02 * highest(points[..half])
}

fn highest(points: [Point]) -> F64 {
  F64(points.map(point => point.cost).max() else panic("each half has points"))
}

fn fit_rising(points: [Point]) -> Growth {
  power = fit_logarithm(points, size => size.ln())
  exponential = fit_logarithm(points, size => size)
  if power.slope > 1.5 and exponential.error < power.error / 2.0 and last_power(points) > 4.0 {
    return :exponential
  }

  var best: Growth = :unclear, best_error = worst_error
  for curve in Curve.all {
    fit = fit_curve(points, curve)
    if fit.slope > 0.0 and fit.error < best_error {
      (best, best_error) = (:curve(curve), fit.error)
    }
  }

  is_closer = best is :unclear or power.error * familiarity < best_error
  if power.slope > 0.1 and power.error < worst_error and is_closer {
    :power(power.slope)
  } else {
    best
  }
}

// The power of n that would explain the rise between the two largest inputs.
fn last_power(points: [Point]) -> F64 {
  (before, last) = (points[points.size - 2], points[points.size - 1])
  (F64(last.cost) / F64(before.cost)).ln() / (F64(last.size) / F64(before.size)).ln()
}

data Observation { x: F64, y: F64, weight: F64 }

// `error` is the typical distance from a measurement, as a fraction of its cost.
data Fit { slope: F64, error: F64 }

// Fits cost = a + b × curve(n).
fn fit_curve(points: [Point], curve: Curve) -> Fit {
  fit_line(points.map(point => {
    (size, cost) = (F64(point.size), F64(point.cost))
    x = size.pow(curve.power) * size.ln().powi(curve.logs)
    Observation { x, y: cost, weight: 1.0 / (cost * cost) }
  }))
}

// Fits log cost = a + b × scale(n).
fn fit_logarithm(points: [Point], scale: fn(F64) -> F64) -> Fit {
  fit_line(points.map(point => Observation {
    x: scale(F64(point.size)),
    y: F64(point.cost).ln(),
    weight: 1.0,
  }))
}

// Weighted least squares.
fn fit_line(seen: [Observation]) -> Fit {
  total = seen.sum(each => each.weight)
  mean_x = seen.sum(each => each.weight * each.x) / total
  mean_y = seen.sum(each => each.weight * each.y) / total
  slope = seen.sum(each => each.weight * (each.x - mean_x) * (each.y - mean_y))
    / seen.sum(each => each.weight * (each.x - mean_x).powi(2))
  squares = seen.sum(each => each.weight * (each.y - mean_y - slope * (each.x - mean_x)).powi(2))
  Fit { slope, error: (squares / F64(seen.size)).sqrt() }
}

// Every label that names a rate starts with `~`, to mark it as an estimate.
pub fn Growth.label(self) -> Text {
  claim self is :unclear or result.starts_with("~")

  match self {
    :unclear => "unclear"
    :constant => "~1"
    :curve(curve) => "~{curve.label}"
    :power(power) => "~n^{power.to_fixed(1)}"
    :exponential => "~exponential"
  }
}

// Faster growth has a higher rank. A cost that rises in no clear way comes just above a level one.
pub fn Growth.rank(self) -> F64 {
  match self {
    :constant => 0.0
    :unclear => 0.001
    :curve(curve) => curve.power + 0.01 * F64(curve.logs)
    :power(power) => (power * 10.0).round() / 10.0
    :exponential => F64.infinity()
  }
}
