// Estimates how a cost grows, from a few measurements. This uses floating point, but nothing here
// feeds back into a cost.
part curves, exact_fits

import ./least_squares { Fit, fit_beside, fit_line }

pub data Point { size: Int, cost: Int } where size >= 1 and cost >= 0

pub type Growth = unclear | curve(Curve) | power(F64) | exponential

// Small inputs are mostly overhead, so only this many of the largest are looked at.
const points_used = 6

// A curve, a lower term and a constant can go through any three points.
const fewest_points = 4

spec fn never_falls(points: [Point]) -> Bool {
  every at in 1..points.size { points[at - 1].cost <= points[at].cost }
}

spec fn is_in_order(points: [Point]) -> Bool {
  every later in 0..points.size {
    every at in 0..later { points[at].size < points[later].size }
  }
}

// Applies the rules for a label in order, and the first that has an answer wins. The points are in
// order of size, and no two have the same one.
pub fn estimate(all_points: [Point]) -> Growth {
  spec count = all_points.size
  spec is_called_level = result is :curve(:constant) and never_falls(all_points.last_items(6))

  // A cost that never falls is only ~1 if it's level from half of the largest size, or from less.
  claim if is_called_level {
    any start in 0..count {
      2 * all_points[start].size <= all_points[count - 1].size
        and every at in start..count { all_points[at].cost == all_points[count - 1].cost }
    }
  }

  // So nobody is told that it's level when it rose while n last doubled.
  claim if is_called_level and is_in_order(all_points) {
    every point in all_points {
      if 2 * point.size >= all_points[count - 1].size { point.cost == all_points[count - 1].cost }
    }
  }

  // But one that's the same at every size is ~1, given four sizes that span a doubling.
  claim if count >= 4 and 2 * all_points[0].size <= all_points[count - 1].size {
    if (every point in all_points { point.cost == all_points[0].cost }) {
      result is :curve(:constant)
    }
  }

  recent = all_points.last_items(points_used)
  if recent.size < fewest_points { return :unclear }
  if is_level(recent.last_items(fewest_points)) { return constant_or_unclear(all_points) }

  // First come the costs that follow a formula, or that outrun every curve.
  if curve_beside_log(recent) is some(curve) { return :curve(curve) }
  points = after_last_zero(recent)
  if points.size < fewest_points { return :unclear }
  if is_exponential(points) { return :exponential }
  if are_close(points) { return rate_at_close_sizes(points) else :unclear }
  if curve_of_formula(points) is some(curve) { return :curve(curve) }

  // A cost that depends on the data is too noisy for those, so it goes by its trend.
  trend = fit_power(points)
  if curve_under_overhead(points, trend) is some(curve) { return :curve(curve) }
  if is_too_noisy(points, trend) { return :unclear }
  nearest = curve_with_slope(points, trend.slope) else return :power(trend.slope)
  if nearest is :constant { constant_or_unclear(all_points) } else { :curve(nearest) }
}

// Judges a cost that looks flat. Nothing else gives ~1.
//
// An array's room or a search's depth can stay the same for almost a whole doubling, so a cost that
// never falls has to be level for a whole one. One that falls is noisy, and only needs sizes that
// span one.
fn constant_or_unclear(all_points: [Point]) -> Growth {
  recent = all_points.last_items(points_used)
  is_constant = if has_fall(recent) {
    not are_close(recent)
  } else {
    is_level_for_a_doubling(all_points)
  }

  if is_constant { :curve(:constant) } else { :unclear }
}

// Whether the cost is the same all the way from half of the largest size, or from less.
fn is_level_for_a_doubling(points: [Point]) -> Bool {
  largest = points.last() else return false
  start = points.find_last_where(point => point.size <= largest.size / 2) else return false
  is_level(points[start..])
}

// A line that only runs on large inputs is judged by those.
fn after_last_zero(points: [Point]) -> [Point] {
  points[(points.find_last_where(point => point.cost == 0) else -1) + 1..]
}

// A cost has to rise faster than this power of n to be exponential. It's clear of the steepest
// curve, which is n^3.
const steep_power = 3.5

// The cost never falls, it ends by rising faster than any curve, and its logarithm follows n better
// than log n.
fn is_exponential(points: [Point]) -> Bool {
  if has_fall(points) or is_one_jump(points) { return false }
  ending = points.last_items(3)
  by_size = fit_line(ending.map(point => F64(point.size)), log_costs(ending))
  fit_power(ending.last_items(2)).slope > steep_power and by_size.error < fit_power(ending).error
}

// Between sizes that are close together, an array that doubles is steeper than any curve. But it's
// a small jump, and the steps before it don't speed up toward it as an exponential's do. Those
// speed up by about the same factor each time, so a last factor that's its cube counts as a jump.
fn is_one_jump(points: [Point]) -> Bool {
  [a, b, c, d] = points.last_items(4) else panic("there are at least four")
  if F64(d.cost) > F64(c.cost) * F64(2).pow(steep_power) { return false }
  (first, second, third) = (pace(a, b), pace(b, c), pace(c, d))
  not (0.0 < first < second and (second / first).powi(3) > third / second)
}

fn pace(from: Point, to: Point) -> F64 { F64(to.cost - from.cost) / F64(to.size - from.size) }

// A curve that's off by more than this much of each cost doesn't fit, however a power does.
const near_error = 0.05

// Overhead flattens a trend, so this looks for a curve that has under half of the trend's error.
fn curve_under_overhead(points: [Point], trend: Fit) -> RisingCurve? {
  best_curve(points, min(trend.error / 2.0, near_error), :nothing)
}

// With this error in its logarithm, a cost is typically half as large again as its trend, or two
// thirds of it.
const worst_error = 0.4

// The closer the sizes, the less noise it takes to tilt the trend. Only sizes that span this many
// doublings, as the fewest that double do, are allowed all of `worst_error`.
const full_spread = F64(fewest_points - 1)

fn is_too_noisy(points: [Point], trend: Fit) -> Bool {
  doublings = (F64(points[points.size - 1].size) / F64(points[0].size)).log2()
  not trend.error < worst_error * min(doublings / full_spread, 1.0)
}

// A power of n that's further than this from every curve is named by its number. It's about the gap
// between n and n log n at the largest default sizes.
const power_tolerance = 0.12

// Returns the curve whose own trend, over the same sizes, is nearest to the slope.
fn curve_with_slope(points: [Point], slope: F64) -> Curve? {
  // A logarithm's curve is 0 at n = 1, which has no place on log-log axes.
  sizes = points.map(point => point.size).filter(size => size > 1)
  distances = Curve.all.map(curve => {
    line = fit_line(sizes.map(size => F64(size).ln()), sizes.map(size => curve.at(size).ln()))
    (line.slope - max(slope, 0.0)).abs()
  })

  nearest = distances.find_min_by(distance => distance) else panic("there are curves")
  if distances[nearest] < power_tolerance { Curve.all[nearest] } else { none }
}

// Fits a line on log-log axes, so that its slope is a power of n.
fn fit_power(points: [Point]) -> Fit {
  fit_line(points.map(point => F64(point.size).ln()), log_costs(points))
}

fn is_level(points: [Point]) -> Bool {
  points.all(point => point.cost == points[points.size - 1].cost)
}

fn has_fall(points: [Point]) -> Bool { not points.map(point => point.cost).is_sorted() }

// Whether the sizes span less than a doubling.
fn are_close(points: [Point]) -> Bool { points[0].size > points[points.size - 1].size / 2 }

fn increase(points: [Point]) -> Int { points[points.size - 1].cost - points[0].cost }
fn costs_of(points: [Point]) -> List<F64> { points.map(point => F64(point.cost)) }
fn log_costs(points: [Point]) -> List<F64> { points.map(point => F64(point.cost).ln()) }

// How many times over the cost rose, across the sizes that an estimate looks at.
pub fn rise(all_points: [Point]) -> F64 {
  require not all_points.is_empty()

  recent = all_points.last_items(points_used)
  F64(recent[recent.size - 1].cost) / F64(max(recent[0].cost, 1))
}

// Every label that names a rate starts with `~`, to mark it as an estimate.
pub fn Growth.label(self) -> Text {
  claim self is :unclear or result.starts_with("~")

  match self {
    :unclear => "unclear"
    :curve(curve) => "~{curve.label}"
    :power(power) => "~n^{power.to_fixed(1)}"
    :exponential => "~exponential"
  }
}

// A factor of log n adds this to a rank, which is less than the tenth that sets two powers apart.
const rank_of_log = 0.01

// Faster growth has a higher rank. A cost that changes in no clear way comes just above a level
// one, and a power ranks as it's printed.
pub fn Growth.rank(self) -> F64 {
  match self {
    :unclear => rank_of_log / 10.0
    :curve(curve) => curve.power + rank_of_log * F64(curve.logs)
    :power(power) => (power * 10.0).round() / 10.0
    :exponential => F64.infinity()
  }
}
