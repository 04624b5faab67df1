// Estimates how a cost grows, from a few measurements. This uses floating point, but nothing here
// feeds back into a cost.
part curves, exact_fits

import ./least_squares { Fit, fit_beside, fit_line }

pub data Point { size: Int, cost: Int } where size >= 1 and cost >= 0

pub type Growth = unclear | curve(Curve) | power(F64) | exponential

// Small inputs are mostly overhead, so only this many of the largest are looked at.
const points_used = 6
const fewest_points = 4

// Errors are the typical distance between a fit and a measurement, as a fraction of its cost.
const exact_error = 0.0003
const close_error = 0.05
const worst_error = 0.4

// A power of n that's further than this from every curve is named by its number.
const power_tolerance = 0.12

// A cost has to rise faster than this power of n to be exponential.
const steep_power = 3.5

spec fn never_falls(points: [Point]) -> Bool {
  every at in 1..points.size { points[at - 1].cost <= points[at].cost }
}

spec fn is_in_order(points: [Point]) -> Bool {
  every later in 0..points.size {
    every at in 0..later { points[at].size < points[later].size }
  }
}

// The points are in order of size, and no two have the same one.
pub fn estimate(all_points: [Point]) -> Growth {
  spec count = all_points.size
  spec is_called_level = result is :curve(:constant) and never_falls(all_points.last_items(6))

  // A cost that never falls is only ~1 if it's level from half of the largest size, or from less.
  claim if is_called_level {
    any start in 0..count {
      2 * all_points[start].size <= all_points[count - 1].size
        and every at in start..count { all_points[at].cost == all_points[count - 1].cost }
    }
  }

  // So nobody is told that it's level when it rose while n last doubled.
  claim if is_called_level and is_in_order(all_points) {
    every point in all_points {
      if 2 * point.size >= all_points[count - 1].size { point.cost == all_points[count - 1].cost }
    }
  }

  // But one that's the same at every size is ~1, given four sizes that span a doubling.
  claim if count >= 4 and 2 * all_points[0].size <= all_points[count - 1].size {
    if (every point in all_points { point.cost == all_points[0].cost }) {
      result is :curve(:constant)
    }
  }

  recent = all_points.last_items(points_used)
  growth = best_fit(recent)

  // An array's room or a search's depth can stay the same for almost a whole doubling.
  if growth is :curve(:constant)
      and not has_fall(recent)
      and not is_level_for_a_doubling(all_points) {
    return :unclear
  }

  growth
}

fn has_fall(points: [Point]) -> Bool { not points.map(point => point.cost).is_sorted() }

// Whether the cost is the same all the way from half of the largest size, or from less.
fn is_level_for_a_doubling(points: [Point]) -> Bool {
  largest = points.last() else return false
  start = points.find_last_where(point => point.size <= largest.size / 2) else return false
  points[start..].all(point => point.cost == largest.cost)
}

fn best_fit(recent: [Point]) -> Growth {
  if recent.size < fewest_points { return :unclear }
  if recent.last_items(fewest_points).all(point => point.cost == recent[recent.size - 1].cost) {
    return if are_close(recent) and has_fall(recent) { :unclear } else { :curve(:constant) }
  }

  if curve_beside_log(recent) is some(curve) { return :curve(curve) }

  // A line that only runs on large inputs is judged by those.
  points = recent[(recent.find_last_where(point => point.cost == 0) else -1) + 1..]
  if points.size < fewest_points { return :unclear }
  if is_exponential(points) { return :exponential }
  if are_close(points) { return exact_rate(points) else :unclear }

  // Most costs are a formula in n, and then a curve shows even under large lower terms.
  if best_curve(points, exact_error, :next_term) is some(curve) { return :curve(curve) }

  // Overhead flattens a slope, so look for a curve that does much better than any power.
  better_error = min(fit_power(points).error / 2.0, close_error)
  if best_curve(points, better_error, :nothing) is some(curve) { return :curve(curve) }
  nearest_by_slope(points)
}

// Whether the sizes span less than a doubling.
fn are_close(points: [Point]) -> Bool { points[0].size > points[points.size - 1].size / 2 }

// How many times over the cost rose, across the sizes that an estimate looks at.
pub fn rise(all_points: [Point]) -> F64 {
  require not all_points.is_empty()

  recent = all_points.last_items(points_used)
  F64(recent[recent.size - 1].cost) / F64(max(recent[0].cost, 1))
}

// The cost never falls, it ends by rising faster than any curve, and its logarithm follows n better
// than log n.
fn is_exponential(points: [Point]) -> Bool {
  if has_fall(points) or is_one_jump(points) { return false }
  ending = points.last_items(3)
  by_size = fit_line(ending.map(point => F64(point.size)), log_costs(ending))
  fit_power(ending.last_items(2)).slope > steep_power and by_size.error < fit_power(ending).error
}

// Between sizes that are close together, an array that doubles is steeper than any curve. But it's
// a small jump, and the steps before it don't speed up toward it as an exponential's do.
fn is_one_jump(points: [Point]) -> Bool {
  [a, b, c, d] = points.last_items(4) else panic("there are at least four")
  if F64(d.cost) > F64(c.cost) * F64(2).pow(steep_power) { return false }
  (first, second, third) = (pace(a, b), pace(b, c), pace(c, d))
  not (0.0 < first < second and (second / first).powi(3) > third / second)
}

fn pace(from: Point, to: Point) -> F64 { F64(to.cost - from.cost) / F64(to.size - from.size) }

// A cost that depends on the data is too noisy for that, so this goes by its slope on log-log axes.
fn nearest_by_slope(points: [Point]) -> Growth {
  fit = fit_power(points)

  // The closer the sizes, the less noise it takes to tilt the slope. Four that double count in
  // full.
  spread = min((F64(points[points.size - 1].size) / F64(points[0].size)).log2() / 3.0, 1.0)
  if not fit.error < worst_error * spread { return :unclear }

  // A logarithm's curve is 0 at n = 1, which has no place on those axes.
  sizes = points.map(point => point.size).filter(size => size > 1)
  distances = Curve.all.map(curve => {
    line = fit_line(sizes.map(size => F64(size).ln()), sizes.map(size => curve.at(size).ln()))
    (line.slope - max(fit.slope, 0.0)).abs()
  })

  nearest = distances.find_min_by(distance => distance) else panic("there are curves")
  if distances[nearest] < power_tolerance { :curve(Curve.all[nearest]) } else { :power(fit.slope) }
}

fn increase(points: [Point]) -> Int { points[points.size - 1].cost - points[0].cost }
fn costs_of(points: [Point]) -> List<F64> { points.map(point => F64(point.cost)) }
fn log_costs(points: [Point]) -> List<F64> { points.map(point => F64(point.cost).ln()) }

fn fit_power(points: [Point]) -> Fit {
  fit_line(points.map(point => F64(point.size).ln()), log_costs(points))
}

// Every label that names a rate starts with `~`, to mark it as an estimate.
pub fn Growth.label(self) -> Text {
  claim self is :unclear or result.starts_with("~")

  match self {
    :unclear => "unclear"
    :curve(curve) => "~{curve.label}"
    :power(power) => "~n^{power.to_fixed(1)}"
    :exponential => "~exponential"
  }
}

// Faster growth has a higher rank. A cost that changes in no clear way comes just above a level
// one.
pub fn Growth.rank(self) -> F64 {
  match self {
    :unclear => 0.001
    :curve(curve) => curve.power + 0.01 * F64(curve.logs)
    :power(power) => (power * 10.0).round() / 10.0
    :exponential => F64.infinity()
  }
}
