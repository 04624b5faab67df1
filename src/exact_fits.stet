// The rules that only name a rate if the cost follows it exactly, since a fit that's just near
// would mislead.
part of growth

// Costs are whole numbers, and have more terms than six points can pin down. So a fit is exact if
// what it leaves can be put down to rounding or to later terms, and these say how much that is.

// Rounding to whole steps leaves errors of about 0.3 of a step, and never more than 0.5.
const usual_rounding = 0.4
const most_rounding = 0.5

// Rounding only counts as such beside a term in log n if it's at most this much of what the curve
// accounts for.
const negligible_share = 0.001

// The terms after a formula's first two may be this much of each cost. Close sizes tell less, so
// there they may only be this much of the rise.
const later_terms_of_cost = 0.0003
const later_terms_of_rise = 0.0001

// Differences of large costs lose digits in floating point, so they only have to match this well.
const lost_digits = 1e-7

// Halving a problem adds a term in log n, which can outweigh the curve at all but the largest
// sizes. This returns the curve if six doubling sizes show exactly it, such a term and a constant.
fn curve_beside_log(points: [Point]) -> RisingCurve? {
  if points.size < points_used { return none }
  for at in 1..points.size {
    if points[at].size - points[at - 1].size != points[at - 1].size { return none }
  }

  // A square root is never whole at all six, so this has to allow for rounding.
  beyond_log = fit_line(Curve.logarithmic.values(points), costs_of(points)).error
  max_error = min(most_rounding, negligible_share * beyond_log)
  search = CurveSearch { points, lower_term: :logarithm, max_error }
  search.first_where(fit => fit.scale > 0.0)?.curve
}

// Most costs are a formula in n, and then a curve shows even under large lower terms.
fn curve_of_formula(points: [Point]) -> RisingCurve? {
  best_curve(points, later_terms_of_cost, :next_term)
}

// Between close sizes every curve is nearly straight, and one jump can tilt it into any other. So
// only these rules apply there, in this order.
fn rate_at_close_sizes(points: [Point]) -> Growth? {
  claim result is not some(:curve(:constant))

  if has_fall(points) { return none }
  if polynomial_degree(points) is some(degree) { return whole_power(F64(degree)) }

  // A loop whose count is rounded is off by up to a whole turn. One step alone could be anything.
  var step = 0
  for point in points { step = step.gcd(point.cost - points[0].cost) }
  if increase(points) <= step { return none }
  rounding = usual_rounding * F64(step)
  if is_rounded_line(points, rounding) { return :curve(:linear) }
  leading_power(points, rounding) else rounded_rate(points, rounding)
}

// These bound a fit's first term, as a share of the cost at the largest size.
const most_of_cost = 0.7     // The tangent of a square root only comes to a half.
const line_overshoot = 1.1   // That of n log n comes to more, until n is over 20,000.
const power_overshoot = 1.5  // A polynomial's lower terms can be negative, as in n(n - 1)(n - 2).
const canceled_out = 3.0     // Beyond this, the other terms do little but take it off again.

// A rival is only ruled out if its error is this many times what rounding could leave.
const rival_margin = 2.0

// Returns the degree of a rising polynomial that goes through every point, with one to spare. This
// takes Newton's divided differences until they're all the same.
fn polynomial_degree(points: [Point]) -> Int? {
  // Taking the first cost off keeps the low digits of large ones.
  var differences = points.map(point => F64(point.cost - points[0].cost))
  for degree in 1..points.size - 1 {
    differences = List.filled_by(points.size - degree, at => {
      (differences[at + 1] - differences[at]) / F64(points[at + degree].size - points[at].size)
    })

    leading = differences[0]
    if differences.all(each => (each - leading).abs() < lost_digits * leading) {
      // Noise can match just one spare point by chance, but then the terms mostly cancel out.
      is_chance =
        differences.size == 2 and share_of_cost(points, leading, F64(degree)) > canceled_out
      return if is_chance { none } else { degree }
    }
  }

  none
}

// Other curves pass for a line too, so it has to be most of the cost, or plainly straighter than a
// square root. One that overshoots the cost is more likely the tangent of a faster curve.
fn is_rounded_line(points: [Point], rounding: F64) -> Bool {
  line = fit_line(Curve.linear.values(points), costs_of(points))
  root = fit_line(Curve.square_root.values(points), costs_of(points))
  share = share_of_cost(points, line.slope, 1.0)
  line.error < rounding
    and share < line_overshoot
    and (share > most_of_cost or root.error > rival_margin * rounding)
}

// Nested loops can have more terms than the points can pin down. So this fits the first two, for
// the whole power that the slope suggests, and wants the first to be about all of the cost.
fn leading_power(points: [Point], rounding: F64) -> Growth? {
  power = fit_power(points).slope.round()
  if not power >= 2.0 { return none }
  fit = fit_beside(powers_of(points, power - 1.0), powers_of(points, power), costs_of(points))
  is_exact = fit.error < max(rounding, later_terms_of_rise * F64(increase(points)))
  if is_exact and most_of_cost < share_of_cost(points, fit.slope, power) < power_overshoot {
    whole_power(power)
  } else {
    none
  }
}

// A curve, a lower term and a constant take three points, and rounding calls for two to spare.
const fewest_for_lower_term = 5

// Returns the curve or the power that's within rounding of the cost, if no other comes near. Lower
// terms are only tried if nothing simpler does.
fn rounded_rate(points: [Point], rounding: F64) -> Growth? {
  power = fit_power(points).slope
  is_power = fit_line(powers_of(points, power), costs_of(points)).error < rounding
  for lower_term in [LowerTerm.nothing, :next_term] {
    near = CurveSearch { points, lower_term, max_error: rival_margin * rounding }.list()
    if near is [fit]
        and fit.error < rounding
        and fit.scale > 0.0
        and (fit.curve.logs == 0 or not is_power) {
      return :curve(fit.curve)
    }

    if not near.is_empty() { return none }
    if is_power { return :power(power) }
    if points.size < fewest_for_lower_term { return none }
  }

  none
}

fn powers_of(points: [Point], power: F64) -> List<F64> {
  points.map(point => F64(point.size).pow(power))
}

// How scale × n^power compares with the cost, at the largest size.
fn share_of_cost(points: [Point], scale: F64, power: F64) -> F64 {
  largest = points[points.size - 1]
  scale * F64(largest.size).pow(power) / F64(largest.cost)
}

fn whole_power(power: F64) -> Growth {
  curve = rising_curves.first_where(curve => curve.power == power and curve.logs == 0)
    else return :power(power)
  :curve(curve)
}
