// The rates that have names, and the search for those that fit some costs.
part of growth

// Each is n^power × (log n)^logs.
pub table Curve | label: Str  | power: F64 | logs: Int {
  constant      | "1"         | 0.0        | 0
  logarithmic   | "log n"     | 0.0        | 1
  log_squared   | "log^2 n"   | 0.0        | 2
  square_root   | "sqrt n"    | 0.5        | 0
  linear        | "n"         | 1.0        | 0
  n_log_n       | "n log n"   | 1.0        | 1
  n_log_squared | "n log^2 n" | 1.0        | 2
  quadratic     | "n^2"       | 2.0        | 0
  n2_log_n      | "n^2 log n" | 2.0        | 1
  cubic         | "n^3"       | 3.0        | 0
}

// Every fit has a constant term already, so only these can be fitted.
type RisingCurve = Curve where it is not :constant

// The slowest come first.
const rising_curves: List<RisingCurve> =
  Curve.all.sorted_by(curve => (curve.power, curve.logs)).filter_map(curve => RisingCurve.of(curve))

// Most of a search's time goes here, so a factor that's just 1 isn't worked out.
fn Curve.at(self, size: Int) -> F64 {
  power_of_n = if @power == 0.0 { 1.0 } else { F64(size).pow(@power) }
  if @logs == 0 { power_of_n } else { power_of_n * F64(size).ln().powi(@logs) }
}

fn Curve.values(self, points: [Point]) -> List<F64> { points.map(point => @at(point.size)) }

// The term that usually comes second in a formula that starts with this curve.
fn Curve.next_term(self) -> Curve? {
  match self {
    :constant | :logarithmic | :square_root => none
    :log_squared | :linear => :logarithmic
    :n_log_n | :quadratic => :linear
    :n_log_squared => :n_log_n
    :n2_log_n | :cubic => :quadratic
  }
}

// What a fit allows for, beside its curve and a constant.
type LowerTerm = nothing | next_term | logarithm

// The cost is about scale × curve, plus what the fit allowed for.
data CurveFit { curve: RisingCurve, scale: F64, error: F64 }

// Gives each curve that fits with an error below `max_error`, with the slowest first. Every line of
// a solution is labeled, so a curve is only fitted when it's asked for.
type CurveSearch {
  points: [Point],
  lower_term: LowerTerm,
  max_error: F64,
  weights: [F64] = [],
  tried: Size = 0,
}

CurveSearch is Iterator {
  fn next(edit self) -> CurveFit? {
    while rising_curves.get(@tried) is some(curve) {
      @tried += 1
      fit = @fit(curve) else continue
      if fit.error < @max_error {
        return CurveFit { curve, scale: fit.slope, error: fit.error }
      }
    }

    none
  }
}

// Returns none for the lower term's own curve, which can't be told apart from it.
fn CurveSearch.fit(self, curve: Curve) -> Fit? {
  lower: Curve? = match @lower_term {
    :nothing => none
    :next_term => curve.next_term()
    :logarithm => :logarithmic
  }

  if lower == curve { return none }
  (terms, costs) = (curve.values(@points), costs_of(@points))
  other = lower else return fit_line(terms, costs, @weights)
  fit_beside(other.values(@points), terms, costs, @weights)
}

// A curve has to account for this much of the rise, or it may just be soaking up the error.
const least_share_of_rise = 0.1

// A faster curve bends more, so it fits noise a little better. To be preferred, it has to leave
// less than this much of a slower one's error, and win by more than floating point could lose.
const clearly_better = 0.8
const float_noise = 1e-9

// Returns the curve that fits best, if it's off by less than `max_error` of each cost, typically.
fn best_curve(points: [Point], max_error: F64, lower_term: LowerTerm) -> RisingCurve? {
  if increase(points) <= 0 { return none }
  (first, last) = (points[0], points[points.size - 1])
  weights = points.map(point => F64(point.cost).powi(-2))
  var best: RisingCurve? = none, to_beat = max_error
  search = CurveSearch { points, lower_term, max_error, weights }
  for fit in search {
    explained = fit.scale * (fit.curve.at(last.size) - fit.curve.at(first.size))
    if explained > least_share_of_rise * F64(increase(points)) and fit.error < to_beat {
      (best, to_beat) = (fit.curve, fit.error * clearly_better - float_noise)
    }
  }

  best
}
