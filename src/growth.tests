fn label_of(sizes: [Int], costs: [Int]) -> Text {
  estimate(List.filled_by(costs.size, at => Point { size: sizes[at], cost: costs[at] })).label()
}

// Each cost is rounded toward 0.
fn label_of_formula(sizes: [Int], cost: fn(F64) -> F64) -> Text {
  label_of(sizes, sizes.map(size => cost(F64(size)).to_int() else panic("too large")))
}

fn doubling_from(first: Int, count: Size = 6) -> List<Int> {
  List.filled_by(count, at => first << at)
}

const usual_sizes: List<Int> = [32, 64, 128, 256, 512, 1024, 2048, 4096]

type SizeCount = Int where 4 <= it <= 8

fn evenly_spaced(first: Int, step: Int, count: SizeCount) -> List<Int> {
  List.filled_by(count, at => first + at * step)
}

fn curves_that_rise() -> List<Curve> { Curve.all.filter(curve => curve is not :constant) }

// Any costs

test "any measurements get a label and a rank" (costs: List<Size>, first_size: u32) {
  growth =
    estimate(List.filled_by(costs.size, at => Point { size: 1 + at + first_size, cost: costs[at] }))
  expect growth.rank() >= 0.0 and not growth.label().contains("NaN")
}

test "no rate is named without enough to go on" {
  expect label_of_formula([10, 100, 1000], n => n) == "unclear"
  expect label_of_formula(usual_sizes, n => if n > 2000.0 { n } else { 0.0 }) == "unclear"
  expect label_of_formula(usual_sizes, n => if n == 1024.0 { 900.0 } else { 10.0 }) == "unclear"
}

// Level costs

type StepCount = Int where 4 <= it <= 20

test "a cost that makes one step up is ~1 just if n has doubled since, on any even sizes" (
  first: u8,
  gap: u8,
  count: StepCount,
  overhead: u16,
) {
  sizes = List.filled_by(count, at => 1 + Int(first) + at * (1 + Int(gap)))
  largest = sizes[count - 1]
  for step_at in sizes {
    label = label_of_formula(sizes, n => F64(overhead) + if n >= F64(step_at) { 2.0 } else { 1.0 })
    if 2 * step_at > largest {
      expect label != "~1"
    } else if step_at <= sizes[count - 4] {
      expect label == "~1"
    }
  }
}

test "a slight rise at doubling sizes is unclear if it's in the last doubling, and otherwise ~1" {
  expect label_of(doubling_from(128), [20, 20, 21, 21, 21, 22]) == "unclear"
  expect label_of(doubling_from(128), [20, 20, 21, 21, 22, 22]) == "~1"

  // The rule is only about a cost that never falls.
  expect label_of(doubling_from(128), [20, 21, 20, 21, 20, 21]) == "~1"
}

test "a cost isn't shown to be level by a smaller size that only happens to match it" {
  expect label_of([5, 8, 10, 11, 12, 13, 14, 15], [7, 9, 7, 7, 7, 7, 7, 7]) == "unclear"
}

// Formulas

test "familiar curves are named, in spite of their lower terms" {
  expect label_of_formula(usual_sizes, _ => 7.0) == "~1"
    and label_of_formula(usual_sizes, _ => 0.0) == "~1"
  expect label_of_formula(usual_sizes, n => 9.0 * n.log2() + 40.0) == "~log n"
  expect label_of_formula(usual_sizes, n => n.log2() * (n.log2() + 1.0) * 4.0 + 9.0) == "~log^2 n"
  expect label_of_formula(usual_sizes, n => 5.0 * n.sqrt() + 3.0) == "~sqrt n"
  expect label_of_formula(usual_sizes, n => 3.0 * n + 2000.0) == "~n"
  expect label_of_formula(usual_sizes, n => 30.0 * n + 8.0 * n.log2()) == "~n"
  expect label_of_formula(usual_sizes, n => 10.0 * n * n.log2() - 9.0 * n) == "~n log n"
  expect label_of_formula(usual_sizes, n => 10.0 * n * n.log2() + 25.0 * n) == "~n log n"
  expect label_of_formula(usual_sizes, n => n * n.log2() + 13.0 * n - 13.0) == "~n log n"
  expect label_of_formula(usual_sizes, n => n * n / 2.0 + 9.0 * n) == "~n^2"
  expect label_of_formula([64, 128, 256, 512, 1024, 2048], n => 4.0 * n * (n - 1.0)) == "~n^2"
  expect label_of_formula(usual_sizes, n => n * n * n / 6.0 + n * n) == "~n^3"
}

test "other powers are read off the measurements" {
  expect label_of_formula(usual_sizes, n => n.pow(1.585)) == "~n^1.6"
    and label_of_formula(usual_sizes, n => n.pow(2.807)) == "~n^2.8"
  expect label_of_formula(usual_sizes, n => n.pow(4.0)) == "~n^4.0"
}

// What each curve comes to at n = 2^k, with logarithms to base 2.
fn at_power_of_two(curve: Curve, k: Int) -> F64 {
  F64(1 << k).pow(curve.power) * F64(k).powi(curve.logs)
}

test "a curve is named under any term in log n and any constant, at six doubling sizes" (
  first: u8,
  scale: u8,
  per_doubling: u16,
  overhead: u16,
) {
  for curve in curves_that_rise() {
    // A square root can't be whole at all six, so it's scaled up until rounding is negligible.
    factor = F64(1 + Int(scale)) * if curve is :square_root { 10_000.0 } else { 1.0 }
    start = Int(first % 6)
    costs = List.filled_by(6, at => {
      main_term =
        (factor * at_power_of_two(curve, start + at)).round().to_int() else panic("too large")
      main_term + (start + at) * per_doubling + overhead
    })

    expect label_of(doubling_from(1 << start), costs) == "~{curve.label}"
  }
}

test "a curve is named at doubling sizes that aren't powers of two, and with a term in log n taken off" {
  sizes = doubling_from(3)
  expect label_of(sizes, sizes.map(n => n * n + 500 * n.bit_width())) == "~n^2"
  expect label_of(sizes, sizes.map(n => n * n - 40 * n.bit_width() + 900)) == "~n^2"
}

// Exponential costs, and jumps that look like them

test "exponential growth is told from a high power, whether sizes double or count up" {
  sizes: List<Int> = if each(true, false) { [1, 2, 4, 8, 16] } else { [10, 11, 12, 13, 14] }
  expect label_of_formula(sizes, n => 10.0 * 1.618.pow(n)) == "~exponential"
  expect label_of_formula(sizes, n => n.pow(5.0)) == "~n^5.0"
  expect label_of_formula(sizes, n => 11.0 * n - 9.0) == "~n"
}

test "an exponential cost keeps its label under any overhead that it has outgrown" (
  first: u8,
  step: u8,
  count: SizeCount,
  overhead: u8,
) {
  base = each(1.5, 1.618, 2.0)

  // Below about 20, the gentlest of these doesn't yet rise faster than n^3.
  sizes = evenly_spaced(20 + first % 6, 1 + step % 3, count)
  fixed = base.powi(sizes[count - 2]) * F64(overhead) / 255.0
  expect label_of_formula(sizes, n => 10.0 * (fixed + base.pow(n))) == "~exponential"
}

test "one jump in a linear cost isn't taken for fast growth" {
  // A loop that pushes n items, whose array doubles just before the last size.
  room = [133, 261, 517, 517, 517, 1029]
  expect label_of(evenly_spaced(100, 100, 6), room) == "~n"
  expect label_of([1000, 1010, 1020, 1030], [3026, 3046, 3066, 4110]) == "unclear"

  // A search through a shuffled array, which was lucky at the last size but one.
  expect label_of(doubling_from(128), [377, 889, 1913, 3237, 273, 3437]) == "unclear"
}

test "a linear cost that jumps as an array doubles is never faster than cubic, on any even sizes" (
  first: u16,
  step: u8,
  count: SizeCount,
  per_item: u8,
) {
  // The second series has a doubling just before its last size.
  gap = 1 + Int(step)
  for start in [1 + Int(first), 4097 - (count - 1) * gap] {
    points = evenly_spaced(start, gap, count)
      .map(size => Point { size, cost: 5 + size * (per_item % 8) + (1 << (size - 1).bit_width()) })

    expect estimate(points).rank() <= Growth.curve(:cubic).rank()
  }
}

test "a search that stops anywhere is only called exponential if its cost never fell" (
  stops: [u8; 6],
) {
  costs = List.filled_by(6, at => 5 + (Int(stops[at]) << at))
  expect costs.is_sorted() or label_of(doubling_from(256), costs) != "~exponential"
}

// Costs that depend on the data

test "costs that were measured from real solutions get the textbook's labels" {
  fibonacci = [2, 18, 66, 530, 25_538]
  expect label_of(doubling_from(1, count: 5), fibonacci) == "~exponential"
  merge_sort = [18_599, 41_717, 92_320, 201_858, 438_858, 947_263]
  expect label_of(doubling_from(128), merge_sort) == "~n log n"
  insertion_sort = [11_757, 44_378, 179_403, 688_480, 2_864_280, 11_345_715]
  expect label_of(doubling_from(64), insertion_sort) == "~n^2"
  quicksort_memory = [229, 385, 641, 1160, 2212, 4288]
  expect label_of(doubling_from(128), quicksort_memory) == "~n"
}

test "noise that's small beside the rise doesn't hide it" {
  expect label_of(doubling_from(128), [1300, 2100, 6400, 9100, 23_000, 38_000]) == "~n"
}

// Close sizes

type FittedCount = Int where 4 <= it <= 6

// Sizes that span less than a doubling, and needn't be evenly spaced.
data CloseSizes { count: FittedCount, headroom: u16, gaps: [u8; 5] }

fn CloseSizes.list(self) -> List<Int> {
  offset = List.filled_by(@count, at => @gaps[..at].sum(gap => 1 + Int(gap)))
  offset.map(each => offset[@count - 1] + 5 + Int(@headroom) + each)
}

fn room_for(items: Int) -> Int { 1 << (items - 1).bit_width() }

test "sizes that span just a doubling aren't close" {
  costs = [41, 46, 51, 56, 69, 74]
  expect label_of(evenly_spaced(5, 1, 6), costs).starts_with("~")
  expect label_of(evenly_spaced(6, 1, 6), costs) == "unclear"
}

test "at close sizes, a linear cost is ~n until its array doubles, and then has no rate" {
  overhead = each(0, 9, 1_000_000)
  for first in 9..140 {
    for (count, gap) in [(4, 1), (6, 1), (5, 2), (6, first / 6)] {
      sizes = evenly_spaced(first, gap, SizeCount(count))
      jump = room_for(sizes[count - 1]) - room_for(first)
      for per_item in 1..=12 {
        label = label_of(sizes, sizes.map(n => overhead + per_item * n + room_for(n)))

        // A jump that's just one more step gives the same figures as rounding could.
        if jump == per_item * gap and label == "~n" { continue }
        expect label == if jump == 0 { "~n" } else { "unclear" }
      }
    }
  }
}

test "at close sizes, a polynomial gets its degree, whatever its lower terms" (
  close: CloseSizes,
  scale: u8,
  lower: [u8; 2],
  overhead: u16,
) {
  (sizes, a, b, c) = (close.list(), 1 + Int(scale), Int(lower[0]), Int(lower[1]))
  expect label_of(sizes, sizes.map(n => a * n + overhead)) == "~n"
  expect label_of(sizes, sizes.map(n => (a * n + b) * n + overhead)) == "~n^2"
  if sizes.size > 4 {
    expect label_of(sizes, sizes.map(n => ((a * n + b) * n + c) * n + overhead)) == "~n^3"
  }
}

test "at close sizes, a polynomial gets its degree even if its costs have more digits than floating point" {
  sizes = evenly_spaced(58_571, 11, 6)
  expect label_of(sizes, sizes.map(n => ((110 * n + 29) * n + 29) * n)) == "~n^3"
}

test "at close sizes, nested loops get their depth, even if there are too few sizes to pin down every term" {
  (depth, label) = each((2, "~n^2"), (3, "~n^3"), (4, "~n^4.0"), (5, "~n^5.0"))
  (first, gap) = each((20, 1), (30, 3), (100, 10))
  sizes = evenly_spaced(first, gap, SizeCount(each(4..=6)))
  expect label_of(sizes, sizes.map(n => List.filled_by(depth + 1, at => 3 * n.pow(at)).sum()))
    == label
}

test "at close sizes, a cost that's rounded gets its own rate" {
  (sizes, per_turn) = (evenly_spaced(1000, 100, 6), each(1, 4))
  expect label_of(sizes, sizes.map(n => per_turn * (n / 3) + 900)) == "~n"
  expect label_of(sizes, sizes.map(n => per_turn * (n * n / 7) + 5 * n)) == "~n^2"
  expect label_of(sizes, sizes.map(n => per_turn * (n * 90_000).isqrt() + 900)) == "~sqrt n"
  expect label_of(sizes, sizes.map(n => per_turn * n.pow(3).isqrt() + 5)) == "~n^1.5"

  small = evenly_spaced(14, 1, 6)
  expect label_of(small, small.map(n => per_turn * (n / 2) + 1)) == "~n"
}

test "at close sizes, any curve is named once it bends by more than its rounding" {
  curve = each(curves_that_rise())
  lower = curve.next_term() else Curve.constant
  share = each(0.0, 3.0)
  label = label_of_formula(evenly_spaced(100, 17, 6), n => {
    size = n.to_int() else panic("a size is whole")
    100_000.0 * (curve.at(size) + share * lower.at(size)) + 40.0
  })

  expect label == "~{curve.label}"
}

test "at close sizes, a curve that bends by less than its rounding isn't taken for a line" {
  sizes = evenly_spaced(14, 1, 6)
  expect label_of_formula(sizes, n => n * n.log2()) == "unclear"
  expect label_of_formula(sizes, n => n.pow(1.5).ceil()) == "unclear"
}

test "at close sizes, a cost with one step in it has no rate" (
  close: CloseSizes,
  overhead: u16,
  step: u8,
) {
  sizes = close.list()
  for step_at in sizes[1..] {
    label =
      label_of(sizes, sizes.map(n => 20 + overhead + if n >= step_at { 1 + Int(step) } else { 0 }))

    // A leap of over ten times at the last size may be exponential, however close the sizes are.
    is_leap = step_at == sizes[sizes.size - 1] and 1 + Int(step) > 10 * (20 + Int(overhead))
    expect label == "unclear" or (is_leap and label == "~exponential")
  }
}

test "at close sizes, a cost that depends on the data has no rate, however slight the noise" {
  // Merge sort's work.
  expect label_of([1000, 1100, 1200, 1300], [196_857, 219_621, 242_763, 266_007]) == "unclear"

  // One that falls isn't level, just because it ends that way.
  expect label_of([14, 15, 16, 17, 18, 19], [9, 7, 5, 5, 5, 5]) == "unclear"
}
