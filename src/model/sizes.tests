// Draws solutions that go wrong at any sizes, and holds measure and compare to a plain account of
// which sizes each gets and which answers differ.
import ../comparisons { Disagreement }
import ../plans
import ../report
import ../study { Study }
import ../trial { Script }

type Fate = right | wrong | too_costly | crashes
type SmallSize = Int where 1 <= it <= 33
type Reach = Int where 0 <= it <= 70

data Quirk { size: SmallSize, fate: Fate }
type Quirks = List<Quirk> where it.size <= 3

// It's too costly beyond its reach, if it has one. So a size can be too costly when a larger isn't.
data Solution { quirks: Quirks, reach: Reach?, is_in_place: Bool }

const max_work = 100

fn Solution.fate(self, size: Int) -> Fate {
  if @quirks.first_where(quirk => quirk.size == size) is some(quirk) { return quirk.fate }
  if @reach is some(reach) and size > reach { :too_costly } else { :right }
}

fn Solution.script(self, name: Str) -> Script {
  var body = "range(n % 50)\n"
  for quirk in @quirks {
    body.add("if n == {quirk.size} \{ {quirk.fate.statement()} } else ")
  }

  body.add("if n > {@reach else 9999} \{ {Fate.too_costly.statement()} }\n")
  if not @is_in_place { body.add("return [xs[0]]") }
  trial.load_solution(name, "fn solve(n, xs) \{ {body} }")
}

table Fate.statement(self) -> Str {
  :right      => ""
  :wrong      => "xs[0] = 1"
  :too_costly => "range(999)"
  :crashes    => "pop([])"
}

fn input() -> Script { trial.load_arguments("n, [0]") }

data Walk { finished: List<Int>, stopped_at: Int? }

fn Solution.walk(self, sizes: [Int]) -> Walk {
  end = sizes.find_where(size => @fate(size) is :too_costly | :crashes) else sizes.size
  Walk { finished: copy sizes[..end], stopped_at: sizes.get(end) }
}

const doubling: List<Int> = [1, 2, 4, 8, 16, 32, 64, 128, 256, 512, 1024, 2048, 4096]

fn Solution.default_walk(self) -> Walk {
  doubled = @walk(doubling)
  is_left_off = doubled.stopped_at is some(size) and @fate(size) is :too_costly
  if not is_left_off or not 1 <= doubled.finished.size <= 5 { return doubled }
  @walk(List.filled_by(4096, at => at + 1))
}

// The sizes below 32 and below its stop, at which compare has to try it if it's not too costly.
fn Solution.checking_walk(self) -> Walk {
  stop = @default_walk().stopped_at else 32
  small = List.filled_by(31, at => at + 1)
  @walk(small.filter(size => size < stop and @fate(size) is not :too_costly))
}

fn walk_of(found: Study) -> Walk {
  Walk {
    finished: found.rows.map(row => Int(row.size)),
    stopped_at: found.stop.map(stop => Int(stop.size)),
  }
}

fn expect_sizes(solution: Solution) {
  found = study.measure(solution.script("a"), input(), plans.plan([], max_work))
  walk = solution.default_walk()
  expect walk_of(found) == walk
  if walk.stopped_at is some(size) {
    is_left_off = size > 1 and solution.fate(size) is :too_costly
    opening = "{if is_left_off { "Left off" } else { "Failed" }} at n = {size}: "
    expect found.stop is some(stop) and report.stop_note(stop).starts_with(opening)
  }

  named = study.measure(solution.script("a"), input(), plans.plan([1, 2, 4, 8, 16], max_work))
  expect walk_of(named) == solution.walk(doubling[..5])
}

test "a solution gets the sizes that the rules give it, however far it reaches" {
  expect_sizes(Solution { quirks: [], reach: Reach(each(0..=70)), is_in_place: false })
}

test "a solution gets the sizes that the rules give it, whatever goes wrong at the small ones" (
  solution: Solution,
) {
  expect_sizes(solution)
}

fn expect_comparison(solutions: [Solution]) {
  scripts = List.filled_by(solutions.size, at => solutions[at].script("s{at}"))
  plan = plans.plan([], max_work)
  found = comparisons.compare(scripts, input(), plan)
  alone = scripts.map(script => study.measure(script, input(), plan))
  expect found.studies == alone
  expect found.failed_checks.map(stop => Int(stop.size))
    == solutions.filter_map(solution => solution.checking_walk().stopped_at)

  // The table of work has a row for each size, and each figure is in its own row and column.
  walks = solutions.map(solution => solution.default_walk())
  sizes = Set.of(walks.flat_map(walk => walk.finished)).keys().sorted()
  lines = report.comparison(found.studies).lines().map(line => line.words().list().join(" "))
  for at, size in sizes {
    figures = alone.map(each => {
      row = each.rows.first_where(row => row.size == size) else return "-"
      "{row.cost(:work)}"
    })

    expect lines[2 + at] == "{size.with_commas()} {figures.join(" ")}"
  }

  expect sizes.is_empty() or lines[2 + sizes.size].starts_with("estimate")

  // A size that was finished while doubling counts, even if a smaller one then stops the solution.
  finished = solutions.map(each => {
    each.walk(doubling).finished + each.default_walk().finished + each.checking_walk().finished
  })

  var expected = List<Disagreement>()
  for size in 1..=33 {
    first = finished.find_where(own => own.has(size)) else continue
    for other, solution in solutions {
      if not finished[other].has(size) or solution.fate(size) == solutions[first].fate(size) {
        continue
      }

      if not expected.any(known => known.first == first and known.second == other) {
        expected.push(Disagreement { size, first, second: other })
      }
    }
  }

  expect found.disagreements == expected
  expect report.comparison_notes(found).filter(note => note.contains("different answers"))
    == expected.map(
      each => "s{each.first} and s{each.second} give different answers at n = {each.size}"
    )
}

test "compare gives each solution its own sizes, and finds the first size where answers differ" (
  solutions: [Solution; 3],
) {
  expect_comparison(solutions)
}

test "compare finds the first wrong answer wherever it falls, before or after the solution stops" {
  (first, second) = (SmallSize(each(2..=9)), SmallSize(each(2..=9)))
  quirks: Quirks = [
    Quirk { size: first, fate: :wrong },
    Quirk { size: second, fate: each(Fate.wrong, :too_costly, :crashes) },
  ]

  right = Solution { quirks: [], reach: 10, is_in_place: false }
  faulty = Solution { quirks, reach: 12, is_in_place: true }
  far = Solution { ..right, reach: none }
  expect_comparison([faulty, right, far])
  expect_comparison([far, right, faulty])
  expect_comparison([right, Solution { ..faulty, reach: none }, far])
}
