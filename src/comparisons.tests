// The ways for a solution to hand over its answer, which is the array [v, 0].
table Style | body: Str {
  returned  | "return [V, 0]"
  both      | "xs[0] = V; return xs"
  scribbled | "xs[1] = 9; return [V, 0]"
  in_place  | "xs[0] = V"
  early     | "xs[0] = V; return; xs[0] = 9"
  by_helper | "set(xs, V)"
  rebound   | "xs[0] = V; xs = [9]"
  regrown   | "pop(xs); pop(xs); push(xs, V); push(xs, 0)"
}

fn Style.solution(self, v: Int) -> Script {
  body = @body.replace("V", "{v}")
  trial.load_solution(@name, "fn solve(n, xs) \{ {body} }\nfn set(xs, v) \{ xs[0] = v; return 9 }")
}

test "two solutions disagree just if their answers differ, however each hands its answer over" {
  (first, second, v) = (each(Style.all), each(Style.all), each(1, 2))
  found = compare(
    [first.solution(1), second.solution(v)],
    trial.load_arguments("n, [0, 0]"),
    plans.plan([1], none),
  )
  expect found.studies.all(study => study.stop is none)
  expect found.disagreements.is_empty() == (v == 1)
}
