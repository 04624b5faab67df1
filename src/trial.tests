import ./answers

const every_feature = `
  fn solve(xs) {
    let a = par array(len(xs), nil)
    par for i in 0..len(xs) { if i == 1 { continue }; a[i] = cons(-xs[i], list(1)) }
    let b, c = par(to_list(slice(xs, 0, 2)), concat(reverse(xs), [1]))
    for x in b { push(c, x * 2 % 3) }
    while not len(c) < 3 and true or false { pop(c); c[0] += min(1, abs(2)) }
    if head(b) > 9 { return to_array(tail(b)) } else { return [a, c, same(random(2, 5, 1))] }
  }
  fn same(x) { while true { break }; return x }
  `

fn run_on_default_input(source: Str) -> Outcome {
  run(load_solution("test.ws", source), load_arguments("shuffle(range(n), 1)"), 4, 10_000).outcome
}

test "a run always gives the same answer and costs" {
  (first, second) = (run_on_default_input(every_feature), run_on_default_input(every_feature))
  expect answers.text_of(first.heap, first.answer) == answers.text_of(second.heap, second.answer)
  expect first.meter.work_by_line == second.meter.work_by_line
  expect first.meter.chain == second.meter.chain and first.peak_words == second.peak_words
}

test "a program with a typing slip either runs or is explained, and never crashes the tool" {
  slips: List<Text> = ["", "\n", "(", "}", "[", "0", "x", ",", "=", " par ", " nil "]
  for at in 0..every_feature.size {
    for slip in slips {
      source = "{every_feature[..at]}{slip}{every_feature[at + 1..]}"
      outcome = run_on_default_input(source) catch failure {
        expect failure.message.starts_with("test.ws:")
        continue
      }

      expect outcome.meter.forks.is_empty()
      expect outcome.meter.chain_by_line().sum() == outcome.meter.chain
    }
  }
}
