// Words the results for a terminal.
import unicode
import ./answers
import ./comparisons { Comparison, Disagreement }
import ./cost { Operation }
import ./graph { Graph, Stretch }
import ./ranking { LineCost }
import ./study { Measure, Stop, Study }
import ./trial { Trial }

pub fn cost_table() -> Text {
  var rows: List<List<Text>> = [["operation", "work", "chain"]]
  for operation in Operation.all {
    work = if operation.items.is_empty() { "1" } else { "1 + k {operation.items}" }
    chain = match operation.sharing {
      :serial => if operation.items.is_empty() { "1" } else { "1 + k" }
      :if_marked => "1 + k, or 1 + bits(k) after par"
      :always => "1 + bits(k)"
    }

    rows.push([operation.written, work, chain])
  }

  notes = """
    bits(k) is the number of binary digits in k, which is 10 for 1,000 and 0 for 0.
    Parallel branches add all their work, but only the longest of their chains.
    A map pays for each item of a list key, found or not, and nothing extra for a number key.
    Numbers, reading a variable, return, break and continue are free.

    Memory is counted in words, for as long as the program can reach them:
      an array   1, plus 1 for each item that it has room for
      a list     2 for each cell, however many lists share it
      a map      1, plus 2 for each key that it has room for
      a call     1, plus 1 for each parameter and variable that its function declares
    A push onto a full array doubles its room, or gives an empty one room for 1.
    Adding a key to a full map does the same, and pays to move each key that's already there.
    Replacing a value never grows a map. Removing a key frees a place, and keeps the room.
    A map keeps its values reachable, and the very list that each key was added with.
    """

  "{unicode.format_table(rows, [:left, :left, :left])}\n{notes}\n"
}

pub fn one_run(finished: Trial) -> Text {
  outcome = finished.outcome
  beyond_input = outcome.peak_words - outcome.input_words
  remark = if finished.is_in_place { " (in place)" } else { "" }
  """
    answer  {answers.text_of(outcome.heap, outcome.answer)}{remark}
    work    {outcome.meter.work.with_commas()}
    chain   {outcome.meter.chain.with_commas()}
    memory  {outcome.peak_words.with_commas()} words at the peak, {beyond_input.with_commas()} beyond the input

    """
}

const estimate_note =
  "~ marks an estimate from the largest sizes that were run. It isn't a proof.\n"

pub fn measurements(study: Study, lines_shown: Size) -> Text {
  largest = study.rows.last() else return ""
  var rows: List<List<Text>> = [["n"] + Measure.all.map(measure => "{measure.title}")]
  for row in study.rows {
    rows.push([row.size.with_commas()] + row.costs.map(cost => cost.with_commas()))
  }

  rows.push(
    ["estimate"] + Measure.all.map(measure => study.growth(row => row.cost(measure)).label())
  )
  var sections: List<Text> = [right_aligned(rows)]

  by_work = ranking.ranked_lines(study, (row, line) => row.work_by_line[line])
  sections.push(line_table(study, :work, by_work.first_items(lines_shown)))

  // With nothing in parallel, this would repeat the table above.
  if largest.cost(:chain) < largest.cost(:work) {
    by_chain = ranking.ranked_lines(study, (row, line) => row.chain_by_line[line])
    sections.push(line_table(study, :chain, by_chain.first_items(lines_shown)))
  }

  sections.push(estimate_note)
  sections.filter(section => not section.is_empty()).join("\n")
}

fn line_table(study: Study, measure: Measure, lines: [LineCost]) -> Text {
  if lines.is_empty() { return "" }
  largest = study.rows[study.rows.size - 1]
  var rows: List<List<Text>> = [["line", "estimate", measure.title, "share", "source"]]
  for each in lines {
    rows.push([
      "{each.line}",
      each.growth.label(),
      each.cost.with_commas(),
      percentage(each.cost, largest.cost(measure)),
      study.solution.lines[each.line - 1],
    ])
  }

  heading = "Lines whose {measure.title} grows fastest, with their costs at n = {largest.size.with_commas()}:"
  "{heading}\n{unicode.format_table(rows, [:right, :left, :right, :right, :left])}"
}

fn percentage(share: Int, whole: Int) -> Text {
  percent = 100.0 * F64(share) / F64(whole)
  if percent < 1.0 { "<1%" } else { "{percent.to_fixed(0)}%" }
}

// Makes a table for each measure, with a column for each solution.
pub fn comparison(studies: [Study]) -> Text {
  sizes = Set.of(studies.flat_map(study => study.rows.map(row => row.size))).keys().sorted()
  if sizes.is_empty() { return "" }
  tables = Measure.all.map(measure => {
    var rows: List<List<Text>> = [["n"] + studies.map(study => study.solution.name)]
    for size in sizes {
      costs =
        studies.map(study => study.cost_at(size, measure).map(cost => cost.with_commas()) else "-")
      rows.push([size.with_commas()] + costs)
    }

    rows.push(["estimate"] + studies.map(study => study.growth(row => row.cost(measure)).label()))
    "{measure.heading}\n{right_aligned(rows)}"
  })

  (tables + [estimate_note]).join("\n")
}

fn right_aligned(rows: [List<Text>]) -> Text {
  unicode.format_table(rows, List.filled(rows[0].size, unicode.Align.right))
}

// Says where each solution went no further, and then what's wrong with the answers.
pub fn comparison_notes(found: Comparison) -> List<Text> {
  found.failed_checks.map(stop => stop_note(stop))
    + found.studies.flat_map(study => study_notes(study))
    + found.disagreements.map(each => disagreement_note(found.studies, each))
    + found.only_nil.map(name => only_nil_note(name))
}

pub fn study_notes(study: Study) -> List<Text> {
  if study.stop is some(stop) { [stop_note(stop)] } else { [] }
}

fn disagreement_note(studies: [Study], found: Disagreement) -> Text {
  (first, second) = (studies[found.first].solution.name, studies[found.second].solution.name)
  "{first} and {second} give different answers at n = {found.size.with_commas()}"
}

fn only_nil_note(name: Str) -> Text {
  "{name} only ever returned nil, and what it left in place wasn't checked"
}

// Says why a solution went no further.
pub fn stop_note(stop: Stop) -> Text {
  what = if stop.is_left_off { "Left off" } else { "Failed" }
  advice = if stop.is_left_off { "\nTo go further, raise --max-work or give --sizes." } else { "" }
  "{what} at n = {stop.size.with_commas()}: {stop.failure.message}{advice}"
}

pub fn graph_table(graph: Graph) -> Text {
  longest = graph.longest_chain()
  var rows: List<List<Text>> = [["", "stretch", "work", "chain", "lines", "waits for"]]
  for index, stretch in graph.stretches {
    rows.push([
      if longest.has(index) { "*" } else { "" },
      "{index}",
      stretch.work.with_commas(),
      stretch.chain.with_commas(),
      lines_of(stretch),
      numbers(stretch.waits_for),
    ])
  }

  table = unicode.format_table(rows, [:left, :right, :right, :right, :left, :left])
  "{table}\nA stretch is the steps between one fork or join and the next. * marks the longest chain.\n"
}

// Writes the graph for Graphviz, with the longest chain in red.
pub fn graph_dot(graph: Graph) -> Text {
  longest = graph.longest_chain()
  var dot = "digraph steps \{\n  node [shape=box]\n"
  for index, stretch in graph.stretches {
    label = "lines {lines_of(stretch)}\\nwork {stretch.work}, chain {stretch.chain}"
    color = if longest.has(index) { ", color=red" } else { "" }
    dot.add("  s{index} [label=\"{label}\"{color}]\n")
    for earlier in stretch.waits_for {
      is_on_chain = longest.has(index) and longest.has(earlier)
      dot.add("  s{earlier} -> s{index}{if is_on_chain { " [color=red]" } else { "" }}\n")
    }
  }

  dot + "}\n"
}

fn lines_of(stretch: Stretch) -> Text { numbers(stretch.lines.keys().sorted()) }

fn numbers(values: [Size]) -> Text {
  if values.is_empty() { "-" } else { values.map(value => "{value}").join(" ") }
}
