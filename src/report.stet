// Words the results for a terminal.
import unicode
import ./cost { Operation }
import ./machine { Outcome }
import ./show

pub fn cost_table() -> Text {
  var rows: List<List<Text>> = [["operation", "work", "chain"]]
  for operation in Operation.all {
    work = if operation.items.is_empty() { "1" } else { "1 + k {operation.items}" }
    chain = match operation.sharing {
      :serial => if operation.items.is_empty() { "1" } else { "1 + k" }
      :if_marked => "1 + k, or 1 + bits(k) after par"
      :always => "1 + bits(k)"
    }

    rows.push([operation.written, work, chain])
  }

  notes = """
    bits(k) is the number of binary digits in k, which is 10 for 1,000 and 0 for 0.
    Parallel branches add all their work, but only the longest of their chains.
    Numbers, reading a variable, return, break and continue are free.

    Memory is counted in words, for as long as the program can reach them:
      an array   1, plus 1 for each item that it has room for
      a list     2 for each cell, however many lists share it
      a call     1, plus 1 for each parameter and variable that its function declares
    A push onto a full array doubles its room, or gives an empty one room for 1.
    """

  "{unicode.format_table(rows, [:left, :left, :left])}\n{notes}\n"
}

pub fn one_run(outcome: Outcome) -> Text {
  beyond_input = outcome.peak_words - outcome.input_words
  """
    answer  {show.text_of(outcome.heap, outcome.answer)}
    work    {outcome.meter.work.with_commas()}
    chain   {outcome.meter.chain.with_commas()}
    memory  {outcome.peak_words.with_commas()} words at the peak, {beyond_input.with_commas()} beyond the input

    """
}
