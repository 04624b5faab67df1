// The command line. This is the only module that reads files or prints.
import cli
import io
import ./report

// Counts the work, the longest chain and the peak memory of interview solutions.
type Command =
  | costs  // print the table that operations are charged from

Command is cli.Cli

fn main() -> u8 {
  command = cli.read<Command>("workspan") catch e { return cli.report(e) }
  output = match command {
    :costs => report.cost_table()
  }

  io.write_stdout(output) catch e { return io.report(3, "workspan: output was lost: {e}") }
  0
}
