// The command line itself. Each command's own tests are in commands/.
import server/scenarios { start_command }
import ./commands/solutions { sum }
import ./commands/tool { workspan }

test "the help says which sizes are run" with scenarios {
  command = each("", "measure", "compare")
  help = workspan("{command} --help").stdout.words().list().join(" ")
  expect help.contains("1, 2, 4 and so on up to 4096") and help.contains("in between")
  expect help.contains("every n from 1 to 31") == (command != "measure")
}

test "costs prints the table" with scenarios {
  printed = workspan("costs")
  expect printed.exit_code == 0 and printed.stdout.contains("1 + k items copied")
}

test "a wrong command line or a missing file exits with 2" with scenarios {
  arguments =
    each("run x.ws", "run sum.ws -n -1 --max-work 99", "run sum.ws -i n --input-file sum.ws", "")
  expect workspan(arguments, [("sum.ws", sum)]).exit_code == 2
}

test "a reader that goes away ends the tool quietly" with scenarios {
  scenarios.run(main, autostart: false, () => {
    process = start_command("costs")
    process.close_output()
    expect process.wait_for_exit(1m) == 141
  })
}

test "sizes that are copied with their commas are refused" with scenarios {
  command = each("measure sum.ws", "compare sum.ws sum.ws")
  result = workspan("{command} --sizes 1,024,2,048", [("sum.ws", sum)])
  expect result.exit_code == 2 and result.stdout == ""
  expect result.stderr.contains("--sizes") and result.stderr.contains("write 1024 and not 1,024")
}

type Padding = Int where 0 <= it <= 2

type WrittenNumber = Int where 0 <= it <= 2000

// One of the sizes in a list, as someone might type it.
data WrittenSize { number: WrittenNumber, zeros: Padding, spaces: Padding, has_plus: Bool }

fn WrittenSize.text(self) -> Text {
  gap = " ".repeat(@spaces)
  "{gap}{if @has_plus { "+" } else { "" }}{"0".repeat(@zeros)}{@number}{gap}"
}

test "a list of sizes is read as written, and refused just if one of them starts with a zero" (
  first: WrittenSize,
  others: List<WrittenSize>,
) {
  // Most long lists have a bad size somewhere, so this tries the short ones too.
  for count in 0..=min(others.size, 4) {
    written = [first] + others[..count]
    read = Sizes.read(written.map(size => size.text()).join(","))
    expect (read is none) == written.any(size => size.zeros > 0 or size.number == 0)
    if read is some(sizes) {
      expect sizes.values.map(size => Int(size)) == written.map(size => Int(size.number))
    }
  }
}
