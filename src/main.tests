// These tests run the real main on a simulated machine.
import server/scenarios { run_command }

fn with_tool(scene: fn()) { scenarios.run(main, autostart: false, scene) }

test "costs prints the table" with scenarios {
  with_tool(() => {
    printed = run_command("costs")
    expect printed.exit_code == 0 and printed.stdout.contains("1 + k items copied")
  })
}
