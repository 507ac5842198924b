// These tests run the real main on a simulated machine.
import server/scenarios { run_command }

fn with_tool(scene: fn()) { scenarios.run(main, autostart: false, scene) }

test "a seed repeats its bridge" with scenarios {
  with_tool(() => {
    expect run_command("--seed 7") == run_command("--seed 7")
    expect run_command("--seed 7") != run_command("--seed 8")
  })
}

test "a wrong option is refused" with scenarios {
  with_tool(() => {
    expect run_command("--seed soon").exit_code == 2
    expect run_command("--help").stdout.contains("usage")
  })
}
