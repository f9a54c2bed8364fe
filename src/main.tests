// These tests run the real main on a simulated machine.
import server/scenarios { CommandResult, read_file, run_command }

fn with_tool(scene: fn()) { scenarios.run(main, autostart: false, files: [], scene) }

test "invent writes two snapshots" with scenarios {
  with_tool(() => {
    expect run_command("invent old new --people 20") == CommandResult {}
    expect read_file("old")?.lines().size == 21
    expect read_file("new") != read_file("old")
  })
}
