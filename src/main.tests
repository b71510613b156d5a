// These tests run the real main on a simulated machine.
import server/scenarios { CommandResult, run_command }

fn with_tool(scene: fn()) { scenarios.run(main, autostart: false, scene) }

test "a rumor is split into syllables" with scenarios {
  with_tool(() => {
    expect run_command("the baker") == CommandResult { stdout: "the-ba-ker\n" }
  })
}

test "a rumor with no words is refused" with scenarios {
  with_tool(() => {
    result = run_command(each("", "?!"))
    expect result.exit_code == 2
    expect result.stderr.contains("at least one word")
  })
}
