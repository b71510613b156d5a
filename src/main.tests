// These tests run the real main on a simulated machine.
import server/scenarios { CommandResult, read_file_bytes, run_command }

fn with_tool(scene: fn()) { scenarios.run(main, autostart: false, scene) }

test "the sound is saved in gossip.wav" with scenarios {
  with_tool(() => {
    expect run_command("the baker").exit_code == 0
    saved = read_file_bytes("gossip.wav") else panic("nothing was saved")
    expect saved.starts_with("RIFF") and saved.le32(40) == u32(saved.size - 44)
  })
}

test "a file that can't be saved is reported" with scenarios {
  with_tool(() => {
    expect run_command("hat -o nowhere/hat.wav") == CommandResult {
      exit_code: 1,
      stderr: "gossip: \"nowhere/hat.wav\": no such file or folder\n",
    }
  })
}

test "a rumor with no words is refused" with scenarios {
  with_tool(() => {
    result = run_command(each("", "?!"))
    expect result.exit_code == 2
    expect result.stderr.contains("at least one word")
  })
}
