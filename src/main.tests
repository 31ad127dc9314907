// These tests run the real main on a simulated machine.
import server/scenarios { CommandResult, run_command }

fn with_tool(scene: fn()) { scenarios.run(main, autostart: false, scene) }

fn refusal(exit_code: u8, message: Str) -> CommandResult {
  CommandResult { exit_code, stderr: "eye: {message}\n" }
}

test "a recording that can't be read is explained" with scenarios {
  with_tool(() => {
    expect run_command("x") == refusal(2, "can't read the recording: \"x\": no such file or folder")
    expect run_command("-", input: "1\nx\n")
      == refusal(2, "can't read the recording: line 2: expected a number between -1e30 and 1e30")
  })
}
