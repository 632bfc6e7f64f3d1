// These tests run the real main on a simulated machine.
import server/scenarios { CommandResult, run_command, write_file }
import ./samples { example_text }

fn with_tool(scene: fn()) {
  scenarios.run(main, autostart: false, files: [("job.json", example_text)], scene)
}

test "a job is read" with scenarios {
  with_tool(() => {
    expect run_command("job.json") == CommandResult { stdout: "201 speeds, 100 depths\n" }
  })
}

test "a job that's missing or wrong is refused" with scenarios {
  with_tool(() => {
    expect run_command("x")
      == CommandResult { exit_code: 2, stderr: "chatter: \"x\": no such file or folder\n" }
    write_file("bad.json", example_text.replace("0.035", "3.5"))
    expect run_command("bad.json") == CommandResult {
      exit_code: 2,
      stderr: "chatter: bad.json: \"spindle.modes[0].damping_ratio\": must be 0.001 to 0.5\n",
    }
  })
}
