// These tests run the real main on a simulated machine.
import server/scenarios { CommandResult, run_command, write_file }
import ./samples { example_text }

// The example, with a coarse chart.
fn small_job() -> Text {
  example_text
    .replace(`"step": 100`, `"step": 2000`)
    .replace(`"from": 0.1, "to": 10, "step": 0.1`, `"from": 1, "to": 6, "step": 1`)
}

const small_report = """
        mm
     6.000 |######.####
     5.000 |#####?..###
     4.000 |#.###...?##
     3.000 |#.###....##
     2.000 |#..........
     1.000 |...........
            +---------+
       rpm  4000      24000

  . 33 stable   ? 2 unclear   # 31 unstable

  """

fn with_tool(scene: fn()) {
  scenarios.run(main, autostart: false, files: [("job.json", small_job())], scene)
}

test "a job is charted" with scenarios {
  with_tool(() => {
    expect run_command("job.json") == CommandResult { stdout: small_report }
    expect run_command("job.json --plain") == CommandResult { stdout: small_report }
  })
}

test "a job that's missing or wrong is refused" with scenarios {
  with_tool(() => {
    expect run_command("x")
      == CommandResult { exit_code: 2, stderr: "chatter: \"x\": no such file or folder\n" }
    write_file("bad.json", example_text.replace("0.035", "3.5"))
    expect run_command("bad.json") == CommandResult {
      exit_code: 2,
      stderr: "chatter: bad.json: \"spindle.modes[0].damping_ratio\": must be 0.001 to 0.5\n",
    }
  })
}
