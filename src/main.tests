// These tests run the real main on a simulated machine.
import server/scenarios { CommandResult, main_host, read_file, run_command, write_file }
import ./samples { example_text }

// The example, with a coarse chart.
fn small_job() -> Text {
  example_text
    .replace(`"step": 100`, `"step": 2000`)
    .replace(`"from": 0.1, "to": 10, "step": 0.1`, `"from": 1, "to": 6, "step": 1`)
}

const small_report = """
        mm
     6.000 |######.####
     5.000 |#####?..###
     4.000 |#.###...?##
     3.000 |#.###....##
     2.000 |#..........
     1.000 |...........
            +---------+
       rpm  4000      24000

  . 33 stable   ? 2 unclear   # 31 unstable

  The fastest settings that have only stable neighbors and need at most 7.5 kW:
       rpm  depth mm  feed mm/min  cm3/min     kW
  1  16000     3.000       5760.0   172.80  2.304
  2  18000     2.000       6480.0   129.60  1.728
  3  16000     2.000       5760.0   115.20  1.536

  """

fn with_tool(scene: fn()) {
  scenarios.run(main, autostart: false, files: [("job.json", small_job())], scene)
}

test "a job is charted" with scenarios {
  with_tool(() => {
    expect run_command("job.json -n 3") == CommandResult { stdout: small_report }
    expect run_command("job.json -n 3 --plain") == CommandResult { stdout: small_report }
  })
}

test "a job that's missing or wrong is refused" with scenarios {
  with_tool(() => {
    expect run_command("x")
      == CommandResult { exit_code: 2, stderr: "chatter: \"x\": no such file or folder\n" }
    write_file("bad.json", example_text.replace("0.035", "3.5"))
    expect run_command("bad.json") == CommandResult {
      exit_code: 2,
      stderr: "chatter: bad.json: \"spindle.modes[0].damping_ratio\": must be 0.001 to 0.5\n",
    }
  })
}

test "the cells are saved as CSV" with scenarios {
  with_tool(() => {
    expect run_command("job.json -n 3 --csv cells.csv") == CommandResult { stdout: small_report }
    saved = read_file("cells.csv") else panic("nothing was saved")
    expect saved.starts_with("rpm,depth_mm,label\n4000,1.000,stable\n4000,2.000,unstable\n")
    expect saved.lines().size == 67
  })
}

test "the chart is saved as SVG" with scenarios {
  with_tool(() => {
    expect run_command("job.json -n 3 --svg chart.svg") == CommandResult { stdout: small_report }
    saved = read_file("chart.svg") else panic("nothing was saved")
    expect saved.starts_with("<svg") and saved.contains("<title>1: 16000 rpm, 3.000 mm</title>")
  })
}

test "an output never replaces the job, and one that can't be saved is reported" with scenarios {
  with_tool(() => {
    expect run_command("job.json --csv ./job.json")
      == CommandResult { exit_code: 2, stderr: "chatter: ./job.json is the job file\n" }
    expect run_command("job.json --svg job.json")
      == CommandResult { exit_code: 2, stderr: "chatter: job.json is the job file\n" }
    expect read_file("job.json") == small_job()
    expect run_command("job.json --csv no/cells.csv") == CommandResult {
      exit_code: 3,
      stderr: "chatter: \"no/cells.csv\": no such file or folder\n",
    }
  })
}

test "the picture and the CSV can't be saved under one name" with scenarios {
  with_tool(() => {
    expect run_command("job.json --svg chart --csv chart")
      == CommandResult { exit_code: 2, stderr: "chatter: --svg and --csv name the same file\n" }
    expect read_file("chart") is none
  })
}

test "the CSV doesn't replace the picture on a disk that ignores case" with scenarios {
  with_tool(() => {
    main_host().edit_disk(disk => { disk.ignores_case = true })
    expect run_command("job.json --svg chart --csv CHART")
      == CommandResult { exit_code: 2, stderr: "chatter: --svg and --csv name the same file\n" }
    expect read_file("chart")?.starts_with("<svg") == true
  })
}

test "an output in a folder that's closed to the user isn't taken for a bad job" with scenarios {
  with_tool(() => {
    write_file("closed/cells.csv", "")
    main_host().edit_disk(disk => { disk.denied = ["closed/cells.csv"] })
    expect run_command("job.json --csv closed/cells.csv")
      == CommandResult { exit_code: 3, stderr: "chatter: \"closed/cells.csv\": access is denied\n" }
  })
}
