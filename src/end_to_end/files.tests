// The files that the command saves, and the ones that it refuses to.
import server/scenarios { CommandResult, main_host, read_file, run_command, write_file }
import ../main { small_job, small_report, with_tool }

test "the cells are saved as CSV" with scenarios {
  with_tool(() => {
    expect run_command("job.json -n 3 --csv cells.csv") == CommandResult { stdout: small_report }
    saved = read_file("cells.csv") else panic("nothing was saved")
    expect saved.starts_with("rpm,depth_mm,label\n4000,1.000,stable\n4000,2.000,unstable\n")
    expect saved.lines().size == 67
  })
}

test "the chart is saved as SVG" with scenarios {
  with_tool(() => {
    expect run_command("job.json -n 3 --svg chart.svg") == CommandResult { stdout: small_report }
    saved = read_file("chart.svg") else panic("nothing was saved")
    expect saved.starts_with("<svg") and saved.contains("<title>1: 16000 rpm, 3.000 mm</title>")
  })
}

test "the stock changes neither the picture nor the CSV" with scenarios {
  with_tool(() => {
    expect run_command("job.json --svg a.svg --csv a.csv").exit_code == 0
    expect run_command("--stock 0.001 job.json --svg b.svg --csv b.csv").exit_code == 0
    expect read_file("a.svg") is some(picture) and read_file("b.svg") == picture
    expect read_file("a.csv") is some(cells) and read_file("b.csv") == cells
  })
}

test "an output never replaces the job, and one that can't be saved is reported" with scenarios {
  with_tool(() => {
    expect run_command("job.json --csv ./job.json")
      == CommandResult { exit_code: 2, stderr: "chatter: ./job.json is the job file\n" }
    expect run_command("job.json --svg job.json")
      == CommandResult { exit_code: 2, stderr: "chatter: job.json is the job file\n" }
    expect read_file("job.json") == small_job()
    expect run_command("job.json --csv no/cells.csv") == CommandResult {
      exit_code: 3,
      stderr: "chatter: \"no/cells.csv\": no such file or folder\n",
    }
  })
}

test "the picture and the CSV can't be saved under one name" with scenarios {
  csv = each("chart", "./chart")
  with_tool(() => {
    expect run_command("job.json --svg chart --csv {csv}")
      == CommandResult { exit_code: 2, stderr: "chatter: --svg and --csv name the same file\n" }
    expect read_file("chart") is none
  })
}

test "the CSV doesn't replace the picture on a disk that ignores case" with scenarios {
  with_tool(() => {
    main_host().edit_disk(disk => { disk.ignores_case = true })
    expect run_command("job.json --svg chart --csv CHART")
      == CommandResult { exit_code: 2, stderr: "chatter: --svg and --csv name the same file\n" }
    expect read_file("chart")?.starts_with("<svg") == true
  })
}

test "an output in a folder that's closed to the user isn't taken for a bad job" with scenarios {
  with_tool(() => {
    write_file("closed/cells.csv", "")
    main_host().edit_disk(disk => { disk.denied = ["closed/cells.csv"] })
    expect run_command("job.json --csv closed/cells.csv")
      == CommandResult { exit_code: 3, stderr: "chatter: \"closed/cells.csv\": access is denied\n" }
  })
}
