// These tests run the real main on a simulated machine. They cover a plain job and bad input, and
// those in end_to_end/ use the same helpers for the rest.
import json
import server/scenarios { CommandResult, main_host, read_file, run_command, write_file }
import ./samples { example_text }

// The example, with a coarse chart.
pub fn small_job() -> Text {
  example_text
    .replace(`"step": 100`, `"step": 2000`)
    .replace(`"from": 0.1, "to": 10, "step": 0.1`, `"from": 1, "to": 6, "step": 1`)
}

pub const small_report = """
        mm
     6.000 |######.####
     5.000 |#####?..###
     4.000 |#.###...?##
     3.000 |#.###....##
     2.000 |#..........
     1.000 |...........
            +---------+
       rpm  4000      24000

  . 33 stable   ? 2 unclear   # 31 unstable

  The fastest settings that have only stable neighbors and need at most 7.5 kW:
       rpm  depth mm  feed mm/min  cm3/min     kW
  1  16000     3.000       5760.0   172.80  2.304
  2  18000     2.000       6480.0   129.60  1.728
  3  16000     2.000       5760.0   115.20  1.536

  """

// Runs `scene` on a machine that has the small job in job.json.
pub fn with_tool(scene: fn()) {
  scenarios.run(main, autostart: false, files: [("job.json", small_job())], scene)
}

// What the command prints for this job. It has to succeed, and to print the same with `--plain`.
pub fn report_of(machine: Job, options: Str) -> Text {
  var printed = ""
  scenarios.run(main, autostart: false, files: [("job.json", json.encode(machine))], () => {
    outcome = run_command("job.json {options}")
    printed = outcome.stdout
    expect outcome == CommandResult { stdout: printed }
    expect run_command("job.json {options} --plain") == outcome
  })

  printed
}

test "a job is charted" with scenarios {
  with_tool(() => {
    expect run_command("job.json -n 3") == CommandResult { stdout: small_report }
    expect run_command("job.json -n 3 --plain") == CommandResult { stdout: small_report }
  })
}

test "the example keeps its best pocket, and its settings there" with scenarios {
  var machine = samples.example()
  machine.speeds_rpm = job.Speeds { from: 14000, to: 17000, step: 500 }
  machine.depths_mm = job.Depths { from: 2, to: 10, step: 2 }
  expect report_of(machine, "-n 3") == """
          mm
      10.000 |##..###
       8.000 |##...##
       6.000 |#......
       4.000 |.......
       2.000 |.......
              +------
         rpm  14000

    . 25 stable   ? 0 unclear   # 10 unstable

    The fastest settings that have only stable neighbors and need at most 7.5 kW:
         rpm  depth mm  feed mm/min  cm3/min     kW
    1  15500     6.000       5580.0   334.80  4.464
    2  17000     4.000       6120.0   244.80  3.264  edge
    3  16500     4.000       5940.0   237.60  3.168
    edge: on the chart's edge, so chatter could start just beyond it

    """
}

test "a tie goes to the shallower cut, and ranges stop at their last step" with scenarios {
  var machine = samples.example()
  machine.spindle.power_limit_kw = 0.5
  machine.speeds_rpm = job.Speeds { from: 12_000, to: 16_999, step: 2000 }
  machine.depths_mm = job.Depths { from: 0.6, to: 1.3, step: 0.2 }
  expect report_of(machine, "-n 3") == """
          mm
       1.200 |...
       1.000 |...
       0.800 |...
       0.600 |...
              +--
         rpm  12000

    . 12 stable   ? 0 unclear   # 0 unstable

    The fastest settings that have only stable neighbors and need at most 0.5 kW:
         rpm  depth mm  feed mm/min  cm3/min     kW
    1  16000     0.600       5760.0    34.56  0.461  edge
    2  12000     0.800       4320.0    34.56  0.461  edge
    3  14000     0.600       5040.0    30.24  0.403  edge
    edge: on the chart's edge, so chatter could start just beyond it

    """
}

test "a job that's missing or wrong is refused" with scenarios {
  with_tool(() => {
    expect run_command("x")
      == CommandResult { exit_code: 2, stderr: "chatter: \"x\": no such file or folder\n" }
    write_file("bad.json", example_text.replace("0.035", "3.5"))
    expect run_command("bad.json") == CommandResult {
      exit_code: 2,
      stderr: "chatter: bad.json: \"spindle.modes[0].damping_ratio\": must be 0.001 to 0.5\n",
    }
  })
}

test "a tolerance that's out of range, or that covers too many speeds, is refused" with scenarios {
  text = json.encode(samples.best_pocket(2, 10))
  with_tool(() => {
    write_file("wide.json", text.replace(`"frequency_percent":2.000`, `"frequency_percent":20.001`))
    expect run_command("wide.json") == CommandResult {
      exit_code: 2,
      stderr: "chatter: wide.json: \"tolerance.frequency_percent\": must be 0 to 20\n",
    }

    speeds = `"from":200000,"to":200000,"step":1`
    write_file("fine.json", text.replace(`"from":14000,"to":17000,"step":250`, speeds))
    expect run_command("fine.json") == CommandResult {
      exit_code: 2,
      stderr: "chatter: fine.json: the tolerance's spans cover more than 4000 speeds\n",
    }
  })
}

test "a tolerance in quotes is refused" with scenarios {
  text = json.encode(samples.tolerant_example())
  with_tool(() => {
    write_file("bad.json", text.replace(`"material_percent":10.000`, `"material_percent":"10"`))
    expect run_command("bad.json") == CommandResult {
      exit_code: 2,
      stderr: "chatter: bad.json: \"tolerance.material_percent\": must be a number\n",
    }
  })
}

test "stock that's out of range, too fine or not a number is refused" with scenarios {
  with_tool(() => {
    for stock in ["0", "-1", "1000.001"] {
      expect run_command("job.json --stock {stock}") == CommandResult {
        exit_code: 2,
        stderr: "chatter: --stock must be 0.001 to 1000 (see --help)\n",
      }
    }

    for stock in ["2.0005", "0.0009", "1,000", "5mm", "nan"] {
      expect run_command("job.json --stock {stock}") == CommandResult {
        exit_code: 2,
        stderr: "chatter: --stock has to be a number with at most 3 decimal places (see --help)\n",
      }
    }
  })
}
