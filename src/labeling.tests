import random
import ./samples
import ./theory

// The deepest cut that a chart of one speed calls stable, in millimeters.
fn deepest_stable(machine: Job) -> F64 {
  chart = make_chart(machine, is_plain: false)
  expect chart == make_chart(machine, is_plain: true)
  for row, depth in reverse chart.depths {
    if chart.label(0, row) == :stable { return F64(depth.units) / 1000.0 }
  }

  panic("even the lightest cut isn't stable")
}

test "a slender tool's deepest stable cut is within 5% of smooth, at any speed" (seed: u64) {
  set_time_limit(120s)
  var rng = random.new(seed)
  for vibrations in [10 + rng.below(40), 50 + rng.below(200), 250] {
    machine = samples.random_slender_job(edit rng, vibrations)
    expect theory.is_nearly_stable(machine, machine.speeds_rpm.from, deepest_stable(machine))
  }
}

// A soft tool in a narrow cut. At 9,882 rpm it only vibrates ten times from one tooth to the next,
// so no trace is lost to rounding.
fn scratching_tool() -> Job {
  var machine = samples.slender()
  machine.spindle.modes = [
    job.Mode { axis: :x, frequency_hz: 3486.0, damping_ratio: 0.043, stiffness_n_per_um: 0.72 },
    job.Mode { axis: :y, frequency_hz: 2125.0, damping_ratio: 0.057, stiffness_n_per_um: 0.87 },
  ]

  machine.material = job.Material { tangential_n_per_mm2: 2035, radial_n_per_mm2: 275 }
  machine.cut.width_mm = 0.2
  machine
}

test "a scratch doesn't hide a slender tool's chatter at a higher speed" {
  var machine = scratching_tool()
  machine.speeds_rpm = job.Speeds { from: 9882, to: 9882, step: 1 }
  machine.depths_mm = job.Depths { from: 2.5, to: 3.2, step: 0.01 }
  expect theory.is_nearly_stable(machine, 9882, deepest_stable(machine))
}

test "a tolerance changes no label, and a chart of one cell agrees on whether that's firm" {
  set_time_limit(120s)
  machine = samples.best_pocket(2, 10)
  chart = make_chart(machine, is_plain: false)
  expect Chart { ..chart, firm: none } == make_chart(machine.without_tolerance(), is_plain: false)

  // These run up through the pocket's firm tip, and across it.
  cells = [(6, 7), (6, 8), (6, 9), (5, 8), (7, 8)]
  expect cells.map(((column, row)) => chart.is_firm(column, row))
    == [true, true, false, false, false]
  for (column, row) in cells {
    (rpm, depth) = (chart.speeds[column], chart.depths[row])
    var single = copy machine
    single.speeds_rpm = job.Speeds { from: rpm, to: rpm, step: 250 }
    single.depths_mm = job.Depths { from: depth, to: depth, step: 0.5 }
    expect make_chart(single, is_plain: false).is_firm(0, 0) == chart.is_firm(column, row)
  }
}
