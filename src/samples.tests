// Jobs that the tests of several modules use.
import random
import ./chart { Chart }
import ./job {
  Axis, Cut, Cutter, Depths, Job, Material, Millimeters, Milling, Mode, Speeds, Spindle, Tolerance,
}
import ./labels { Labels }
import ./mechanics { Setting }
import ./verdict { Label }

pub const example_text: Str = embed "../examples/aluminum.json"
const fine_example_text: Str = embed "../examples/fine_aluminum.json"

// The example: three teeth, and two modes along each axis.
pub fn example() -> Job {
  job.parse(example_text) catch _ { panic("the example is valid") }
}

// The fine chart in aluminum: four teeth, and four modes along each axis.
pub fn fine_example() -> Job {
  job.parse(fine_example_text) catch _ { panic("the example is valid") }
}

// The example, with measurements that may be 2% off in frequency and 10% in material.
pub fn tolerant_example() -> Job {
  Job { ..example(), tolerance: Tolerance { frequency_percent: 2, material_percent: 10 } }
}

// The example around its best pocket, with this tolerance.
pub fn best_pocket(
  frequency_percent: job.FrequencyPercent,
  material_percent: job.MaterialPercent,
) -> Job {
  Job {
    ..example(),
    speeds_rpm: Speeds { from: 14000, to: 17000, step: 250 },
    depths_mm: Depths { from: 4, to: 10, step: 0.5 },
    tolerance: Tolerance { frequency_percent, material_percent },
  }
}

// A narrow cut with the example's spindle. At 19,500 rpm it's smooth up to 18 mm and from 24 mm to
// 31 mm, and chatters in between.
pub fn pocket_above_chatter() -> Job {
  var machine = example()
  machine.cutter.teeth = 2
  machine.cut.width_mm = 1
  machine.speeds_rpm = Speeds { from: 19_400, to: 19_500, step: 50 }
  machine.depths_mm = Depths { from: 16, to: 29, step: 1 }
  machine
}

// The same with a spindle that's 1,000 times as soft, so that 0.019 to 0.023 mm chatter. The chart
// has one cell, in the pocket.
pub fn tiny_pocket_above_chatter() -> Job {
  var machine = pocket_above_chatter()
  for edit mode in machine.spindle.modes { mode.stiffness_n_per_um /= 1000.0 }
  machine.speeds_rpm.from = 19_500
  machine.depths_mm = Depths { from: 0.028, to: 0.028, step: 0.001 }
  machine
}

// The usual benchmark of the milling literature (Insperger and Stépán, 2004): two teeth, and one
// lightly damped mode along the feed. The cutter is 10 mm across.
pub fn benchmark(milling: Milling, width_mm: Millimeters) -> Job {
  mode = Mode { axis: :x, frequency_hz: 922.0, damping_ratio: 0.011, stiffness_n_per_um: 1.34 }
  Job {
    spindle: Spindle { power_limit_kw: 1, modes: [mode] },
    cutter: Cutter { teeth: 2, diameter_mm: 10 },
    material: Material { tangential_n_per_mm2: 600, radial_n_per_mm2: 200 },
    cut: Cut { milling, width_mm, feed_per_tooth_mm: 0.1 },
    speeds_rpm: Speeds { from: 5000, to: 25_000, step: 100 },
    depths_mm: Depths { from: 0.1, to: 10, step: 0.1 },
  }
}

// In a slot, four teeth push along the feed with the radial stiffness at every angle, so this case
// has an exact answer. The lobes' lowest depth is 2 k z (1 + z) / radial, which is 0.149 mm, for a
// mode of stiffness k and damping ratio z. One lobe has it at 7,981 rpm, and the next at 18,599.
pub fn solved_slot() -> Job {
  Job { ..benchmark(:up, 10), cutter: Cutter { teeth: 4, diameter_mm: 10 } }
}

// A slender cutter in a hard metal. At 780 rpm it vibrates 115 times from one tooth to the next.
pub fn slender() -> Job {
  modes: job.Modes = [
    Mode { axis: :x, frequency_hz: 2900.0, damping_ratio: 0.05, stiffness_n_per_um: 4.5 },
    Mode { axis: :y, frequency_hz: 2980.0, damping_ratio: 0.05, stiffness_n_per_um: 4.5 },
  ]

  Job {
    spindle: Spindle { power_limit_kw: 7.5, modes },
    cutter: Cutter { teeth: 2, diameter_mm: 10 },
    material: Material { tangential_n_per_mm2: 1800, radial_n_per_mm2: 350 },
    cut: Cut { milling: :down, width_mm: 2.5, feed_per_tooth_mm: 0.05 },
    speeds_rpm: Speeds { from: 780, to: 780, step: 10 },
    depths_mm: Depths { from: 0.2, to: 20, step: 0.2 },
  }
}

// A robot's arm, whose six modes each take dozens of teeth to vibrate once.
pub fn robot() -> Job {
  modes: job.Modes = [
    Mode { axis: :x, frequency_hz: 12.0, damping_ratio: 0.05, stiffness_n_per_um: 0.5 },
    Mode { axis: :y, frequency_hz: 15.0, damping_ratio: 0.05, stiffness_n_per_um: 0.5 },
    Mode { axis: :x, frequency_hz: 20.0, damping_ratio: 0.05, stiffness_n_per_um: 1.0 },
    Mode { axis: :y, frequency_hz: 24.0, damping_ratio: 0.05, stiffness_n_per_um: 1.0 },
    Mode { axis: :x, frequency_hz: 30.0, damping_ratio: 0.05, stiffness_n_per_um: 2.0 },
    Mode { axis: :y, frequency_hz: 35.0, damping_ratio: 0.05, stiffness_n_per_um: 2.0 },
  ]

  Job {
    spindle: Spindle { power_limit_kw: 7.5, modes },
    cutter: Cutter { teeth: 4, diameter_mm: 10 },
    material: Material { tangential_n_per_mm2: 800, radial_n_per_mm2: 240 },
    cut: Cut { milling: :down, width_mm: 5, feed_per_tooth_mm: 0.1 },
    speeds_rpm: Speeds { from: 18_000, to: 24_000, step: 500 },
    depths_mm: Depths { from: 0.5, to: 5, step: 0.5 },
  }
}

pub fn random_mode(edit rng: random.Rng, axis: Axis) -> Mode {
  Mode {
    axis,
    frequency_hz: 600.0 + 1200.0 * rng.float(),
    damping_ratio: 0.02 + 0.06 * rng.float(),
    stiffness_n_per_um: 1.0 + 15.0 * rng.float(),
  }
}

// The benchmark's material, with any likely spindle, cutter and cut.
pub fn random_job(edit rng: random.Rng) -> Job {
  var modes = List<Mode>()
  for _ in 0..=rng.below(4) {
    axis: Axis = if rng.below(2) == 0 { :x } else { :y }
    modes.push(random_mode(edit rng, axis))
  }

  milling: Milling = if rng.below(2) == 0 { :up } else { :down }
  Job {
    ..benchmark(milling, job.Thousandths.units(500 * (1 + rng.below(20)))),
    spindle: Spindle { power_limit_kw: 1, modes },
    cutter: Cutter { teeth: 1 + rng.below(6), diameter_mm: 10 },
  }
}

// Any machine with this many modes, of which the first takes 6 to 200 teeth to vibrate once. The
// others are up to four times as fast. Some are alike, and some are as good as rigid. The chart has
// one speed.
pub fn random_robot(edit rng: random.Rng, mode_count: Size, least_damping: F64) -> Job {
  (teeth, rpm) = (1 + rng.below(12), 6000 + rng.below(24_001))
  teeth_per_vibration = 6.01 * (200.0 / 6.0).pow(rng.float())
  slowest = max(F64(teeth * rpm) / 60.0 / teeth_per_vibration, 10.0)
  var machine = robot()
  machine.spindle.modes = List.filled_by(mode_count, i => Mode {
    axis: Axis.all[rng.below(2)],
    frequency_hz: if i == 0 or rng.below(4) == 0 {
      slowest
    } else {
      slowest * (1.0 + 3.0 * rng.float())
    },
    damping_ratio: least_damping * F64(1 + rng.below(3)),
    stiffness_n_per_um: if i > 0 and rng.below(4) == 0 { 1e6 } else { 0.5 + 4.5 * rng.float() },
  })

  machine.cutter.teeth = teeth
  machine.cut.milling = Milling.all[rng.below(2)]
  machine.cut.width_mm = job.Thousandths.units(1000 * (1 + rng.below(10)))
  machine.speeds_rpm = Speeds { from: rpm, to: rpm, step: 1 }
  machine
}

// Any slender tool in a hard metal. The chart has one speed, at which the tool vibrates up to this
// many times from one tooth to the next.
pub fn random_slender_job(edit rng: random.Rng, vibrations: Int) -> Job {
  (hertz, stiffness) = (1500.0 + 3500.0 * rng.float(), 0.6 + 4.4 * rng.float())
  damping = 0.02 + 0.045 * rng.float()
  var machine = slender()
  machine.spindle.modes = Axis.all.map(axis => Mode {
    axis,
    frequency_hz: hertz * (1.0 - 0.04 * rng.float()),
    damping_ratio: damping + 0.01 * rng.float(),
    stiffness_n_per_um: stiffness,
  })

  (teeth, diameter_mm) = (1 + rng.below(4), 4 + rng.below(9))
  machine.cutter = Cutter { teeth, diameter_mm: job.Thousandths.units(1000 * diameter_mm) }
  machine.material.tangential_n_per_mm2 = 1500 + rng.below(1500)
  machine.material.radial_n_per_mm2 = 300 + rng.below(600)
  machine.cut.milling = if rng.below(3) == 0 { :up } else { :down }
  machine.cut.width_mm = job.Thousandths.units(10 * diameter_mm * (1 + rng.below(10)).pow(2))

  rpm = (60.0 * hertz / F64(teeth * vibrations)).to_int() else panic("it's finite")
  machine.speeds_rpm = Speeds { from: max(rpm, 100), to: max(rpm, 100), step: 1 }
  step = job.Thousandths.units((60.0 * stiffness).to_int() else panic("it's finite"))
  machine.depths_mm = Depths { from: 0.005, to: step * 40, step }
  machine
}

pub fn random_setting(edit rng: random.Rng) -> Setting {
  Setting { rpm: 8000 + rng.below(20_000), depth: job.Thousandths.units(100 + rng.below(8000)) }
}

// Reads a chart from a picture that has the deepest cuts on top. Its speeds are 1000, 2000 and so
// on, and its depths are 1 mm, 2 mm and so on.
pub fn chart_of(picture: [Str]) -> Chart {
  var labels = List<Label>()
  for column in 0..picture[0].size {
    for line in reverse picture {
      labels.push(match line[column] {
        '.' | ':' => :stable
        '?' => :unclear
        else => :unstable
      })
    }
  }

  Chart {
    speeds: List.filled_by(picture[0].size, i => job.Rpm(1000 * (i + 1))),
    depths: List.filled_by(
      picture.size,
      i => job.Millimeters(job.Thousandths.units(1000 * (i + 1))),
    ),
    labels: Labels.of(labels),
  }
}

// The same for a job with a tolerance, where `.` is firm and `:` is marginal.
pub fn firm_chart_of(picture: [Str]) -> Chart {
  firm = List.filled_by(picture[0].size, column => {
    picture.reversed().map(line => line[column] == '.')
  })

  Chart { ..chart_of(picture), firm }
}
