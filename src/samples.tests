// Jobs that the tests of several modules use.
import ./job { Cut, Cutter, Depths, Job, Material, Millimeters, Milling, Mode, Speeds, Spindle }

pub const example_text: Str = embed "../examples/aluminum.json"

// The example: three teeth, and two modes along each axis.
pub fn example() -> Job {
  job.parse(example_text) catch _ { panic("the example is valid") }
}

// The usual benchmark of the milling literature (Insperger and Stépán, 2004): two teeth, and one
// lightly damped mode along the feed. The cutter is 10 mm across.
pub fn benchmark(milling: Milling, width_mm: Millimeters) -> Job {
  mode = Mode { axis: :x, frequency_hz: 922.0, damping_ratio: 0.011, stiffness_n_per_um: 1.34 }
  Job {
    spindle: Spindle { power_limit_kw: 1, modes: [mode] },
    cutter: Cutter { teeth: 2, diameter_mm: 10 },
    material: Material { tangential_n_per_mm2: 600, radial_n_per_mm2: 200 },
    cut: Cut { milling, width_mm, feed_per_tooth_mm: 0.1 },
    speeds_rpm: Speeds { from: 5000, to: 25_000, step: 100 },
    depths_mm: Depths { from: 0.1, to: 10, step: 0.1 },
  }
}
