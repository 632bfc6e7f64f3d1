import random
import ./samples
import ./theory

test "the lobes bottom out just short of the exact solution" {
  slot = samples.solved_slot()
  rpm: job.Rpm = each(7981, 18_599)
  expect is_smooth(slot, Setting { rpm, depth: 0.142 })
  expect not is_smooth(slot, Setting { rpm, depth: 0.149 })
}

// Closes in on a depth that's smooth where one a micrometer deeper isn't.
fn edge_mm(job: Job, rpm: job.Rpm) -> F64 {
  var smooth = 1, rough = 2
  while rough < 50_000 and is_smooth_at(job, rpm, rough) { (smooth, rough) = (rough, 2 * rough) }
  while rough > smooth + 1 {
    middle = (smooth + rough) / 2
    if is_smooth_at(job, rpm, middle) { smooth = middle } else { rough = middle }
  }

  F64(smooth) / 1000.0
}

fn is_smooth_at(machine: Job, rpm: job.Rpm, micrometers: Int) -> Bool {
  is_smooth(machine, Setting { rpm, depth: job.Thousandths.units(micrometers) })
}

test "a slender tool's edge of chatter is at most 2% short of the other solver's" {
  set_time_limit(120s)
  rpm: job.Rpm = each(360, 780, 5000)
  edge = edge_mm(samples.slender(), rpm)
  steps = 12_000_000 / rpm  // With half as many, that solver's own edge is 0.5% too deep.
  expect theory.growth_per_tooth(samples.slender(), rpm, edge, steps, 300) < 1.0
  expect theory.growth_per_tooth(samples.slender(), rpm, 1.02 * edge, steps, 300) > 1.0
}

test "a cut that's only just found smooth is within 5% of it, on any machine" (seed: u64) {
  set_time_limit(120s)
  var rng = random.new(seed)
  machine = samples.random_job(edit rng)
  rpm = samples.random_setting(edit rng).rpm
  edge = edge_mm(machine, rpm)
  expect edge >= 0.005 and theory.is_nearly_stable(machine, rpm, edge)
}

// A slender tool, up milling in aluminum.
fn slender_in_aluminum() -> Job {
  var machine = samples.slender()
  machine.spindle.modes = [
    job.Mode { axis: :x, frequency_hz: 1929.0, damping_ratio: 0.053, stiffness_n_per_um: 2.05 },
    job.Mode { axis: :y, frequency_hz: 1903.0, damping_ratio: 0.053, stiffness_n_per_um: 2.05 },
  ]

  machine.material = job.Material { tangential_n_per_mm2: 800, radial_n_per_mm2: 307 }
  machine.cut.milling = :up
  machine
}

// The determinant turns about 30 times around the circle, so 30 samples would all look alike.
test "a slow cut isn't smooth when a whole row of roots has just come inside" {
  set_time_limit(120s)
  machine = slender_in_aluminum()
  expect theory.growth_per_tooth(machine, 617, 2.28, 6000, 300) > 1.0
  expect is_smooth_at(machine, 617, 2100) and not is_smooth_at(machine, 617, 2280)
}

test "a mode acts as its parts do, however many there are" {
  set_time_limit(120s)
  whole = samples.slender()
  var parts = copy whole
  parts.spindle.modes = List.filled_by(10, i => {
    job.Mode { ..whole.spindle.modes[i % 2], stiffness_n_per_um: 5.0 * 4.5 }
  })

  expect edge_mm(parts, 9000) == edge_mm(whole, 9000)
}

test "with many modes or slow ones, a plainly smooth cut is found so, and chatter isn't" (
  seed: u64,
) {
  set_time_limit(120s)
  var rng = random.new(seed)
  mode_count = 1 + rng.below(24)
  machine = samples.random_robot(edit rng, mode_count, least_damping: 0.04)
  (rpm, micrometers) = (machine.speeds_rpm.from, 100 << rng.below(8))
  is_stable = [0.8, 1.0, 1.25].map(share => {
    theory.is_stable_with_slow_modes(machine, rpm, share * F64(micrometers) / 1000.0)
  })

  expect is_stable.has(is_smooth_at(machine, rpm, micrometers))
}

test "modes that are as good as rigid don't move the edge of chatter" {
  set_time_limit(120s)
  var machine = samples.slender()
  edge = (1000.0 * edge_mm(machine, 9000)).to_int() else panic("it's finite")
  hertz = each(10.0, 300.0, 2900.0)
  for i in 0..12 {
    (axis, frequency_hz) = (job.Axis.all[i % 2], hertz + F64(i / 4))
    rigid = job.Mode { axis, frequency_hz, damping_ratio: 0.01, stiffness_n_per_um: 1e6 }
    machine.spindle.modes.push(rigid)
  }

  expect is_smooth_at(machine, 9000, edge * 99 / 100)
  expect not is_smooth_at(machine, 9000, edge * 103 / 100)
}

// Two modes on one axis that differ only in stiffness, so that they can cancel at the tip.
fn twin_modes() -> Job {
  var machine = samples.robot()
  mode = job.Mode { axis: :x, frequency_hz: 104.8, damping_ratio: 0.015, stiffness_n_per_um: 4.2 }
  machine.spindle.modes = [mode, job.Mode { ..mode, stiffness_n_per_um: 2.3 }]
  (machine.cutter.teeth, machine.cut.width_mm) = (5, 3)
  machine.cut.milling = :up
  machine
}

test "both solvers find a cut smooth when all that's left of its vibration cancels at the tip" {
  machine = twin_modes()
  expect theory.is_stable_with_slow_modes(machine, 24_961, 50.0)
  expect is_smooth_at(machine, 24_961, 50_000)
}

test "a cut that overflows isn't smooth" {
  var slot = samples.slender()
  slot.cut.width_mm = 10
  expect not is_smooth(slot, Setting { rpm: 780, depth: 1000 })
}
