import random
import ./samples
import ./theory

fn slot_label(rpm: job.Rpm, depth: job.Millimeters) -> Label {
  label(samples.benchmark(:down, 10), Setting { rpm, depth })
}

test slot_label {
  16_000, 0.1  => :stable
  16_000, 1    => :unstable
  16_000, 1000 => :unstable
}

test "a tooth that has left the metal exerts no force, and leaves its chip for the next" {
  slot = samples.benchmark(:down, 10)
  sweep = Sweep(slot, mechanics.pace_for(slot, 16_000))
  middle = sweep.contacts.size / 2
  var simulation = Simulation(slot, sweep, Setting { rpm: 16_000, depth: 1 }), squares = F32(0)

  simulation.vibrations[0].position = -1.5
  expect simulation.cut(sweep, middle, edit squares) == (0.0, 0.0)

  simulation.vibrations[0].position = 0.0
  contact = sweep.contacts[middle]
  double_chip = 2.0 * contact.sine
  expect simulation.cut(sweep, middle, edit squares)
    == (double_chip * contact.force_x, double_chip * contact.force_y)
}

test "a cutter that rings down in the air isn't taken for a smooth cut" {
  slot = samples.benchmark(:down, 10)
  sweep = Sweep(slot, mechanics.pace_for(slot, 16_000))
  var simulation = Simulation(slot, sweep, Setting { rpm: 16_000, depth: 0.1 })
  simulation.surface.fill(1000.0)
  for _ in 0..6 { expect simulation.run_window(sweep).is_near(1.0, 1e-5) }
  expect simulation.vibrations[0].position.abs() < 1e-6
}

test "chatter stays bounded, because the teeth jump out of the metal" {
  slot = samples.benchmark(:down, 10)
  sweep = Sweep(slot, mechanics.pace_for(slot, 16_000))
  var simulation = Simulation(slot, sweep, Setting { rpm: 16_000, depth: 0.6 })
  for _ in 0..10 { _ = simulation.run_window(sweep) }
  expect 0.3 < simulation.run_window(sweep) < 10.0
}

test "a scratch where the chip is thinnest isn't taken for chatter" {
  wide = samples.benchmark(:down, 7.5)
  sweep = Sweep(wide, mechanics.pace_for(wide, 10_000))
  var simulation = Simulation(wide, sweep, Setting { rpm: 10_000, depth: 0.05 })
  simulation.surface[sweep.contacts.size - 1] = 100.0
  for _ in 0..5 { _ = simulation.run_window(sweep) }
  var watch = Watch()
  _ = watch.observe(simulation.run_window(sweep))
  expect watch.observe(simulation.run_window(sweep)) == :stable
}

// The label of a cut that starts in a scratch, which even its thickest chip takes this many passes
// to feed away.
fn label_after_scratch(job: Job, setting: Setting, passes: Int) -> Label {
  sweep = Sweep(job, mechanics.pace_for(job, setting.rpm))
  thickest_chip = sweep.contacts.map(contact => contact.sine).max() else panic("it has contacts")
  var simulation = Simulation(job, sweep, setting), watch = Watch()
  simulation.surface.fill(F32(passes) * thickest_chip)
  loop {
    if watch.observe(simulation.run_window(sweep)) is some(found) { return found }
  }
}

test "a smooth cut isn't called unstable while a scratch is fed away" (seed: u64) {
  set_time_limit(120s)
  var rng = random.new(seed)
  machine = samples.random_job(edit rng)
  light = Setting { ..samples.random_setting(edit rng), depth: 0.005 }
  expect label(machine, light) == :stable

  window = mechanics.pace_for(machine, light.rpm).passes_per_window
  for quarters in 1..=6 {
    expect label_after_scratch(machine, light, quarters * window / 4) != :unstable
  }
}

// How much the theory says that a small vibration grows in one of the simulation's windows.
fn growth_per_window(job: Job, setting: Setting) -> F64 {
  pace = mechanics.pace_for(job, setting.rpm)
  steps = max(pace.steps_per_pass, 200)
  passes = max(4 * pace.passes_per_window, 80)
  depth_mm = F64(setting.depth.units) / 1000.0
  theory.growth_per_tooth(job, setting.rpm, depth_mm, steps, passes).powi(pace.passes_per_window)
}

fn expect_theory_agrees(job: Job, setting: Setting) {
  growth = growth_per_window(job, setting)
  match label(job, setting) {
    :stable => expect growth < 1.0
    :unclear => expect 0.7 < growth < 1.2
    :unstable => expect growth > 0.9
  }
}

test "the example's labels agree with the theory" {
  set_time_limit(120s)
  setting = Setting { rpm: each(6000, 9000, 13_000, 18_000, 24_000), depth: each(0.5, 1.5, 3, 7) }
  expect_theory_agrees(samples.example(), setting)
}

test "the benchmark's labels agree with the theory, in a slot and in narrow cuts" {
  set_time_limit(120s)
  cut = samples.benchmark(each(:up, :down), each(0.5, 10))
  expect_theory_agrees(cut, Setting { rpm: each(12_000, 18_000, 22_000), depth: each(0.3, 1.5, 5) })
}

test "the lobes bottom out where the exact solution says" {
  slot = samples.solved_slot()
  rpm: job.Rpm = each(7981, 18_599)
  expect label(slot, Setting { rpm, depth: 0.135 }) == :stable
  expect label(slot, Setting { rpm, depth: 0.147 }) == :unclear
  expect label(slot, Setting { rpm, depth: 0.152 }) == :unstable
}

test "a cut that's called stable doesn't chatter in theory, on any machine" (seed: u64) {
  set_time_limit(120s)
  var rng = random.new(seed)
  machine = samples.random_job(edit rng)
  setting = samples.random_setting(edit rng)
  expect label(machine, setting) != :stable or growth_per_window(machine, setting) < 1.0
}

// The theory's steps don't divide this cut's arc, and half a step more would make it chatter.
fn narrow_cut() -> Job {
  var machine = samples.benchmark(:up, 2)
  machine.cutter.teeth = 1
  machine.spindle.modes = [
    job.Mode {
      axis: :y,
      frequency_hz: 1145.136492298634,
      damping_ratio: 0.06464845563545787,
      stiffness_n_per_um: 1.3166619986779025,
    },
  ]

  machine
}

test "a narrow cut that's just short of chatter agrees with the theory" {
  machine = narrow_cut()
  setting = Setting { rpm: 25_787, depth: 5.458 }
  expect label(machine, setting) == :stable
  expect growth_per_window(machine, setting).is_near(0.85, 0.01)
}

// A slender cutter that finishes a steel wall. Near 6,240 rpm its teeth come in time with its
// vibration, so it can cut deep, and the start of such a cut leaves a deep scratch.
fn finishing_cut() -> Job {
  modes: job.Modes = [
    job.Mode { axis: :x, frequency_hz: 439.0, damping_ratio: 0.05, stiffness_n_per_um: 1.4 },
    job.Mode { axis: :y, frequency_hz: 462.0, damping_ratio: 0.054, stiffness_n_per_um: 1.5 },
  ]

  Job {
    ..samples.benchmark(:down, 0.3),
    spindle: job.Spindle { power_limit_kw: 1, modes },
    cutter: job.Cutter { teeth: 4, diameter_mm: 10 },
    material: job.Material { tangential_n_per_mm2: 2000, radial_n_per_mm2: 664 },
  }
}

test "a deep finishing cut at its best speed is stable, as the theory says" {
  set_time_limit(120s)
  setting = Setting { rpm: 6240, depth: each(7, 9, 11) }
  expect growth_per_window(finishing_cut(), setting) < 0.5
  expect label(finishing_cut(), setting) == :stable
}

// A search along the edge of chatter found this machine. At 10,818 rpm and 16.741 mm, the start of
// the cut scratches the wall, which keeps the thinnest chips from being cut and holds off chatter.
fn scratching_machine(y_stiffness: job.ModalStiffness) -> Job {
  modes: job.Modes = [
    job.Mode {
      axis: :y,
      frequency_hz: 166.52822492455743,
      damping_ratio: 0.015752489219333674,
      stiffness_n_per_um: y_stiffness,
    },
    job.Mode {
      axis: :x,
      frequency_hz: 2096.8097140456975,
      damping_ratio: 0.02583882523606729,
      stiffness_n_per_um: 57.418726645113416,
    },
  ]

  Job {
    ..samples.benchmark(:down, 7.5),
    spindle: job.Spindle { power_limit_kw: 1, modes },
    cutter: job.Cutter { teeth: 5, diameter_mm: 10 },
    material: job.Material { tangential_n_per_mm2: 800, radial_n_per_mm2: 250 },
  }
}

test "a cut that goes quiet for one window before it chatters isn't called stable" {
  machine = scratching_machine(3.943248851708965)
  expect label(machine, Setting { rpm: 10_818, depth: 16.741 }) == :unstable
}

// The scratch can outlast the quiet windows, so the simulation's edge may be beyond the theory's.
test "a scratch that lasts moves the edge of chatter by less than 2%" {
  set_time_limit(120s)
  machine = scratching_machine(each(3.94, 3.943249, 3.95))
  expect growth_per_window(machine, Setting { rpm: 10_818, depth: 16.55 }) < 1.0
  expect label(machine, Setting { rpm: 10_818, depth: 16.85 }) == :unstable
}
