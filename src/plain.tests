import random
import ./samples
import ./theory

fn slot_label(rpm: job.Rpm, depth: job.Millimeters) -> Label {
  label(samples.benchmark(:down, 10), Setting { rpm, depth })
}

test slot_label {
  16_000, 0.1  => :stable
  16_000, 1    => :unstable
  16_000, 1000 => :unstable
}

test "a tooth that has left the metal exerts no force, and leaves its chip for the next" {
  slot = samples.benchmark(:down, 10)
  sweep = Sweep(slot, mechanics.pace_for(slot, 16_000))
  middle = sweep.contacts.size / 2
  var simulation = Simulation(slot, sweep, Setting { rpm: 16_000, depth: 1 }), squares = F32(0)

  simulation.vibrations[0].position = -1.5
  expect simulation.cut(sweep, middle, edit squares) == (0.0, 0.0)

  simulation.vibrations[0].position = 0.0
  contact = sweep.contacts[middle]
  double_chip = 2.0 * contact.sine
  expect simulation.cut(sweep, middle, edit squares)
    == (double_chip * contact.force_x, double_chip * contact.force_y)
}

test "a cutter that rings down in the air isn't taken for a smooth cut" {
  slot = samples.benchmark(:down, 10)
  sweep = Sweep(slot, mechanics.pace_for(slot, 16_000))
  var simulation = Simulation(slot, sweep, Setting { rpm: 16_000, depth: 0.1 })
  simulation.surface.fill(1000.0)
  for _ in 0..6 { expect simulation.run_window(sweep).is_near(1.0, 1e-5) }
  expect simulation.vibrations[0].position.abs() < 1e-6
}

test "chatter stays bounded, because the teeth jump out of the metal" {
  slot = samples.benchmark(:down, 10)
  sweep = Sweep(slot, mechanics.pace_for(slot, 16_000))
  var simulation = Simulation(slot, sweep, Setting { rpm: 16_000, depth: 0.6 })
  for _ in 0..10 { _ = simulation.run_window(sweep) }
  expect 0.3 < simulation.run_window(sweep) < 10.0
}

test "a scratch where the chip is thinnest isn't taken for chatter" {
  wide = samples.benchmark(:down, 7.5)
  sweep = Sweep(wide, mechanics.pace_for(wide, 10_000))
  var simulation = Simulation(wide, sweep, Setting { rpm: 10_000, depth: 0.05 })
  simulation.surface[sweep.contacts.size - 1] = 100.0
  for _ in 0..5 { _ = simulation.run_window(sweep) }
  expect Watch().observe(simulation.run_window(sweep)) == :stable
}

// How much the theory says that a small vibration grows in one of the simulation's windows.
fn growth_per_window(job: Job, setting: Setting) -> F64 {
  pace = mechanics.pace_for(job, setting.rpm)
  steps = max(pace.steps_per_pass, 200)
  passes = max(4 * pace.passes_per_window, 80)
  depth_mm = F64(setting.depth.units) / 1000.0
  theory.growth_per_tooth(job, setting.rpm, depth_mm, steps, passes).powi(pace.passes_per_window)
}

fn expect_theory_agrees(job: Job, setting: Setting) {
  growth = growth_per_window(job, setting)
  match label(job, setting) {
    :stable => expect growth < 1.0
    :unclear => expect 0.7 < growth < 1.2
    :unstable => expect growth > 0.9
  }
}

test "the example's labels agree with the theory" {
  set_time_limit(120s)
  setting = Setting { rpm: each(6000, 9000, 13_000, 18_000, 24_000), depth: each(0.5, 1.5, 3, 7) }
  expect_theory_agrees(samples.example(), setting)
}

test "the benchmark's labels agree with the theory, in a slot and in narrow cuts" {
  set_time_limit(120s)
  cut = samples.benchmark(each(:up, :down), each(0.5, 10))
  expect_theory_agrees(cut, Setting { rpm: each(12_000, 18_000, 22_000), depth: each(0.3, 1.5, 5) })
}

// In a slot, four teeth push along the feed with the radial stiffness at every angle, so this case
// has an exact answer. The lobes' lowest depth is 2 k z (1 + z) / radial, which is 0.149 mm, for a
// mode of stiffness k and damping ratio z. One lobe has it at 7,981 rpm, and the next at 18,599.
test "the lobes bottom out where the exact solution says" {
  slot = Job { ..samples.benchmark(:up, 10), cutter: job.Cutter { teeth: 4, diameter_mm: 10 } }
  rpm: job.Rpm = each(7981, 18_599)
  expect label(slot, Setting { rpm, depth: 0.135 }) == :stable
  expect label(slot, Setting { rpm, depth: 0.147 }) == :unclear
  expect label(slot, Setting { rpm, depth: 0.152 }) == :unstable
}

test "a cut that's called stable doesn't chatter in theory, on any machine" (seed: u64) {
  set_time_limit(120s)
  var rng = random.new(seed)
  machine = samples.random_job(edit rng)
  setting = samples.random_setting(edit rng)
  expect label(machine, setting) != :stable or growth_per_window(machine, setting) < 1.0
}
