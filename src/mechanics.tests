import ./samples

test speed_band {
  100     => (96, 128)
  12_287  => (8192, 12_288)
  12_288  => (12_288, 16_384)
  500_000 => (393_216, 524_288)
}

test "at every speed, the fastest mode has enough steps and the slowest enough time" (rpm: Rpm) {
  pace = pace_for(samples.example(), rpm)
  seconds_per_pass = 60.0 / F64(3 * rpm)
  expect F64(pace.steps_per_pass) / (seconds_per_pass * 1510.0) >= 23.999
  expect F64(pace.passes_per_window) * seconds_per_pass * 0.03 * tau * 905.0 >= 2.999
}

test "up milling starts with a thin chip, and down milling ends with one" {
  pace = Pace { steps_per_pass: 100, passes_per_window: 8 }
  up = Sweep(samples.benchmark(:up, 2.5), pace)
  down = Sweep(samples.benchmark(:down, 2.5), pace)

  // A quarter of the diameter takes 60 degrees, which is a third of a pass.
  expect up.busy_steps() == 34 and down.busy_steps() == 34
  expect up.contacts[0].sine < 0.02 and up.contacts[33].sine > 0.85
  expect down.contacts[0].sine > 0.85 and down.contacts[33].sine < 0.02
}

test "the mean forces in a slot are the textbook's" {
  slot = samples.benchmark(:up, 10)
  sweep = Sweep(slot, pace_for(slot, 10_000))
  steps = F64(sweep.pace.steps_per_pass)

  // They're -teeth * radial / 4 along the feed, and teeth * tangential / 4 across it.
  expect (sweep.contacts.sum(c => F64(c.force_x * c.sine)) / steps).is_near(-100.0, 0.01)
  expect (sweep.contacts.sum(c => F64(c.force_y * c.sine)) / steps).is_near(300.0, 0.01)
}

fn Oscillator.after(self, steps: Int, force: F64, position: F64, motion: F64) -> (F64, F64) {
  var now = position, moved = motion
  for _ in 0..steps {
    moved += F64(@push) * force - F64(@pull) * now - F64(@drag) * moved
    now += moved
  }

  (now, moved)
}

fn narrow_cut_at(rpm: Rpm) -> (Sweep, Oscillator) {
  narrow = samples.benchmark(:down, 0.5)
  sweep = Sweep(narrow, pace_for(narrow, rpm))
  (sweep, Oscillator(narrow, sweep, narrow.spindle.modes[0], Setting { rpm, depth: 2 }))
}

test "a steady force bends a mode by force over stiffness" {
  (_, oscillator) = narrow_cut_at(10_000)
  (position, _) = oscillator.after(50_000, 670.0, 0.0, 0.0)
  expect position.is_near(670.0 * 2.0 / 1340.0, 0.006)
}

test "coasting goes where the idle steps would have gone" {
  (sweep, oscillator) = narrow_cut_at(Rpm(each(2000, 10_000, 60_000)))
  idle_steps = sweep.pace.steps_per_pass - sweep.busy_steps()
  coast = oscillator.coast
  expect idle_steps > 5 * sweep.busy_steps()

  (position, motion) = oscillator.after(idle_steps, 0.0, 1.0, 0.0)
  expect position.is_near(F64(coast.position_from_position), 1e-4)
  expect motion.is_near(F64(coast.motion_from_position), 1e-4)

  (thrown, speed) = oscillator.after(idle_steps, 0.0, 0.0, 1.0)
  expect thrown.is_near(F64(coast.position_from_motion), 1e-4)
  expect speed.is_near(F64(coast.motion_from_motion), 1e-4)
}

// The proofs stop here, since the prover can't follow acos or sin.
test "a job at the ends of its ranges has a sweep, with metal to cut" {
  set_time_limit(120s)
  mode = Mode {
    axis: :x,
    frequency_hz: each(10.0, 50_000.0),
    damping_ratio: 0.001,
    stiffness_n_per_um: 0.001,
  }

  var extreme = samples.benchmark(each(:up, :down), 10)
  extreme.spindle.modes = [mode]
  extreme.material = job.Material { tangential_n_per_mm2: 100_000, radial_n_per_mm2: 100_000 }
  extreme.cutter = job.Cutter { teeth: each(1, 100), diameter_mm: 1000 }
  extreme.cut.width_mm = each(0.001, 1000)
  sweep = Sweep(extreme, pace_for(extreme, each(100, 500_000)))
  expect sweep.contacts.size >= 16 and sweep.contacts.all(contact => contact.sine > 0.0)
  expect sweep.squares_in_air > 0.0 and sweep.tap > 0.0
}
