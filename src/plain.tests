import ./samples

fn slot_label(rpm: job.Rpm, depth: job.Millimeters) -> Label {
  label(samples.benchmark(:down, 10), Setting { rpm, depth })
}

test slot_label {
  16_000, 0.1  => :stable
  16_000, 1    => :unstable
  16_000, 1000 => :unstable
}

test "a tooth that has left the metal exerts no force, and leaves its chip for the next" {
  slot = samples.benchmark(:down, 10)
  sweep = Sweep(slot, mechanics.pace_for(slot, 16_000))
  middle = sweep.contacts.size / 2
  var simulation = Simulation(slot, sweep, Setting { rpm: 16_000, depth: 1 }), squares = F32(0)

  simulation.vibrations[0].position = -1.5
  expect simulation.cut(sweep, middle, edit squares) == (0.0, 0.0)

  simulation.vibrations[0].position = 0.0
  contact = sweep.contacts[middle]
  double_chip = 2.0 * contact.sine
  expect simulation.cut(sweep, middle, edit squares)
    == (double_chip * contact.force_x, double_chip * contact.force_y)
}

test "a cutter that rings down in the air isn't taken for a smooth cut" {
  slot = samples.benchmark(:down, 10)
  sweep = Sweep(slot, mechanics.pace_for(slot, 16_000))
  var simulation = Simulation(slot, sweep, Setting { rpm: 16_000, depth: 0.1 })
  simulation.surface.fill(1000.0)
  for _ in 0..6 { expect simulation.run_window(sweep) > 1.0 }
  expect simulation.vibrations[0].position.abs() < 1e-6
}

test "chatter stays bounded, because the teeth jump out of the metal" {
  slot = samples.benchmark(:down, 10)
  sweep = Sweep(slot, mechanics.pace_for(slot, 16_000))
  var simulation = Simulation(slot, sweep, Setting { rpm: 16_000, depth: 0.6 })
  for _ in 0..10 { _ = simulation.run_window(sweep) }
  expect 0.3 < simulation.run_window(sweep) < 10.0
}
