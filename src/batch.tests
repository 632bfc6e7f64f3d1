import random
import ./plain { Simulation }
import ./samples

// Runs every lane for a window, and returns each one's sum of squared chip errors.
fn Batch.run_window(edit self, sweep: Sweep) -> [F64; lanes] {
  for lane in 0..lanes { @open_window(sweep, lane, F64.infinity()) }
  for _ in 0..sweep.pace.passes_per_window { _ = @run_pass(sweep) }
  @squares
}

fn expect_plain_ripples(machine: Job, edit rng: random.Rng, windows: Int) {
  sweep = Sweep(machine, mechanics.pace_for(machine, 16_000))
  var batch = Batch(machine, sweep), alone = List<Simulation>()
  for lane in 0..lanes {
    setting = samples.random_setting(edit rng)
    batch.start(machine, sweep, lane, setting)
    alone.push(Simulation(machine, sweep, setting))
  }

  for _ in 0..windows {
    squares = batch.run_window(sweep)
    for lane in 0..lanes {
      expect sweep.ripple(squares[lane]).bits() == alone[lane].run_window(sweep).bits()
      if rng.below(4) == 0 {
        var setting = samples.random_setting(edit rng)
        if rng.below(2) == 0 { setting.rpm = 16_000 }  // So that a speed often comes twice running.
        batch.start(machine, sweep, lane, setting)
        alone[lane] = Simulation(machine, sweep, setting)
      }
    }
  }
}

test "each lane has the plain ripple to the bit, even as other lanes restart" (seed: u64) {
  set_time_limit(120s)
  var rng = random.new(seed)
  machine = samples.random_job(edit rng)
  expect_plain_ripples(machine, edit rng, 4)
}

test "modes move the same whether or not they're held in registers" {
  set_time_limit(120s)
  (x_count, y_count) = (each(0..7), each(1..7))
  var rng = random.new(u64(10 * x_count + y_count))
  var machine = samples.random_job(edit rng)
  machine.spindle.modes = List.filled_by(x_count + y_count, i => {
    samples.random_mode(edit rng, if i < x_count { :x } else { :y })
  })

  expect_plain_ripples(machine, edit rng, 2)
}

test "a lane is reported when its own window ends, or when its ripple passes its ceiling" {
  slot = samples.benchmark(:down, 10)
  sweep = Sweep(slot, mechanics.pace_for(slot, 16_000))
  var batch = Batch(slot, sweep)
  for lane in 0..3 {
    batch.start(slot, sweep, lane, Setting { rpm: 16_000, depth: 0.1 })
  }

  batch.open_window(sweep, 0, 100.0)
  batch.open_window(sweep, 2, 1e-6)
  expect batch.run_pass(sweep) & 0b101 == 0b100

  batch.open_window(sweep, 1, 100.0)
  for _ in 2..sweep.pace.passes_per_window { expect batch.run_pass(sweep) & 0b11 == 0 }
  expect batch.run_pass(sweep) & 0b11 == 0b01
  expect batch.run_pass(sweep) & 0b10 == 0b10
}
