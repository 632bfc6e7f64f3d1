import random
import ./plain { Simulation }
import ./samples

fn expect_plain_ripples(machine: Job, edit rng: random.Rng, windows: Int) {
  sweep = Sweep(machine, mechanics.pace_for(machine, 16_000))
  var batch = Batch(machine, sweep), alone = List<Simulation>()
  for lane in 0..lanes {
    setting = samples.random_setting(edit rng)
    batch.start(machine, sweep, lane, setting)
    alone.push(Simulation(machine, sweep, setting))
  }

  for _ in 0..windows {
    squares = batch.run_window(sweep)
    for lane in 0..lanes {
      expect sweep.ripple(squares[lane]).bits() == alone[lane].run_window(sweep).bits()
      if rng.below(4) == 0 {
        var setting = samples.random_setting(edit rng)
        if rng.below(2) == 0 { setting.rpm = 16_000 }  // So that a speed often comes twice running.
        batch.start(machine, sweep, lane, setting)
        alone[lane] = Simulation(machine, sweep, setting)
      }
    }
  }
}

test "each lane has the plain ripple to the bit, even as other lanes restart" (seed: u64) {
  set_time_limit(120s)
  var rng = random.new(seed)
  machine = samples.random_job(edit rng)
  expect_plain_ripples(machine, edit rng, 4)
}

test "modes move the same whether or not they're held in registers" {
  set_time_limit(120s)
  (x_count, y_count) = (each(0..7), each(1..7))
  var rng = random.new(u64(10 * x_count + y_count))
  var machine = samples.random_job(edit rng)
  machine.spindle.modes = List.filled_by(x_count + y_count, i => {
    samples.random_mode(edit rng, if i < x_count { :x } else { :y })
  })

  expect_plain_ripples(machine, edit rng, 2)
}
