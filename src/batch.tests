import random
import ./plain { Simulation }
import ./samples

test "each lane has the plain ripple to the bit, even as other lanes restart" (seed: u64) {
  set_time_limit(120s)
  var rng = random.new(seed)
  machine = samples.random_job(edit rng)
  sweep = Sweep(machine, mechanics.pace_for(machine, 16_000))
  var batch = Batch(machine, sweep), alone = List<Simulation>()
  for lane in 0..lanes {
    setting = samples.random_setting(edit rng)
    batch.start(machine, sweep, lane, setting)
    alone.push(Simulation(machine, sweep, setting))
  }

  for _ in 0..4 {
    squares = batch.run_window(sweep)
    for lane in 0..lanes {
      expect sweep.ripple(squares[lane]).bits() == alone[lane].run_window(sweep).bits()
      if rng.below(4) == 0 {
        setting = samples.random_setting(edit rng)
        batch.start(machine, sweep, lane, setting)
        alone[lane] = Simulation(machine, sweep, setting)
      }
    }
  }
}
