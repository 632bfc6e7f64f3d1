import random
import ./samples
import ./theory

test rung_below {
  0.001 => 0.001
  0.049 => 0.049
  0.051 => 0.05
  3.327 => 3.2
  3.328 => 3.328
  1000  => 983.04
}

// The mode along y shrinks by e^6 in a pass at 4,681 rpm, and 4.5 N/µm over 1,834 N/mm² is 2.454
// mm.
test "the simulation is trusted until the tool fades between teeth, or the cut is stiffer" {
  expect trusted_depth(samples.slender(), 4680) == 0.0
  expect trusted_depth(samples.slender(), 4682).is_near(2454.0, 0.5)

  var slot = samples.slender()
  (slot.cutter.teeth, slot.cut.width_mm) = (4, 10)
  expect trusted_depth(slot, 4682).is_near(1227.0, 0.5)
}

// At 27,900 rpm, four teeth come 1,860 times a second, and the slowest mode is at 310 Hz.
test "the simulation isn't trusted once any mode takes more than six teeth to vibrate" {
  var machine = samples.fine_example()
  if each(false, true) { machine.spindle.modes.reverse() }
  expect trusted_depth(machine, 27_900) > 0.0 and trusted_depth(machine, 27_901) == 0.0
}

test "only a stable label on a cut that chatters is changed" {
  simulated = each(Label.all)
  too_deep = if simulated == :stable { Label.unclear } else { simulated }
  expect vet_all(samples.slender(), [770, 780], [3.3, 3.6], Labels.of(List.filled(4, simulated)))
    == Labels.of([simulated, too_deep, simulated, too_deep])
}

test "a smooth cut stays stable above a rung that chatters" {
  narrow = samples.benchmark(:down, 0.5)
  (rpm, depth) = (Rpm(18_100), Millimeters(8.93))
  expect F64(depth.units) > trusted_depth(narrow, rpm)
  expect not linear.is_smooth(narrow, Setting { rpm, depth: rung_below(depth) })
  expect vet_all(narrow, [rpm], [depth], Labels.of([:stable])) == Labels.of([:stable])
}

test "with a slow mode, no cut that's 5% too deep stays stable, even if all go quiet" (seed: u64) {
  set_time_limit(120s)
  var rng = random.new(seed)
  mode_count = 1 + rng.below(3)
  machine = samples.random_robot(edit rng, mode_count, least_damping: 0.005)
  rpm = machine.speeds_rpm.from
  var depths: List<Millimeters> = [0.001]
  while depths.last() is some(last) and last < 50 {
    depths.push(job.Thousandths.units(last.units + last.units.ceil_div(100)))
  }

  labels = vet_all(machine, [rpm], depths, Labels.of(List.filled(depths.size, :stable)))
  var depth_mm = 0.0
  for row, depth in depths {
    if labels.get(row) == :stable { depth_mm = F64(depth.units) / 1000.0 }
  }

  expect depth_mm > 0.0
  expect [0.95, 1.0].any(share => theory.is_stable_with_slow_modes(machine, rpm, share * depth_mm))
}
