import random
import ./job { Depths, Millimeters, Rpm, Speeds, Thousandths }
import ./samples
import ./verdict { Label }

test "a span holds if it's inside the line, and true from end to end" {
  line = [true, true, false, true, true]
  ends = [(0, 1), (0, 2), (1, 3), (2, 4), (3, 4), (-1, 1), (3, 5)]
  expect hold_throughout(line, ends.map(((first, last)) => Span { first, last }))
    == [true, false, false, false, true, false, false]
}

// Stands in for the simulation. About one cell in `rarity` isn't stable.
data Flaws { seed: u64, rarity: Int }

fn Flaws.label(self, rpm: Int, depth_um: Int) -> Label {
  var rng = random.new(@seed +% u64(rpm * 2_000_000 + depth_um))
  match rng.below(2 * @rarity) {
    0 => :unstable
    1 => :unclear
    else => :stable
  }
}

fn Flaws.wide(self, machine: Job, tolerance: Tolerance, depths: [Millimeters]) -> Chart {
  speeds = span.speed_cover(machine.speeds_rpm, tolerance).speeds(machine.speeds_rpm)
  labels = Labels.of(speeds.flat_map(rpm => depths.map(depth => @label(rpm, depth.units))))
  Chart { speeds, depths, labels }
}

fn Flaws.chart(self, machine: Job, tolerance: Tolerance) -> Chart {
  depths = span.depth_cover(machine.depths_mm, tolerance).depths(machine.depths_mm)
  job_chart(machine, tolerance, @wide(machine, tolerance, depths))
}

// Walks outward from the setting until it's past each end, and then looks at every cell.
fn Flaws.is_firm(self, machine: Job, tolerance: Tolerance, rpm: Int, depth: Int) -> Bool {
  (f, m) = (tolerance.frequency_percent.units, tolerance.material_percent.units)
  (speed_step, depth_step) = (machine.speeds_rpm.step, machine.depths_mm.step.units)
  var slowest = rpm - speed_step, fastest = rpm + speed_step
  while slowest * (100_000 + f) > rpm * 100_000 { slowest -= speed_step }
  while fastest * (100_000 - f) < rpm * 100_000 { fastest += speed_step }

  past_step = (depth - machine.depths_mm.from.units).floor_mod(depth_step)
  var lightest = depth - past_step - depth_step, deepest = depth - past_step + depth_step
  if deepest < depth + depth_step { deepest += depth_step }
  while lightest * 100_000 > depth * (100_000 - m) { lightest -= depth_step }
  while deepest * 100_000 < depth * (100_000 + m) { deepest += depth_step }

  if slowest < 100 or fastest > 500_000 or deepest > 1_000_000 { return false }
  for speed in slowest..=fastest by speed_step {
    for cut in lightest..=deepest by depth_step {
      if cut > 0 and @label(speed, cut) != :stable { return false }
    }
  }

  true
}

// The first, last and step of a short range, which is often at one of its limits.
fn random_range(edit rng: random.Rng, lowest: Int, highest: Int) -> (Int, Int, Int) {
  is_high = rng.below(2) == 0
  step = if is_high { 5000 * (2 + rng.below(6)) } else { 5 * (1 + rng.below(8)) }
  length = rng.below(7 * step)
  gap = step * rng.below(10) + rng.below(3)
  first = if is_high { highest - gap - length } else { lowest + gap }
  (first, first + length, step)
}

fn random_machine(edit rng: random.Rng) -> Job {
  var machine = samples.example()
  (slowest, fastest, speed_step) = random_range(edit rng, 100, 500_000)
  (lightest, deepest, depth_step) = random_range(edit rng, 1, 1_000_000)
  machine.speeds_rpm = Speeds { from: slowest, to: fastest, step: speed_step }
  machine.depths_mm = Depths {
    from: Thousandths.units(lightest),
    to: Thousandths.units(deepest),
    step: Thousandths.units(depth_step),
  }

  machine
}

test "a setting is firm just if every cell in its span is stable, wherever the chart ends" (
  seed: u64,
  any_tolerance: Tolerance,
) {
  var rng = random.new(seed)
  machine = random_machine(edit rng)

  // Round numbers often put an end exactly on a step.
  round = Tolerance {
    frequency_percent: Thousandths.units(5000 * rng.below(5)),
    material_percent: Thousandths.units(12_500 * rng.below(5)),
  }

  flaws = Flaws { seed, rarity: 10 + rng.below(300) }
  for tolerance in [any_tolerance, round] {
    chart = flaws.chart(machine, tolerance)
    expect chart.speeds == machine.speeds_rpm.list() and chart.depths == machine.depths_mm.list()
    for column, rpm in chart.speeds {
      for row, depth in chart.depths {
        expect chart.label(column, row) == flaws.label(rpm, depth.units)
        expect chart.is_firm(column, row) == flaws.is_firm(machine, tolerance, rpm, depth.units)
      }
    }
  }
}

test "a cut that's between the chart's depths, or below them, is firm by the same rule" (
  seed: u64,
  tolerance: Tolerance,
) {
  var rng = random.new(seed)
  machine = random_machine(edit rng)
  flaws = Flaws { seed, rarity: 10 + rng.below(300) }
  depth = Millimeters(Thousandths.units(1 + rng.below(machine.depths_mm.to.units)))
  expected =
    machine.speeds_rpm.list().map(rpm => flaws.is_firm(machine, tolerance, rpm, depth.units))
  if span.depths_around(depth, machine.depths_mm, tolerance) is some(depths) {
    wide = flaws.wide(machine, tolerance, depths)
    expect find_firm_speeds(machine.speeds_rpm, tolerance, wide) == expected
  } else {
    expect not expected.has(true)
  }
}
