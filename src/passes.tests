import random
import ./job { Depths }
import ./labels { Labels }
import ./samples
import ./theory

expect split(25, 3) == Passes { count: 3, depth: 8.334 }
expect split(20, 2) == Passes { count: 2, depth: 10 }
expect split(0.001, 99) == Passes { count: 99, depth: 0.001 }

expect last_depth(25, split(25, 3)) == 8.332
expect last_depth(0.004, split(0.004, 3)) is none

// The passes at the job's top speed, for a row at its deepest cut.
fn top_passes(machine: Job, stock: Millimeters) -> Passes? {
  chart = labeling.chart_of(machine, machine.speeds_rpm.list(), machine.depths_mm.list(), false)
  top = Cell { column: chart.speeds.size - 1, row: chart.depths.size - 1 }
  plan(machine, chart, [top], stock, is_plain: false)[0]
}

test "a pass that would chatter below the row's pocket is split further" {
  set_time_limit(120s)
  machine = samples.pocket_above_chatter()
  expect not theory.is_nearly_stable(machine, 19_500, 21.5)
  expect top_passes(machine, 43) == Passes { count: 3, depth: 14.334 }
  expect theory.is_nearly_stable(machine, 19_500, 14.334)
  expect top_passes(machine, 21.5) == Passes { count: 2, depth: 10.75 }
}

test "a pass is kept if it's in the pocket, unless it's next to chatter" {
  set_time_limit(120s)
  machine = samples.pocket_above_chatter()
  expect top_passes(machine, 48.002) == Passes { count: 2, depth: 24.001 }
  expect top_passes(machine, 48) == Passes { count: 3, depth: 16 }
}

test "chatter is found where the chart doesn't show it" {
  var machine = samples.pocket_above_chatter()
  machine.speeds_rpm.from = 19_500
  machine.depths_mm =
    each(Depths { from: 29, to: 29, step: 1 }, Depths { from: 14, to: 29, step: 15 })
  expect top_passes(machine, 43) == Passes { count: 3, depth: 14.334 }
}

test "with a tolerance, a pass has to be firm, even below the chart" {
  set_time_limit(120s)
  var machine = samples.pocket_above_chatter()
  machine.speeds_rpm.from = 19_500
  machine.depths_mm = Depths { from: 28, to: 28, step: 1 }
  expect top_passes(machine, 49) == Passes { count: 2, depth: 24.5 }

  machine.tolerance = Tolerance { frequency_percent: 0.2, material_percent: 5 }
  expect top_passes(machine, 49) == Passes { count: 3, depth: 16.334 }
  expect top_passes(machine, 35) == Passes { count: 3, depth: 11.667 }  // 17.5 mm is only marginal.
  expect top_passes(machine, 54) == Passes { count: 2, depth: 27 }
}

test "there are no passes if more than 99 would be needed to keep clear of chatter" {
  var machine = samples.example()
  machine.speeds_rpm = Speeds { from: 1000, to: 1000, step: 1000 }
  machine.depths_mm = Depths { from: 0.1, to: 0.104, step: 0.001 }

  // This made-up chart chatters at 0.102 mm.
  chart = Chart {
    speeds: machine.speeds_rpm.list(),
    depths: machine.depths_mm.list(),
    labels: Labels.of([:stable, :stable, :unstable, :stable, :stable]),
  }

  picks = [Cell { column: 0, row: 4 }]
  expect plan(machine, chart, picks, 10, false) == [Passes { count: 97, depth: 0.104 }]

  // But for the chatter, these would take 96 and 98 passes of 0.103 mm.
  expect plan(machine, chart, picks, 9.888, false) == [Passes { count: 99, depth: 0.1 }]
  expect plan(machine, chart, picks, 10.094, false) == [none]
}

test "the last pass has something to cut and is stable, but needs no margin" {
  set_time_limit(120s)
  var machine = samples.tiny_pocket_above_chatter()
  machine.tolerance = each(none, Tolerance { frequency_percent: 0, material_percent: 0 })

  // These leave 0.024 mm and 0.001 mm for the last.
  expect top_passes(machine, 1.676) == Passes { count: 60, depth: 0.028 }
  expect top_passes(machine, 1.653) == Passes { count: 60, depth: 0.028 }

  // Here 60 would leave 0.023 mm, and 61 or 62 would leave nothing.
  expect top_passes(machine, 1.675) == Passes { count: 63, depth: 0.027 }
}

test "a row's passes don't depend on where the chart's depths start" (seed: u64) {
  set_time_limit(120s)
  var rng = random.new(seed), machine = samples.pocket_above_chatter()
  machine.speeds_rpm.from = 19_450
  if rng.below(4) == 0 {
    machine.tolerance = Tolerance { frequency_percent: 0, material_percent: 5 }
  }

  // Two passes would be near the top or the bottom of the chatter.
  near_um = [18_000, 23_400][rng.below(2)]
  stock = Millimeters(Thousandths.units(2 * near_um - 1000 + rng.below(2000)))
  step = Millimeters(Thousandths.units(1000 + rng.below(1000)))
  plans = [0, rng.below(14), 14].map(steps => {
    machine.depths_mm = Depths { from: 29 - step * steps, to: 29, step }
    top_passes(machine, stock)
  })

  expect plans[0] == plans[2] and plans[1] == plans[2]
}
