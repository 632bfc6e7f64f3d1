import ./samples
import ./verdict { Label }

// The example's cut takes 0.048 kW for each millimeter of depth at 1,000 rpm.
fn limited_to(limit: job.Kilowatts) -> Job {
  var limited = samples.example()
  limited.spindle.power_limit_kw = limit
  limited
}

// Each pick is written as its speed in thousands, an x, and its depth.
fn picks_from(machine: Job, chart: Chart, count: Size) -> Text {
  recommend(machine, chart, count).map(cell => "{cell.column + 1}x{cell.row + 1}").join(" ")
}

fn picks(picture: [Str], limit: job.Kilowatts, count: Size) -> Text {
  picks_from(limited_to(limit), samples.chart_of(picture), count)
}

test "power and removal are worked out in the right units" {
  // 5 mm by 10 mm at 3,600 mm a minute is 3,000 cubic mm a second, at 0.8 joules each.
  setting = Setting { rpm: 10_000, depth: 5 }
  expect removal_cm3_per_minute(samples.example(), setting) == 180.0
  expect power_kw(samples.example(), setting) == 2.4
  expect fits_power(limited_to(2.4), setting)
  expect not fits_power(limited_to(2.399), setting)
}

test "the fastest come first, and the shallower of two that tie" {
  expect picks(["...", "...", "..."], 100, 6) == "3x3 3x2 2x3 2x2 3x1 1x3"
}

test "the shallower of two that tie gets the last place" {
  expect picks(["...", "...", "..."], 100, 2) == "3x3 3x2"
  expect picks(["....", "....", "....", "...."], 0.192, 1) == "4x1"
}

test "the power limit rules out the fastest" {
  expect picks(["...", "...", "..."], 0.192, 2) == "2x2 3x1"
  expect picks(["...", "...", "..."], 0.047, 2) == ""
}

test "a neighbor that's unstable or unclear rules a setting out, even across a corner" {
  expect picks(["...#", "....", "...."], 100, 3) == "2x3 4x1 2x2"
  expect picks(["...", ".?.", "..."], 100, 3) == ""
}

test "the top of one speed isn't next to the bottom of the next" {
  expect picks(["#.", "..", ".."], 100, 9) == "2x1 1x1"
}

test "a chart of one cell" {
  expect picks(["."], 100, 9) == "1x1"
  expect picks(["#"], 100, 9) == ""
}

test "no setting is listed twice" (flaws: List<(u8, Label)>, count: u8) {
  var chart = samples.chart_of(List.filled(6, "......."))
  for (at, label) in flaws.first_items(4) { chart.labels.set(Int(at) % 42, label) }
  cells = recommend(limited_to(1), chart, count)
  expect Set.of(cells).size == cells.size
}

// Lists every safe cell, and sorts them all.
fn plain_recommend(job: Job, chart: Chart, count: Size) -> List<Cell> {
  var cells = List<Cell>()
  for column in 0..chart.speeds.size {
    for row in 0..chart.depths.size {
      cell = Cell { column, row }
      if has_margin(chart, cell) and fits_power(job, chart.setting(cell)) { cells.push(cell) }
    }
  }

  cells.sort_by(cell => (-chart.speeds[cell.column] * chart.depths[cell.row].units, cell.row))
  cells.truncate(count)
  cells
}

test "the picks are those that sorting every safe cell gives" (
  flaws: List<u8>,
  count: u8,
  watts: u16,
) {
  var chart = samples.chart_of(List.filled(9, "............"))
  for at in flaws.first_items(4) { chart.labels.set(Int(at) % 108, :unstable) }
  limited = limited_to(job.Thousandths.units(1 + Int(watts) % 6000))
  expect recommend(limited, chart, count % 40) == plain_recommend(limited, chart, count % 40)
}

fn tolerant_limited_to(limit: job.Kilowatts) -> Job {
  Job { ..limited_to(limit), tolerance: samples.tolerant_example().tolerance }
}

test "with a tolerance, power is that of the hardest material, and removal is the same" {
  setting = Setting { rpm: 10_000, depth: 5 }
  expect removal_cm3_per_minute(samples.tolerant_example(), setting) == 180.0
  expect power_kw(samples.tolerant_example(), setting) == 2.64
  expect fits_power(tolerant_limited_to(2.64), setting)
  expect not fits_power(tolerant_limited_to(2.639), setting)
}

// Everything that adds to the power is at the top of its range.
fn heaviest_cut() -> Job {
  var heavy = samples.example()
  heavy.cutter = job.Cutter { teeth: 100, diameter_mm: 1000 }
  heavy.cut = job.Cut { milling: :up, width_mm: 1000, feed_per_tooth_mm: 10 }
  heavy.material.tangential_n_per_mm2 = 100_000
  heavy.tolerance = job.Tolerance { frequency_percent: 0, material_percent: 50 }
  heavy
}

test "the heaviest cut's power doesn't overflow in the hardest material" {
  heavy = heaviest_cut()
  setting = Setting { rpm: 500_000, depth: 1000 }
  expect power_kw(heavy, setting).is_near(1.25e12, 1.0) and not fits_power(heavy, setting)
}

test "with a tolerance, only firm settings are picked, and without it the others are too" {
  chart = samples.firm_chart_of([":::", "..:", "..."])
  expect picks_from(tolerant_limited_to(100), chart, 3) == "2x2 3x1 2x1"
  expect picks_from(tolerant_limited_to(0.192), chart, 3) == "3x1 2x1 1x2"
  expect picks_from(tolerant_limited_to(0.192).without_tolerance(), chart, 1) == "2x2"
  expect picks_from(tolerant_limited_to(100).without_tolerance(), chart, 1) == "3x3"
}
