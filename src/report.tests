import random
import ./labels { Labels }
import ./samples

test "a setting on the chart's edge is marked" {
  chart = samples.chart_of(["...", "...", "..."])
  picks = [Cell { column: 2, row: 1 }, Cell { column: 1, row: 1 }]
  expect recommendations(samples.example(), chart, picks) == """
    The fastest settings that have only stable neighbors and need at most 7.5 kW:
        rpm  depth mm  feed mm/min  cm3/min     kW
    1  3000     2.000       1080.0    21.60  0.288  edge
    2  2000     2.000        720.0    14.40  0.192
    edge: on the chart's edge, so chatter could start just beyond it

    """
}

expect recommendations(samples.example(), samples.chart_of(["#"]), [])
  == "No setting is stable, has only stable neighbors and needs at most 7.5 kW.\n"

test "with a tolerance, the list says so, and no setting is marked as on the edge" {
  chart = samples.firm_chart_of(["...", "...", "..."])
  expect recommendations(samples.tolerant_example(), chart, [Cell { column: 2, row: 1 }]) == """
    Tolerance: 2% in frequency, 10% in material
    The fastest settings that are firm and need at most 7.5 kW:
        rpm  depth mm  feed mm/min  cm3/min     kW
    1  3000     2.000       1080.0    21.60  0.317  coarse
    coarse: chatter could lie between the chart's speeds, so try steps of 30 rpm or less

    """
}

// The lines after the list's headings, if its rows have these speeds and the chart has this step.
fn listed_lines(tolerance: Tolerance?, speeds: [job.Rpm], step: job.RpmStep) -> List<Text> {
  speeds_rpm = job.Speeds { from: speeds[0], to: speeds[0], step }
  chart = Chart { speeds, depths: [1], labels: Labels.of(List.filled(speeds.size, :stable)) }
  picks = List.filled_by(speeds.size, column => Cell { column, row: 0 })
  text = recommendations(Job { ..samples.example(), speeds_rpm, tolerance }, chart, picks)
  text.lines()[if tolerance is none { 2 } else { 3 }..].map(line => "{line}")
}

test "a row is marked just if it can drift over 1% from every speed that was judged" (seed: u64) {
  var rng = random.new(seed)
  step = 3 + rng.below(2000)
  spread = each(1, 10 * step)
  speeds = List.filled_by(4, _ => job.Rpm(50 * step - spread + rng.below(2 * spread + 1)))
  frequency_percent = job.FrequencyPercent(job.Thousandths.units(1 + rng.below(20_000)))
  tolerance = Tolerance { frequency_percent, material_percent: 0 }
  lines = listed_lines(tolerance, speeds, step)
  exposed = speeds.filter(rpm => F64(step) / 2.0 > F64(rpm) / 100.0)
  for i, rpm in speeds { expect lines[i].ends_with("  coarse") == exposed.has(rpm) }
  expect lines.size == speeds.size + min(exposed.size, 1)

  // Taking the advice clears every mark.
  if exposed.min() is some(lowest) {
    expect lines[speeds.size].ends_with("so try steps of {lowest / 100} rpm or less")
    expect not listed_lines(tolerance, speeds, lowest / 100).any(line => line.contains("coarse"))
  }
}

test "no step is coarse if the modes can't drift" {
  tolerance: Tolerance? = each(none, Tolerance { frequency_percent: 0, material_percent: 50 })
  expect not listed_lines(tolerance, [100], 500_000).any(line => line.contains("coarse"))
}

expect tolerance_line(Tolerance { frequency_percent: 0, material_percent: 10.25 })
  == "Tolerance: 0% in frequency, 10.25% in material"

expect first_without_tolerance(samples.tolerant_example(), samples.firm_chart_of([":"]), Cell {
  column: 0,
  row: 0,
}) == "Without the tolerance: 1000 rpm, 1.000 mm, 3.60 cm3/min\n"

fn cells_csv(chart: Chart) -> Text {
  var text = ""
  write_cells_csv(chart, piece => text.add(piece.utf8_lossy()))
  text
}

expect cells_csv(samples.chart_of(["?#", ".."])) == """
  rpm,depth_mm,label
  1000,1.000,stable
  1000,2.000,unclear
  2000,1.000,stable
  2000,2.000,unstable

  """

expect cells_csv(samples.firm_chart_of(["?#", ".:"])) == """
  rpm,depth_mm,label,firm
  1000,1.000,stable,yes
  1000,2.000,unclear,no
  2000,1.000,stable,no
  2000,2.000,unstable,no

  """
