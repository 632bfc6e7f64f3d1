import ./samples

test "each label lands on its own speed and depth" {
  (speeds, depths) = (samples.example().speeds_rpm.list(), samples.example().depths_mm.list())
  labels = Labels.of(speeds.flat_map(rpm => {
    depths.map(depth => if rpm == 4300 and depth == 0.8 { Label.unstable } else { :stable })
  }))

  chart = Chart { speeds, depths, labels }
  expect chart.count(:unstable) == 1
  expect chart.speeds[3] == 4300 and chart.depths[7] == 0.8
  expect chart.label(3, 7) == :unstable
}

test "on the chart, a cut's neighbors are the cells within one step of it" {
  chart = samples.chart_of(["....", "?...", "....", "....", "...#"])
  depths: List<Millimeters> = [0.001, 1, 2, 2.001, 2.999, 3, 5]
  near = depths.map(depth => span.rows_near(depth, job.Depths { from: 1, to: 5, step: 1 }))
  expect near.map(rows => chart.is_stable_around(1, rows))
    == [true, true, true, true, true, false, false]
  expect near.map(rows => chart.is_stable_around(2, rows))
    == [false, false, false, true, true, true, true]
}
