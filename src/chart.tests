import ./samples

test "each label lands on its own speed and depth" {
  (speeds, depths) = (samples.example().speeds_rpm.list(), samples.example().depths_mm.list())
  labels = Labels.of(speeds.flat_map(rpm => {
    depths.map(depth => if rpm == 4300 and depth == 0.8 { Label.unstable } else { :stable })
  }))

  chart = Chart { speeds, depths, labels }
  expect chart.count(:unstable) == 1
  expect chart.speeds[3] == 4300 and chart.depths[7] == 0.8
  expect chart.label(3, 7) == :unstable
}
