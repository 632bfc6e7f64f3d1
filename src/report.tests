import ./samples

test "a setting on the chart's edge is marked" {
  chart = samples.chart_of(["...", "...", "..."])
  picks = [Cell { column: 2, row: 1 }, Cell { column: 1, row: 1 }]
  expect recommendations(samples.example(), chart, picks) == """
    The fastest settings that have only stable neighbors and need at most 7.5 kW:
        rpm  depth mm  feed mm/min  cm3/min     kW
    1  3000     2.000       1080.0    21.60  0.288  edge
    2  2000     2.000        720.0    14.40  0.192
    edge: on the chart's edge, so chatter could start just beyond it

    """
}

expect recommendations(samples.example(), samples.chart_of(["#"]), [])
  == "No setting is stable, has only stable neighbors and needs at most 7.5 kW.\n"

fn cells_csv(chart: Chart) -> Text {
  var text = ""
  write_cells_csv(chart, piece => text.add(piece.utf8_lossy()))
  text
}

expect cells_csv(samples.chart_of(["?#", ".."])) == """
  rpm,depth_mm,label
  1000,1.000,stable
  1000,2.000,unclear
  2000,1.000,stable
  2000,2.000,unstable

  """
