import ./samples

test "a setting on the chart's edge is marked" {
  chart = samples.chart_of(["...", "...", "..."])
  picks = [Cell { column: 2, row: 1 }, Cell { column: 1, row: 1 }]
  expect recommendations(samples.example(), chart, picks) == """
    The fastest settings that have only stable neighbors and need at most 7.5 kW:
        rpm  depth mm  feed mm/min  cm3/min     kW
    1  3000     2.000       1080.0    21.60  0.288  edge
    2  2000     2.000        720.0    14.40  0.192
    edge: on the chart's edge, so chatter could start just beyond it

    """
}

expect recommendations(samples.example(), samples.chart_of(["#"]), [])
  == "No setting is stable, has only stable neighbors and needs at most 7.5 kW.\n"

test "with a tolerance, the list says so, and no setting is marked" {
  chart = samples.firm_chart_of(["...", "...", "..."])
  expect recommendations(samples.tolerant_example(), chart, [Cell { column: 2, row: 1 }]) == """
    Tolerance: 2% in frequency, 10% in material
    The fastest settings that are firm and need at most 7.5 kW:
        rpm  depth mm  feed mm/min  cm3/min     kW
    1  3000     2.000       1080.0    21.60  0.317

    """
}

expect tolerance_line(Tolerance { frequency_percent: 0, material_percent: 10.25 })
  == "Tolerance: 0% in frequency, 10.25% in material"

expect first_without_tolerance(samples.tolerant_example(), samples.firm_chart_of([":"]), Cell {
  column: 0,
  row: 0,
}) == "Without the tolerance: 1000 rpm, 1.000 mm, 3.60 cm3/min\n"

fn cells_csv(chart: Chart) -> Text {
  var text = ""
  write_cells_csv(chart, piece => text.add(piece.utf8_lossy()))
  text
}

expect cells_csv(samples.chart_of(["?#", ".."])) == """
  rpm,depth_mm,label
  1000,1.000,stable
  1000,2.000,unclear
  2000,1.000,stable
  2000,2.000,unstable

  """

expect cells_csv(samples.firm_chart_of(["?#", ".:"])) == """
  rpm,depth_mm,label,firm
  1000,1.000,stable,yes
  1000,2.000,unclear,no
  2000,1.000,stable,no
  2000,2.000,unstable,no

  """
