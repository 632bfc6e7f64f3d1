import ./samples
import ./verdict { Label }

test "a small chart has a character for each cell" {
  expect draw(samples.chart_of(["##?########.", "#..#?......."])) == """
          mm
       2.000 |##?########.
       1.000 |#..#?.......
              +---------+-
         rpm  1000      11000

    . 10 stable   ? 2 unclear   # 12 unstable

    """
}

test "a large chart hides no cell that isn't stable" (column: u8, row: u8, label: Label) {
  smooth = ".".repeat(205)
  var chart = samples.chart_of(List.filled(53, smooth[..]))
  (across, up) = (Int(column) % 205, Int(row) % 53)
  chart.labels.set(across * 53 + up, label)

  text = draw(chart)
  expect text.lines()[18 - up / 3][10 + across / 3] == ".?#"[Int(label)]
  expect text.ends_with("Each character shows the worst of 3 by 3 cells.\n")
}

test "a marginal cell is worse than a firm one, and better than an unclear one" {
  padding = ".".repeat(90)
  text = draw(samples.firm_chart_of(["...::.:??::##:" + padding]))
  expect text.lines()[1] == "   1.000 |.::??##" + ".".repeat(45)
  expect text.contains("\n. 94 firm   : 6 marginal   ? 2 unclear   # 2 unstable\n")
}
