import ./samples

fn drawn(chart: Chart, picks: [Cell]) -> Text {
  var picture = ""
  draw(samples.example(), chart, picks, piece => picture.add(piece.utf8_lossy()))
  picture
}

test "each run of labels is one rectangle, with the deepest cuts on top" {
  runs = [
    `<rect x="0" y="1" width="1" height="2" fill="#d9f0e3"/>`,
    `<rect x="0" y="0" width="1" height="1" fill="#b5453c"/>`,
    `<rect x="1" y="2" width="1" height="1" fill="#f2b84b"/>`,
    `<rect x="1" y="0" width="1" height="2" fill="#d9f0e3"/>`,
  ]
  picture = drawn(samples.chart_of(["#.", "..", ".?"]), [])
  expect picture.contains("\"crispEdges\">{runs.join("")}</svg>\n<rect ")
}

test "the power limit is drawn where it's on the chart" {
  var weak = samples.example()
  weak.spindle.power_limit_kw = 0.1
  expect power_limit_points(weak, samples.chart_of(["...", "..."]))
    == "360.0,280.0 640.0,280.0 640.0,510.0 920.0,510.0"
}

test "ticks fall on round values" {
  expect tick_positions([7]) == [0]
  expect tick_positions(List.filled_by(100, i => 100 * (i + 1)))
    == List.filled_by(10, i => 10 * i + 9)
  expect tick_positions(List.filled_by(30, i => 4050 + 100 * i)) == [0, 5, 10, 15, 20, 25]
}

test "a recommended setting has a dot in the middle of its cell" {
  picture = drawn(samples.chart_of(["..", ".."]), [Cell { column: 1, row: 0 }])
  expect picture.contains(`<circle cx="710.0" cy="395.0"`)
}

test "with a tolerance, marginal cells have their own color, and the legend has it all" {
  var picture = ""
  chart = samples.firm_chart_of(["#", "?", ":", "."])
  draw(samples.tolerant_example(), chart, [], piece => picture.add(piece.utf8_lossy()))
  runs = [
    `<rect x="0" y="3" width="1" height="1" fill="#d9f0e3"/>`,
    `<rect x="0" y="2" width="1" height="1" fill="#5f9fa8"/>`,
    `<rect x="0" y="1" width="1" height="1" fill="#f2b84b"/>`,
    `<rect x="0" y="0" width="1" height="1" fill="#b5453c"/>`,
  ]
  expect picture.contains(runs.join(""))
  expect picture.contains(">Tolerance: 2% in frequency, 10% in material</text>")
  expect ["firm", "marginal", "unclear", "unstable"].all(name => picture.contains(">{name}</text>"))
  expect not picture.contains(">stable</text>")
}

// CIE lightness, from 0 for black to 100 for white.
fn lightness(hex: Str) -> F64 {
  var luminance = 0.0
  for i, weight in [0.2126, 0.7152, 0.0722] {
    level = hex[1 + 2 * i..3 + 2 * i].parse_digits(16) else panic("a color is #rrggbb")
    luminance += weight * ((F64(level) / 255.0 + 0.055) / 1.055).pow(2.4)
  }

  116.0 * luminance.pow(1.0 / 3.0) - 16.0
}

test "a marginal cell's color differs from the others in lightness alone" {
  other = each(Grade.firm, Grade.unclear, Grade.unstable)
  expect (lightness(color(:marginal)) - lightness(color(other))).abs() > 15.0
}

test "with a tolerance, the power limit is drawn for the hardest material" {
  var weak = samples.tolerant_example()
  weak.spindle.power_limit_kw = 0.1
  expect power_limit_points(weak, samples.firm_chart_of(["...", "..."]))
    == "80.0,280.0 360.0,280.0 360.0,510.0 640.0,510.0 640.0,510.0 920.0,510.0"
}
