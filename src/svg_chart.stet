// Draws a chart as an SVG picture, with every cell, the power limit and the recommended settings.
import markup
import ./advice
import ./chart { Cell, Chart, Grade }
import ./job { Job }
import ./mechanics { Setting }
import ./report

// The plot's place in the picture, in pixels.
const left = 80
const top = 50
const width = 840
const height = 460
const bottom = top + height

const max_ticks = 11

// These differ in lightness too, so they can be told apart without color vision.
table color(grade: Grade) -> Str {
  :stable   => "#d9f0e3"
  :firm     => "#d9f0e3"
  :marginal => "#5f9fa8"
  :unclear  => "#f2b84b"
  :unstable => "#b5453c"
}

// A position across the chart or up it, counted in cells, as a pixel.
fn x_at(chart: Chart, cells: F64) -> Text {
  (F64(left) + F64(width) * cells / F64(chart.speeds.size)).to_fixed(1)
}

fn y_at(chart: Chart, cells: F64) -> Text {
  (F64(bottom) - F64(height) * cells / F64(chart.depths.size)).to_fixed(1)
}

// One rectangle for each run of equal grades at a speed. They're measured in cells.
fn column_runs(chart: Chart, column: Int) -> List<Html> {
  var runs = List<Html>(), start = 0
  for end in 1..=chart.depths.size {
    grade = chart.grade(column, start)
    if end < chart.depths.size and chart.grade(column, end) == grade { continue }
    y = chart.depths.size - end
    runs.push("""
      <rect x="{column}" y="{y}" width="1" height="{end - start}" fill="{color(grade)}"/>
      """)
    start = end
  }

  runs
}

// A staircase along the top of the deepest cell that the spindle can drive at each speed. It starts
// at the first speed where the limit is on the chart.
fn power_limit_points(job: Job, chart: Chart) -> Text {
  var points = List<Text>()
  for column, rpm in chart.speeds {
    rows = chart.depths.partition_point(depth => advice.fits_power(job, Setting { rpm, depth }))
    if rows == chart.depths.size { continue }
    y = y_at(chart, F64(rows))
    points.push("{x_at(chart, F64(column))},{y} {x_at(chart, F64(column + 1))},{y}")
  }

  points.join(" ")
}

// The positions among `values`, which are evenly spaced, to put ticks at. They're 1, 2 or 5 times a
// power of ten apart, and on round values if there are such.
fn tick_positions(values: [Int]) -> List<Int> {
  var stride = 1, scale = 1
  while values.size > max_ticks * stride {
    stride = if stride == 2 * scale { 5 * scale } else { 2 * stride }
    if stride == 10 * scale { scale = stride }
  }

  if stride == 1 { return List.filled_by(values.size, i => i) }
  first = values.find_where(value => value % (values[stride] - values[0]) == 0) else 0
  List.filled_by((values.size - first).ceil_div(stride), i => first + i * stride)
}

fn ticks(chart: Chart) -> List<Html> {
  var marks = List<Html>()
  for column in tick_positions(chart.speeds.map(rpm => Int(rpm))) {
    x = x_at(chart, F64(column) + 0.5)
    marks.push("""
      <line x1="{x}" y1="{bottom}" x2="{x}" y2="{bottom + 6}" stroke="#333"/>
      <text x="{x}" y="{bottom + 22}" text-anchor="middle">{chart.speeds[column].with_commas()}</text>
      """)
  }

  for row in tick_positions(chart.depths.map(depth => depth.units)) {
    y = y_at(chart, F64(row) + 0.5)
    depth = chart.depths[row].text().without_trailing_zeros()
    marks.push("""
      <line x1="{left - 6}" y1="{y}" x2="{left}" y2="{y}" stroke="#333"/>
      <text x="{left - 10}" y="{y}" dy="4" text-anchor="end">{depth}</text>
      """)
  }

  marks
}

fn dot(x: Str, y: Str, title: Str) -> Html {
  """
    <circle cx="{x}" cy="{y}" r="4" fill="#1450a3" stroke="#fff"><title>{title}</title></circle>
    """
}

fn legend(job: Job, chart: Chart) -> List<Html> {
  var keys = List<Html>(), x = left
  for grade in chart.grades() {
    keys.push("""
      <rect x="{x}" y="20" width="16" height="16" fill="{color(grade)}" stroke="#333"/>
      <text x="{x + 22}" y="33">{grade.name}</text>
      """)
    x += 110
  }

  limit = job.spindle.power_limit_kw.text().without_trailing_zeros()
  keys.push("""
    {dot("{x + 14}", "28", "recommended")}<text x="{x + 26}" y="33">recommended</text>
    <line x1="{x + 150}" y1="28" x2="{x + 174}" y2="28" stroke="#111" stroke-width="2"/>
    <text x="{x + 180}" y="33">power limit, {limit} kW</text>
    """)
  if job.tolerance is some(tolerance) {
    keys.push("""
      <text x="{left}" y="14">{report.tolerance_line(tolerance)}</text>
      """)
  }

  keys
}

// All of the picture but its cells, which go in the inner <svg>.
fn frame(job: Job, chart: Chart, picks: [Cell]) -> Text {
  var dots = List<Html>()
  for i, cell in reverse picks {
    setting = chart.setting(cell)
    (x, y) = (x_at(chart, F64(cell.column) + 0.5), y_at(chart, F64(cell.row) + 0.5))
    dots.push(dot(x, y, "{i + 1}: {setting.rpm} rpm, {setting.depth} mm"))
  }

  picture: Html = """
    <svg xmlns="http://www.w3.org/2000/svg" viewBox="0 0 960 570"
      font-family="sans-serif" font-size="13">
    <title>Milling stability chart</title>
    <rect width="960" height="570" fill="#fff"/>
    <svg x="{left}" y="{top}" width="{width}" height="{height}"
      viewBox="0 0 {chart.speeds.size} {chart.depths.size}" preserveAspectRatio="none"
      shape-rendering="crispEdges"></svg>
    <rect x="{left}" y="{top}" width="{width}" height="{height}" fill="none" stroke="#333"/>
    <polyline points="{power_limit_points(job, chart)}" fill="none" stroke="#111" stroke-width="2"/>
    {dots}{ticks(chart)}{legend(job, chart)}
    <text x="500" y="558" text-anchor="middle">Spindle speed (rpm)</text>
    <text transform="translate(20 280) rotate(-90)" text-anchor="middle">Depth of cut (mm)</text>
    </svg>
    """
  picture.xml()
}

// Passes the picture to `add` in pieces. `picks` are the recommended cells, best first.
pub fn draw<E>(job: Job, chart: Chart, picks: [Cell], add: fn([u8]) fails E) {
  around = frame(job, chart, picks)
  inside = around.find_bytes("</svg>") else panic("the frame has an inner <svg>")
  add(around.bytes[..inside])
  for column in 0..chart.speeds.size {
    for run in column_runs(chart, column) { add(run.text()) }
  }

  add(around.bytes[inside..])
}
