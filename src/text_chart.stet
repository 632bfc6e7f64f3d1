// Draws a chart for a terminal.
import ./chart { Chart, Grade }

const max_columns = 101
const max_rows = 25
const columns_per_tick = 10

table symbol(grade: Grade) -> Str {
  :stable   => "."
  :firm     => "."
  :marginal => ":"
  :unclear  => "?"
  :unstable => "#"
}

// A large chart has several cells to a character. The character shows the worst of them, so that
// chatter is never hidden.
fn worst_in_block(chart: Chart, column: Int, row: Int, width: Int, height: Int) -> Grade {
  var worst = Grade.stable
  for across in column..min(column + width, chart.speeds.size) {
    for up in row..min(row + height, chart.depths.size) {
      grade = chart.grade(across, up)
      if grade == :unstable { return grade }
      if Int(grade) > Int(worst) { worst = grade }
    }
  }

  worst
}

// Each line is named for its deepest cell, and each tick for its slowest.
pub fn draw(chart: Chart) -> Text {
  width = chart.speeds.size.ceil_div(max_columns)
  height = chart.depths.size.ceil_div(max_rows)
  columns = chart.speeds.size.ceil_div(width)
  var text = "      mm\n"
  for line in reverse 0..chart.depths.size.ceil_div(height) {
    deepest = chart.depths[min((line + 1) * height, chart.depths.size) - 1]
    text.add("{deepest.text().pad_start(8)} |")
    for i in 0..columns {
      text.add(symbol(worst_in_block(chart, i * width, line * height, width, height)))
    }

    text.add("\n")
  }

  var axis = "", names = ""
  for i in 0..columns {
    is_tick = i % columns_per_tick == 0
    axis.add(if is_tick { "+" } else { "-" })
    if is_tick {
      names.add("{chart.speeds[i * width]}".pad_end(columns_per_tick))
    }
  }

  text.add("          {axis}\n     rpm  {names.trim_end()}\n\n")
  legend =
    chart.grades().map(grade => "{symbol(grade)} {chart.count(grade).with_commas()} {grade.name}")
  text.add("{legend.join("   ")}\n")
  if width * height > 1 {
    text.add("Each character shows the worst of {width} by {height} cells.\n")
  }

  text
}
