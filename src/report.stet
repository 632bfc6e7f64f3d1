// Writes the results as text: a report for people, and a table of every cell for programs.
import unicode
import ./advice
import ./chart { Cell, Chart, Grade }
import ./job { Job, Rpm, Tolerance }
import ./mechanics { Setting }
import ./passes { Passes }
import ./text_chart

// These are steps between speeds, as shares of a row's speed.
const max_fine_step_percent = 2
const suggested_step_percent = 1

pub fn tolerance_line(tolerance: Tolerance) -> Text {
  frequency = tolerance.frequency_percent.text().without_trailing_zeros()
  material = tolerance.material_percent.text().without_trailing_zeros()
  "Tolerance: {frequency}% in frequency, {material}% in material"
}

fn heading(job: Job, has_picks: Bool) -> Text {
  limit = job.spindle.power_limit_kw.text().without_trailing_zeros()
  if job.tolerance is some(tolerance) {
    tolerance_line(tolerance)
      + if has_picks {
        "\nThe fastest settings that are firm and need at most {limit} kW:\n"
      } else {
        "\nNo setting is firm and needs at most {limit} kW.\n"
      }
  } else if has_picks {
    "The fastest settings that have only stable neighbors and need at most {limit} kW:\n"
  } else {
    "No setting is stable, has only stable neighbors and needs at most {limit} kW.\n"
  }
}

// A warning at the end of a row.
type Mark = edge | coarse

data Row { setting: Setting, mark: Mark? }

// A span holds only the chart's steps, so wide ones can hide chatter that the modes drift into.
fn is_coarse(job: Job, rpm: Rpm) -> Bool {
  job.tolerance is some(tolerance)
    and tolerance.frequency_percent > 0
    and 100 * job.speeds_rpm.step > max_fine_step_percent * rpm
}

fn mark_for(job: Job, chart: Chart, cell: Cell) -> Mark? {
  // With a tolerance, the cells beyond the chart's edge have been simulated too.
  if job.tolerance is none and chart.is_on_edge(cell) { return :edge }
  if is_coarse(job, chart.speeds[cell.column]) { :coarse } else { none }
}

fn pass_columns(plan: Passes?) -> List<Text> {
  passes = plan else return ["-", "-"]
  ["{passes.count}", passes.depth.text()]
}

fn settings_table(job: Job, rows: [Row], plans: List<Passes?>?) -> Text {
  var lines: List<List<Text>> = [["", "rpm", "depth mm", "feed mm/min", "cm3/min", "kW"]]
  if plans is not none { lines[0].append(["passes", "pass mm"]) }
  for i, row in rows {
    setting = row.setting
    feed = job.cut.feed_per_tooth_mm * (job.cutter.teeth * setting.rpm)
    var line: List<Text> = [
      "{i + 1}",
      "{setting.rpm}",
      setting.depth.text(),
      (F64(feed.units) / 1000.0).to_fixed(1),
      advice.removal_cm3_per_minute(job, setting).to_fixed(2),
      advice.power_kw(job, setting).to_fixed(3),
    ]
    if plans is some(all) { line.append(pass_columns(all[i])) }
    if row.mark is some(mark) { line.push(mark.name) }
    lines.push(line)
  }

  unicode.format_table(lines, List.filled(lines[0].size, unicode.Align.right))
}

// A line for each kind of mark that the rows have.
fn footnotes(rows: [Row]) -> Text {
  var text = ""
  if rows.any(row => row.mark == :edge) {
    text.add("edge: on the chart's edge, so chatter could start just beyond it\n")
  }

  if rows.filter(row => row.mark == :coarse).map(row => row.setting.rpm).min() is some(lowest) {
    step = lowest * suggested_step_percent / 100
    text.add("coarse: chatter could lie between the chart's speeds, ")
    text.add("so try steps of {step} rpm or less\n")
  }

  text
}

// `picks` are the recommended cells, best first. If there's stock to take off, `plans` has the
// passes for each.
fn recommendations(job: Job, chart: Chart, picks: [Cell], plans: List<Passes?>? = none) -> Text {
  if picks.is_empty() { return heading(job, has_picks: false) }

  rows = picks.map(cell => Row { setting: chart.setting(cell), mark: mark_for(job, chart, cell) })
  heading(job, has_picks: true) + settings_table(job, rows, plans) + footnotes(rows)
}

// `cell` is the one that would be recommended first if the job had no tolerance.
fn first_without_tolerance(job: Job, chart: Chart, cell: Cell) -> Text {
  setting = chart.setting(cell)
  removal = advice.removal_cm3_per_minute(job, setting).to_fixed(2)
  "Without the tolerance: {setting.rpm} rpm, {setting.depth} mm, {removal} cm3/min\n"
}

// With a tolerance, the report ends with the setting that would come first without it, if any
// would.
fn last_line(job: Job, chart: Chart) -> Text {
  proved require chart.is_in_order()

  if job.tolerance is none { return "" }
  [cell] = advice.recommend(job.without_tolerance(), chart, 1) else return ""
  first_without_tolerance(job, chart, cell)
}

// All that the command prints.
pub fn full_text(job: Job, chart: Chart, picks: [Cell], plans: List<Passes?>?) -> Text {
  proved require chart.is_in_order()

  "{text_chart.draw(chart)}\n{recommendations(job, chart, picks, plans)}{last_line(job, chart)}"
}

fn csv_ending(grade: Grade, has_firm: Bool) -> Text {
  match grade {
    :firm => "stable,yes\n"
    :marginal => "stable,no\n"
    :stable | :unclear | :unstable => if has_firm { "{grade.name},no\n" } else { "{grade.name}\n" }
  }
}

// Passes the CSV to `add` a speed at a time, since the whole of it may be 100 MB.
pub fn write_cells_csv<E>(chart: Chart, add: fn([u8]) fails E) {
  depths = chart.depths.map(depth => ",{depth},")
  has_firm = chart.firm is not none
  endings = Grade.all.map(grade => csv_ending(grade, has_firm))
  add(if has_firm { "rpm,depth_mm,label,firm\n" } else { "rpm,depth_mm,label\n" })
  var lines = ""
  for column, rpm in chart.speeds {
    speed = "{rpm}"
    lines.clear()
    for row, depth in depths {
      lines.add(speed)
      lines.add(depth)
      lines.add(endings[Int(chart.grade(column, row))])
    }

    add(lines)
  }
}
