// Writes the results as tables: the recommended settings for people, and every cell for programs.
import unicode
import ./advice
import ./chart { Cell, Chart, Grade }
import ./job { Job, Rpm, Tolerance }
import ./passes { Passes }

// These are steps between speeds, as shares of a row's speed.
const max_fine_step_percent = 2
const suggested_step_percent = 1

pub fn tolerance_line(tolerance: Tolerance) -> Text {
  frequency = tolerance.frequency_percent.text().without_trailing_zeros()
  material = tolerance.material_percent.text().without_trailing_zeros()
  "Tolerance: {frequency}% in frequency, {material}% in material"
}

fn heading(job: Job, has_picks: Bool) -> Text {
  limit = job.spindle.power_limit_kw.text().without_trailing_zeros()
  if job.tolerance is some(tolerance) {
    tolerance_line(tolerance)
      + if has_picks {
        "\nThe fastest settings that are firm and need at most {limit} kW:\n"
      } else {
        "\nNo setting is firm and needs at most {limit} kW.\n"
      }
  } else if has_picks {
    "The fastest settings that have only stable neighbors and need at most {limit} kW:\n"
  } else {
    "No setting is stable, has only stable neighbors and needs at most {limit} kW.\n"
  }
}

// With a tolerance, the cells beyond the chart's edge have been simulated too.
fn needs_edge_mark(job: Job, chart: Chart, cell: Cell) -> Bool {
  job.tolerance is none and chart.is_on_edge(cell)
}

// A span holds only the chart's steps, so wide ones can hide chatter that the modes drift into.
fn needs_coarse_mark(job: Job, rpm: Rpm) -> Bool {
  job.tolerance is some(tolerance)
    and tolerance.frequency_percent > 0
    and 100 * job.speeds_rpm.step > max_fine_step_percent * rpm
}

fn pass_columns(plan: Passes?) -> List<Text> {
  passes = plan else return ["-", "-"]
  ["{passes.count}", passes.depth.text()]
}

// `picks` are the recommended cells, best first. If there's stock to take off, `plans` has the
// passes for each.
pub fn recommendations(
  job: Job,
  chart: Chart,
  picks: [Cell],
  plans: List<Passes?>? = none,
) -> Text {
  var text = heading(job, has_picks: not picks.is_empty())
  if picks.is_empty() { return text }

  var rows: List<List<Text>> = [["", "rpm", "depth mm", "feed mm/min", "cm3/min", "kW"]]
  if plans is not none { rows[0].append(["passes", "pass mm"]) }
  for i, cell in picks {
    setting = chart.setting(cell)
    feed = job.cut.feed_per_tooth_mm * (job.cutter.teeth * setting.rpm)
    var row: List<Text> = [
      "{i + 1}",
      "{setting.rpm}",
      setting.depth.text(),
      (F64(feed.units) / 1000.0).to_fixed(1),
      advice.removal_cm3_per_minute(job, setting).to_fixed(2),
      advice.power_kw(job, setting).to_fixed(3),
    ]
    if plans is some(all) { row.append(pass_columns(all[i])) }
    if needs_edge_mark(job, chart, cell) { row.push("edge") }
    if needs_coarse_mark(job, setting.rpm) { row.push("coarse") }
    rows.push(row)
  }

  text.add(unicode.format_table(rows, List.filled(rows[0].size, unicode.Align.right)))
  if picks.any(cell => needs_edge_mark(job, chart, cell)) {
    text.add("edge: on the chart's edge, so chatter could start just beyond it\n")
  }

  speeds = picks.map(cell => chart.speeds[cell.column])
  if speeds.filter(rpm => needs_coarse_mark(job, rpm)).min() is some(lowest) {
    step = lowest * suggested_step_percent / 100
    text.add("coarse: chatter could lie between the chart's speeds, ")
    text.add("so try steps of {step} rpm or less\n")
  }

  text
}

// `cell` is the one that would be recommended first if the job had no tolerance.
pub fn first_without_tolerance(job: Job, chart: Chart, cell: Cell) -> Text {
  setting = chart.setting(cell)
  removal = advice.removal_cm3_per_minute(job, setting).to_fixed(2)
  "Without the tolerance: {setting.rpm} rpm, {setting.depth} mm, {removal} cm3/min\n"
}

fn csv_ending(grade: Grade, has_firm: Bool) -> Text {
  match grade {
    :firm => "stable,yes\n"
    :marginal => "stable,no\n"
    :stable | :unclear | :unstable => if has_firm { "{grade.name},no\n" } else { "{grade.name}\n" }
  }
}

// Passes the CSV to `add` a speed at a time, since the whole of it may be 100 MB.
pub fn write_cells_csv<E>(chart: Chart, add: fn([u8]) fails E) {
  depths = chart.depths.map(depth => ",{depth},")
  has_firm = chart.firm is not none
  endings = Grade.all.map(grade => csv_ending(grade, has_firm))
  add(if has_firm { "rpm,depth_mm,label,firm\n" } else { "rpm,depth_mm,label\n" })
  var lines = ""
  for column, rpm in chart.speeds {
    speed = "{rpm}"
    lines.clear()
    for row, depth in depths {
      lines.add(speed)
      lines.add(depth)
      lines.add(endings[Int(chart.grade(column, row))])
    }

    add(lines)
  }
}
