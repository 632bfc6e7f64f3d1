// Splits the stock into equal passes for each recommended setting. A smooth pocket can lie above
// chatter, so a pass isn't safe just because it's shallower than its row. It's held to the same
// rules as a row, at its own depth.
import ./chart { Cell, Chart }
import ./firmness
import ./job { Job, Millimeters, Speeds, Thousandths, Tolerance, max_covered_side }
import ./labeling
import ./span

const max_passes = 99

// `depth` is the one to cut at. The control trims the last pass.
pub data Passes { count: Int, depth: Millimeters }

fn split(stock: Millimeters, count: Int) -> Passes {
  require 1 <= count <= max_passes

  Passes { count, depth: Millimeters(Thousandths.units(stock.units.ceil_div(count))) }
}

// Whether all the chart's cells within one step of this cut are stable.
fn has_margin(job: Job, chart: Chart, column: Int, depth: Millimeters) -> Bool {
  (above_first, step) = (depth.units - job.depths_mm.from.units, job.depths_mm.step.units)
  (lowest, highest) = (above_first.ceil_div(step) - 1, above_first.floor_div(step) + 1)
  for beside in max(column - 1, 0)..min(column + 2, chart.speeds.size) {
    for row in max(lowest, 0)..min(highest + 1, chart.depths.size) {
      if chart.label(beside, row) != :stable { return false }
    }
  }

  true
}

// For each of `speeds`, whether a cut of this depth is firm.
fn find_firm(
  job: Job,
  tolerance: Tolerance,
  speeds: Speeds,
  depth: Millimeters,
  is_plain: Bool,
) -> List<Bool> {
  depths = span.depths_around(depth, job.depths_mm, tolerance)
    else return List.filled(speeds.count(), false)
  covered = span.covered_speeds(speeds, tolerance)
  if covered.size > max_covered_side or depths.size > max_covered_side {
    panic("a pass's span is within the same limits as its row's")
  }

  firmness.find_firm_speeds(speeds, tolerance, labeling.chart_of(job, covered, depths, is_plain))
}

// For each of the chart's columns `first..=last`, whether a cut of this depth may be recommended.
fn find_safe(
  job: Job,
  chart: Chart,
  first: Int,
  last: Int,
  depth: Millimeters,
  is_plain: Bool,
) -> List<Bool> {
  require 0 <= first <= last < chart.speeds.size

  speeds = Speeds { ..job.speeds_rpm, from: chart.speeds[first], to: chart.speeds[last] }
  own = labeling.chart_of(job, speeds.list(), [depth], is_plain)
  firm = if job.tolerance is some(tolerance) {
    find_firm(job, tolerance, speeds, depth, is_plain)
  } else {
    List.filled(speeds.count(), true)
  }

  List.filled_by(speeds.count(), i => {
    own.label(i, 0) == :stable and has_margin(job, chart, first + i, depth) and firm[i]
  })
}

// Returns the fewest safe passes for each of `picks`, or none where that's more than `max_passes`.
// Each count is tried for all the rows at once, so that they can share the lanes and their spans.
pub fn plan(
  job: Job,
  chart: Chart,
  picks: [Cell],
  stock: Millimeters,
  is_plain: Bool,
) -> List<Passes?> {
  var plans: List<Passes?> = List.filled(picks.size, none)
  for count in 1..max_passes + 1 {
    passes = split(stock, count)
    var waiting = List<Int>(), first = chart.speeds.size, last = -1
    for i, cell in picks {
      if plans[i] is none and passes.depth <= chart.depths[cell.row] {
        waiting.push(i)
        first = min(first, cell.column)
        last = max(last, cell.column)
      }
    }

    if waiting.is_empty() { continue }
    is_safe = find_safe(job, chart, first, last, passes.depth, is_plain)
    for i in waiting {
      if is_safe[picks[i].column - first] { plans[i] = passes }
    }
  }

  plans
}
