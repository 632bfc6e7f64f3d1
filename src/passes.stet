// Splits the stock into equal passes for each recommended setting. A smooth pocket can lie above
// chatter, so a pass isn't safe just because it's shallower than its row. It's held to the same
// rules as a row, at its own depth.
part proofs/passes

import ./advice
import ./chart { Cell, Chart }
import ./firmness
import ./job { Job, Millimeters, Rpm, Speeds, Thousandths, Tolerance, max_covered_side }
import ./labeling
import ./mechanics { Setting }
import ./plain
import ./span { Span }
import ./survey
import ./vetting

const max_passes = 99

// `depth` is the one to cut at. The control trims the last pass.
pub data Passes { count: Int, depth: Millimeters }

// `depth` is the stock divided by `count`, rounded up to a micrometer.
spec fn is_share(depth: Millimeters, stock: Millimeters, count: Int) -> Bool {
  count * (depth.units - 1) < stock.units <= count * depth.units
}

// There's something to cut at this depth, and it's stable.
spec fn is_stable_cut(job: Job, rpm: Rpm, micrometers: Int) -> Bool {
  1 <= micrometers <= 1_000_000
    and vetting.label(job, Setting { rpm, depth: Thousandths.units(micrometers) }) == :stable
}

// All the cells within one step of the cut are stable. They have the chart's speeds, and its depths
// go on downward without end, so it doesn't matter where they start.
spec fn has_stable_neighbors(job: Job, chart: Chart, column: Int, depth: Millimeters) -> Bool {
  spec (from, step) = (job.depths_mm.from, job.depths_mm.step.units)
  every beside, rpm in chart.speeds {
    every row: Int {
      if -1 <= beside - column <= 1
          and row < chart.depths.size
          and (from.units + row * step - depth.units).abs() <= step {
        firmness.is_stable_nearby(job, Setting { rpm, depth: from }, 0, row)
      }
    }
  }
}

// A cut of this depth, at the column's speed, is as clear of chatter as a row has to be.
spec fn is_safe(job: Job, chart: Chart, column: Int, depth: Millimeters) -> Bool {
  opaque
  spec cut = Setting { rpm: chart.speeds[column], depth }
  vetting.label(job, cut) == :stable
    and has_stable_neighbors(job, chart, column, depth)
    and if job.tolerance is some(tolerance) { firmness.is_firm_cut(job, tolerance, cut) }
}

// This many passes of this depth may be recommended for the row. The last needs no margin.
spec fn will_do(
  job: Job,
  chart: Chart,
  cell: Cell,
  stock: Millimeters,
  count: Int,
  depth: Millimeters,
) -> Bool {
  depth <= chart.depths[cell.row]
    and is_safe(job, chart, cell.column, depth)
    and is_stable_cut(job, chart.speeds[cell.column], stock.units - (count - 1) * depth.units)
}

// `plan` has the fewest equal passes that will do, and is only none if it takes more than `limit`.
spec fn is_fewest(
  job: Job,
  chart: Chart,
  cell: Cell,
  stock: Millimeters,
  plan: Passes?,
  limit: Int,
) -> Bool {
  (if plan is some(passes) {
    1 <= passes.count <= limit
      and is_share(passes.depth, stock, passes.count)
      and will_do(job, chart, cell, stock, passes.count, passes.depth)
  })
    and every fewer in 1..(plan?.count else (limit + 1)) {
      every depth: Millimeters {
        if is_share(depth, stock, fewer) { not will_do(job, chart, cell, stock, fewer, depth) }
      }
    }
}

fn split(stock: Millimeters, count: Int) -> Passes {
  require 1 <= count <= max_passes

  claim never panics
  claim result.count == count and is_share(result.depth, stock, count)

  Passes { count, depth: Millimeters(Thousandths.units(stock.units.ceil_div(count))) }
}

// This is none if the other passes leave nothing to cut.
fn last_depth(stock: Millimeters, passes: Passes) -> Millimeters? {
  Millimeters.of(stock - passes.depth * (passes.count - 1))
}

// What it takes to try out a depth: the job, its chart, and which simulation to run.
type Planner { job: read Job, chart: read Chart, is_plain: Bool }
  claim @chart.has_ranges_of(@job) and @chart.has_labels_of(@job)

// For each of the chart's `columns`, whether these rows below the chart are stable around it. They
// have to be simulated, as a small chart of their own.
fn Planner.find_stable_below(self, columns: Span, rows: Span) -> List<Bool> {
  require 0 <= columns.first <= columns.last < @chart.speeds.size, rows.size() <= 3

  claim result.size == columns.size()
  claim every i, is_stable in result {
    is_stable == has_stable_rows(@job, @chart, columns.first + i, rows.first, rows.last)
  }

  if rows.last < rows.first { return List.filled(columns.size(), true) }

  (left, end) = (max(columns.first - 1, 0), min(columns.last + 2, @chart.speeds.size))
  below = labeling.chart_of(@job, @chart.speeds[left..end], rows.depths(@job.depths_mm), @is_plain)
  all_rows = rows.counted_from(rows.first)
  proof piece_decides(@job, @chart, below, left, rows.first, all_rows)
  List.filled_by(columns.size(), i => below.is_stable_around(columns.first + i - left, all_rows))
}

// For each of the chart's `columns`, whether a cut of this depth has stable neighbors.
fn Planner.find_margins(self, columns: Span, depth: Millimeters) -> List<Bool> {
  require 0 <= columns.first <= columns.last < @chart.speeds.size

  claim result.size == columns.size()
  claim every i, has_margin in result {
    has_margin == has_stable_neighbors(@job, @chart, columns.first + i, depth)
  }

  rows = span.rows_near(depth, @job.depths_mm)
  below = @find_stable_below(columns, Span { ..rows, last: min(rows.last, -1) })
  proof {
    neighbors_are_on_or_below(@job, @chart, depth, rows)
    piece_decides(@job, @chart, @chart, 0, 0, rows)
  }

  List.filled_by(below.size, i => below[i] and @chart.is_stable_around(columns.first + i, rows))
}

// For each of `speeds`, whether a cut of this depth is firm.
fn Planner.find_firm(self, tolerance: Tolerance, speeds: Speeds, depth: Millimeters) -> List<Bool> {
  proved require speeds.step == @job.speeds_rpm.step

  claim result.size == speeds.count()
  claim every i, firm in result {
    firm == firmness.is_firm_cut(@job, tolerance, Setting {
      rpm: speeds.from + i * speeds.step,
      depth,
    })
  }

  depths = span.depths_around(depth, @job.depths_mm, tolerance) else {
    // The top of the span is too deep to count as stable.
    spec top = span.rows_around(depth, @job.depths_mm, tolerance).last
    prove span.has_row(depth, @job.depths_mm, tolerance, top)
    prove every i in 0..speeds.count() {
      not firmness.is_firm_cut(@job, tolerance, Setting {
        rpm: speeds.from + i * speeds.step,
        depth,
      })
    } by {
      spec rpm = speeds.from + i * speeds.step
      prove span.has_speed(rpm, speeds.step, tolerance, 0)
      prove not firmness.is_stable_nearby(@job, Setting { rpm, depth: @job.depths_mm.from }, 0, top)
    }

    return List.filled(speeds.count(), false)
  }

  covered = span.speed_cover(speeds, tolerance).speeds(speeds)
  if covered.size > max_covered_side or depths.size > max_covered_side {
    panic("a pass's span is within the same limits as its row's")
  }

  firmness.find_firm_speeds(speeds, tolerance, labeling.chart_of(@job, covered, depths, @is_plain))
}

// For each of the chart's `columns`, whether passes of this depth may be recommended, when the last
// of them is `trimmed` deep.
fn Planner.find_safe(self, columns: Span, depth: Millimeters, trimmed: Millimeters) -> List<Bool> {
  require 0 <= columns.first <= columns.last < @chart.speeds.size

  claim result.size == columns.size()
  claim every i, safe in result {
    safe
      == (is_safe(@job, @chart, columns.first + i, depth)
        and is_stable_cut(@job, @chart.speeds[columns.first + i], trimmed.units))
  }

  (from, to) = (@chart.speeds[columns.first], @chart.speeds[columns.last])
  speeds = Speeds { ..@job.speeds_rpm, from, to }
  own = labeling.chart_of(@job, speeds.list(), [depth, trimmed], @is_plain)
  margins = @find_margins(columns, depth)
  firm = if @job.tolerance is some(tolerance) {
    @find_firm(tolerance, speeds, depth)
  } else {
    List.filled(speeds.count(), true)
  }

  List.filled_by(speeds.count(), i => {
    own.label(i, 0) == :stable and own.label(i, 1) == :stable and margins[i] and firm[i]
  })
}

// The row has no passes yet, and ones of this depth wouldn't be too deep for it.
fn is_waiting(chart: Chart, cell: Cell, plan: Passes?, depth: Millimeters) -> Bool {
  plan is none and depth <= chart.depths[cell.row]
}

// The first and last columns that have such a row, if any does.
fn waiting_columns(chart: Chart, picks: [Cell], plans: [Passes?], depth: Millimeters) -> Span? {
  proved require plans.size == picks.size, every cell in picks { chart.has(cell) }

  claim if result is some(columns) { 0 <= columns.first <= columns.last < chart.speeds.size }
  claim every i, cell in picks {
    if is_waiting(chart, cell, plans[i], depth) {
      result is some(columns) and columns.first <= cell.column <= columns.last
    }
  }

  var first = chart.speeds.size, last = -1
  for i, cell in picks {
    if is_waiting(chart, cell, plans[i], depth) {
      first = min(first, cell.column)
      last = max(last, cell.column)
    }
  }

  if first <= last { Span { first, last } } else { none }
}

// Returns the fewest safe passes for each of `picks`, or none where that's more than `max_passes`.
// Each count is tried for all the rows at once, so that they can share the lanes and their spans.
pub fn plan(
  job: Job,
  chart: Chart,
  picks: [Cell],
  stock: Millimeters,
  is_plain: Bool,
) -> List<Passes?> {
  proved require chart.has_ranges_of(job),
    chart.has_labels_of(job),
    every cell in picks {
      chart.has(cell) and advice.fits_power(job, chart.setting(cell))
    }

  claim if is_plain { survey.label_all never called } else { plain.label_all never called }
  claim result.size == picks.size

  claim every i, cell in picks { is_fewest(job, chart, cell, stock, result[i], 99) }

  // No stock is left on the part, no pass cuts air, and none is deeper than its row or needs more
  // power.
  claim every i, cell in picks {
    if result[i] is some(passes) {
      (passes.count - 1) * passes.depth.units < stock.units <= passes.count * passes.depth.units
        and passes.depth <= chart.depths[cell.row]
        and advice.fits_power(job, Setting { rpm: chart.speeds[cell.column], depth: passes.depth })
    }
  }

  // Whatever the control has left to cut when it comes to a pass, the cut that it makes is stable.
  claim every i, cell in picks {
    if result[i] is some(passes) {
      every done in 0..passes.count {
        spec left = stock.units - done * passes.depth.units
        is_stable_cut(job, chart.speeds[cell.column], min(passes.depth.units, left))
      }
    }
  }

  planner = Planner { job, chart, is_plain }
  var plans: List<Passes?> = List.filled(picks.size, none)
  for count in 1..max_passes + 1 {
    invariant plans.size == picks.size
    invariant every i, cell in picks { is_fewest(job, chart, cell, stock, plans[i], count - 1) }

    passes = split(stock, count)
    prove every depth: Millimeters {
      if is_share(depth, stock, count) { depth == passes.depth }
    }

    trimmed = last_depth(stock, passes) else continue
    columns = waiting_columns(chart, picks, plans, passes.depth) else continue
    safe = planner.find_safe(columns, passes.depth, trimmed)
    spec before = plans
    for i, cell in picks {
      invariant plans.size == picks.size
      invariant every j in i..picks.size { plans[j] == before[j] }
      invariant every j in 0..i { is_fewest(job, chart, picks[j], stock, plans[j], count) }

      if is_waiting(chart, cell, plans[i], passes.depth) and safe[cell.column - columns.first] {
        plans[i] = passes
      }
    }
  }

  plans
}
