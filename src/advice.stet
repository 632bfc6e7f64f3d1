// Picks the settings that remove metal fastest, among those that are safe to recommend.
import ./chart { Cell, Chart }
import ./firmness
import ./job { Job, Tolerance }
import ./mechanics { Setting }
import ./span { Span, whole }

// The metal that a setting removes, in cubic micrometers a minute.
fn exact_removal(job: Job, setting: Setting) -> i128 {
  feed_per_minute = job.cut.feed_per_tooth_mm.units * job.cutter.teeth * setting.rpm
  i128(setting.depth.units * job.cut.width_mm.units) * feed_per_minute
}

// A watt is 60,000 newton-millimeters a minute, and a cubic millimeter is 10^9 cubic micrometers.
const work_per_watt = 60_000 * 1_000_000_000

// The mean cutting power is the tangential stiffness times the rate of removal. This is for the
// hardest material that the tolerance allows, and is `whole` times too large.
fn exact_work(job: Job, setting: Setting) -> i128 {
  hardness = whole + (job.tolerance?.material_percent.units else 0)
  exact_removal(job, setting) * (job.material.tangential_n_per_mm2 * hardness)
}

pub fn removal_cm3_per_minute(job: Job, setting: Setting) -> F64 {
  F64(exact_removal(job, setting)) / 1e12
}

pub fn power_kw(job: Job, setting: Setting) -> F64 {
  F64(exact_work(job, setting) / whole) / F64(work_per_watt) / 1000.0
}

// The rule for power, written out apart from the code that applies it.
spec fn power_is_allowed(job: Job, setting: Setting) -> Bool {
  spec work = job.material.tangential_n_per_mm2 * setting.depth.units * job.cut.width_mm.units
    * job.cut.feed_per_tooth_mm.units * job.cutter.teeth * setting.rpm
  spec limit = job.spindle.power_limit_kw.units * 60_000_000_000_000
  tolerance = job.tolerance else return work <= limit
  work * (100_000 + tolerance.material_percent.units) <= limit * 100_000
}

pub fn fits_power(job: Job, setting: Setting) -> Bool {
  claim result == power_is_allowed(job, setting)

  exact_work(job, setting) <= i128(job.spindle.power_limit_kw.units * whole) * work_per_watt
}

// The cell is on the chart, and all the chart's cells within one step of it are stable.
spec fn is_surrounded_by_stable(chart: Chart, cell: Cell) -> Bool {
  chart.has(cell) and every column in 0..chart.speeds.size {
    every row in 0..chart.depths.size {
      if -1 <= column - cell.column <= 1 and -1 <= row - cell.row <= 1 {
        chart.label(column, row) == :stable
      }
    }
  }
}

fn has_margin(chart: Chart, cell: Cell) -> Bool {
  require chart.has(cell)

  claim result == is_surrounded_by_stable(chart, cell)

  chart.is_stable_around(cell.column, Span { first: cell.row - 1, last: cell.row + 1 })
}

spec fn is_safe(job: Job, chart: Chart, cell: Cell) -> Bool {
  is_surrounded_by_stable(chart, cell)
    and power_is_allowed(job, chart.setting(cell))
    and (job.tolerance is none or chart.is_firm(cell.column, cell.row))
}

// With a tolerance, only its span and its power can keep a setting off the list, since a firm
// setting's neighbors are all in its span.
pub proof fn firm_settings_are_safe(job: Job, tolerance: Tolerance, chart: Chart, cell: Cell) {
  require job.tolerance == tolerance, chart.is_map_of(job), chart.has(cell)

  spec setting = chart.setting(cell)
  claim is_safe(job, chart, cell)
    == (firmness.is_firm(job, tolerance, setting) and power_is_allowed(job, setting))

  prove every column in 0..chart.speeds.size {
    every row in 0..chart.depths.size {
      (chart.label(column, row) == :stable)
        == firmness.is_stable_nearby(job, setting, column - cell.column, row - cell.row)
    }
  }
}

// All else is the same across a chart, so the rate of removal goes with speed times depth.
spec fn rate(chart: Chart, cell: Cell) -> Int {
  chart.speeds[cell.column] * chart.depths[cell.row].units
}

pub proof fn rate_ranks_by_removal(job: Job, chart: Chart, cell: Cell, other: Cell) {
  require chart.has(cell), chart.has(other)
  claim (rate(chart, cell) > rate(chart, other))
    == (exact_removal(job, chart.setting(cell)) > exact_removal(job, chart.setting(other)))
}

// Of two cells that remove metal equally fast, the shallower cut is better, since it loads the
// cutter less.
spec fn is_better(chart: Chart, cell: Cell, other: Cell) -> Bool {
  rate(chart, cell) > rate(chart, other)
    or (rate(chart, cell) == rate(chart, other)
      and chart.depths[cell.row] < chart.depths[other.row])
}

spec fn is_best_first(chart: Chart, cells: [Cell]) -> Bool {
  every j in 0..cells.size {
    every i in 0..j { is_better(chart, cells[i], cells[j]) }
  }
}

spec fn has_no_repeats(cells: [Cell]) -> Bool {
  every j in 0..cells.size {
    every i in 0..j { cells[i] != cells[j] }
  }
}

spec fn count_better(chart: Chart, cells: [Cell], other: Cell) -> Int {
  cells.count(cell => is_better(chart, cell, other))
}

// In a list that's best first, the cells that beat `other` are at the front.
proof fn better_cells_lead(chart: Chart, cells: [Cell], other: Cell, count: Size) {
  require chart.has(other), every cell in cells { chart.has(cell) }
  require is_best_first(chart, cells), count_better(chart, cells, other) >= count
  claim every i in 0..count { is_better(chart, cells[i], other) }
}

fn exact_rate(chart: Chart, cell: Cell) -> Int {
  chart.speeds[cell.column] * chart.depths[cell.row].units
}

// Sorts the cells, and drops all but the first `count`.
fn keep_fastest(chart: Chart, edit cells: List<Cell>, count: Size) {
  proved require every cell in cells { chart.has(cell) }
  proved require chart.is_in_order(), has_no_repeats(cells)

  claim cells.size == min((old cells).size, count)
  claim every cell in cells { (old cells).has(cell) }
  claim is_best_first(chart, cells)

  // If a cell was dropped, or was already beaten by `count` others, a full list beats it now.
  claim every other: Cell {
    if chart.has(other)
        and (count_better(chart, old cells, other) >= count
          or ((old cells).has(other) and not cells.has(other))) {
      cells.size == count and every cell in cells { is_better(chart, cell, other) }
    }
  }

  cells.sort_by(cell => (-exact_rate(chart, cell), cell.row))
  prove is_best_first(chart, cells)
  prove every other: Cell {
    if chart.has(other) and count_better(chart, old cells, other) >= count {
      count <= cells.size and every i in 0..count { is_better(chart, cells[i], other) }
    }
  } by {
    prove count_better(chart, cells, other) == count_better(chart, old cells, other)
    better_cells_lead(chart, cells, other, count)
  }

  cells.truncate(count)
}

// Adds a column's safe cells, apart from those that are slower than `floor`.
fn add_safe_cells(job: Job, chart: Chart, column: Int, floor: Int, edit cells: List<Cell>) {
  require 0 <= column < chart.speeds.size

  claim cells.size >= (old cells).size
  claim (old cells).is_prefix_of(cells)
  claim if has_no_repeats(old cells) and every cell in old cells { cell.column != column } {
    has_no_repeats(cells)
  }

  claim every cell: Cell {
    cells.has(cell)
      == ((old cells).has(cell)
        or (cell.column == column and is_safe(job, chart, cell) and rate(chart, cell) >= floor))
  }

  for row in 0..chart.depths.size {
    invariant every done: Cell {
      cells.has(done)
        == ((old cells).has(done)
          or (done.column == column
            and done.row < row
            and is_safe(job, chart, done)
            and rate(chart, done) >= floor))
    }

    cell = Cell { column, row }
    if exact_rate(chart, cell) < floor { continue }
    if job.tolerance is not none and not chart.is_firm(column, row) { continue }
    if has_margin(chart, cell) and fits_power(job, chart.setting(cell)) { cells.push(cell) }
  }
}

// Returns up to `count` cells, best first.
pub fn recommend(job: Job, chart: Chart, count: Size) -> List<Cell> {
  proved require chart.is_in_order()

  claim result.size <= count
  claim every cell in result { is_safe(job, chart, cell) }
  claim is_best_first(chart, result)

  // A safe setting is only left out if the list is full of better ones.
  claim every other: Cell {
    if is_safe(job, chart, other) and not result.has(other) {
      result.size == count and every cell in result { is_better(chart, cell, other) }
    }
  }

  // No setting is listed twice.
  claim every j in 0..result.size {
    every i in 0..j { chart.setting(result[i]) != chart.setting(result[j]) }
  }

  if count == 0 { return [] }

  // Once the list is full, a cell that's slower than `floor` can't get on it. Starting from the top
  // speed raises that soonest.
  var cells = List<Cell>(), floor = 0
  for column in reverse 0..chart.speeds.size {
    invariant every cell in cells { is_safe(job, chart, cell) and rate(chart, cell) >= floor }
    invariant floor == 0 or cells.size >= count
    invariant has_no_repeats(cells) and every cell in cells { cell.column >= column }
    invariant every done: Cell {
      if done.column >= column and is_safe(job, chart, done) {
        cells.has(done) or count_better(chart, cells, done) >= count
      }
    }

    spec earlier = cells
    add_safe_cells(job, chart, column, floor, edit cells)
    prove every done: Cell {
      if done.column >= column and is_safe(job, chart, done) and not cells.has(done) {
        count_better(chart, cells, done) >= count
      }
    } by {
      prove cells == earlier + cells[earlier.size..]
      prove count_better(chart, cells, done) >= count_better(chart, earlier, done)
      if done.column == column {
        prove every cell in earlier { is_better(chart, cell, done) }
        prove count_better(chart, earlier, done) == earlier.size
      }
    }

    if cells.size >= 2 * count {
      keep_fastest(chart, edit cells, count)
      prove every done: Cell {
        if done.column >= column and is_safe(job, chart, done) and not cells.has(done) {
          count_better(chart, cells, done) >= count
        }
      } by {
        prove cells.size == count and every cell in cells { is_better(chart, cell, done) }
      }

      floor = exact_rate(chart, cells[count - 1])
    }
  }

  keep_fastest(chart, edit cells, count)
  cells
}
