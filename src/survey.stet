// Labels a chart's cells on all cores, and keeps each core's SIMD lanes busy.
part proofs/survey

import parallel
import ./batch { Batch, Lane, has_lane, lanes }
import ./job { Job, Millimeters, Rpm, max_covered_side }
import ./labels { Labels }
import ./mechanics { Setting, Sweep }
import ./model
import ./plain
import ./verdict { Label, Watch }

// Lanes go idle at the end of each task, so a larger one wastes less, but cores share work worse.
// So each task is a share of the cells that are left, and the last ones are small.
const min_cells_per_task = 512
const max_cells_per_task = 16_384
const tasks_per_remainder = 16

const max_cells = max_covered_side * max_covered_side

// The cells are numbered a speed at a time.
data Grid { speeds: [Rpm], depths: [Millimeters] }

fn Grid.size(self) -> Int { @speeds.size * @depths.size }

fn Grid.setting(self, cell: Int) -> Setting {
  Setting { rpm: @speeds[cell / @depths.size], depth: @depths[cell % @depths.size] }
}

// Returns each task's first cell, and then the end of the last. A task stays in one band of speeds.
fn Grid.task_bounds(self) -> List<Int> {
  proved require @speeds.size <= max_covered_side, @depths.size <= max_covered_side

  claim never panics
  claim terminates
  claim @are_bounds(result, @speeds.size * @depths.size)

  var bounds: List<Int> = [0], at = 0
  spec var column = 0
  bands = @speeds.chunks_by(rpm => mechanics.speed_band(rpm))
  for done, band in bands {
    invariant 0 <= column <= @speeds.size and at == column * @depths.size
    invariant identical(
      bands[done..],
      @speeds[column..].chunks_by(rpm => mechanics.speed_band(rpm)),
    )
    invariant @are_bounds(bounds, at)

    end = at + band.size * @depths.size
    prove identical(band, @speeds[column..column + band.size])
    prove every i in column..column + band.size {
      mechanics.speed_band(@speeds[i]) == mechanics.speed_band(band[0])
    }

    prove every cell in at..end { column <= cell / @depths.size < column + band.size }
    while at < end {
      invariant column * @depths.size <= at <= end and @are_bounds(bounds, at)

      share = ((@size() - at) / tasks_per_remainder).clamp(min_cells_per_task, max_cells_per_task)
      at += (end - at).ceil_div((end - at).ceil_div(share))  // This leaves no small remnant.
      bounds.push(at)
    }

    spec column += band.size
  }

  bounds
}

// A lane's current cut, and its position among the task's cells.
data Trial { cell: Int, watch: Watch }

// The label that the lane's cut would get if it ran to the end of every window.
spec fn Trial.outcome(self, sweep: Sweep, batch: Batch, lane: Lane) -> Label {
  model.label_from(sweep, batch.window(lane), batch.passes_left[lane], @watch)
}

spec fn Trial.is_undecided(self, batch: Batch, lane: Lane) -> Bool {
  @watch.windows_left() > 0 and batch.passes_left[lane] >= 0 and not (batch.squares[lane] < 0.0)
}

// Looks at a lane that `run_pass` reported, and returns its label if it now has one.
fn Trial.judge(edit self, sweep: Sweep, edit batch: Batch, lane: Lane) -> Label? {
  proved require @is_undecided(batch, lane)

  // A lane that's stopped early is never called stable.
  claim if (old batch).passes_left[lane] > 0 { result is none or result is some(:unstable) }

  // Early or not, it gets the label that it was heading for, or else it's still heading for that.
  spec outcome = (old self).outcome(sweep, old batch, lane)
  claim (result else @outcome(sweep, batch, lane)) == outcome
  claim if result is none { @is_undecided(batch, lane) and batch.passes_left[lane] > 0 }
  claim every job: Job {
    if (old batch).is_for(job, sweep) { batch.is_for(job, sweep) }
  }

  claim if result is none {
    @passes_to_go(sweep, batch, lane) <= (old self).passes_to_go(sweep, old batch, lane)
  }

  claim batch.keeps_others(old batch, lane) and @cell == old @cell

  ripple = sweep.ripple(batch.squares[lane])
  if batch.passes_left[lane] > 0 {
    if ripple <= @watch.ceiling() { return none }  // Rounding set off the alarm too soon.
    proof model.early_stop_is_right(sweep, batch.window(lane), batch.passes_left[lane], @watch)
    return :unstable
  }

  label = @watch.observe(ripple)
  if label is none { batch.open_window(sweep, lane, @watch.ceiling()) }
  label
}

// Removes the first lane from a set that has a bit for each.
fn take_lane(edit set: u32) -> Lane {
  require set != 0

  claim has_lane(old set, result)
  claim every lane in 0..lanes {
    has_lane(set, lane) == (has_lane(old set, lane) and lane != result)
  }

  lane = Lane(set.trailing_zeros())
  set &= set - 1
  lane
}

// A run of cells that all have one pace, and how far the lanes have got with them.
type Task {
  job: read Job,
  grid: Grid,
  first: Int,
  sweep: Sweep,
  batch: Batch,
  trials: [Trial; lanes] = [Trial { cell: 0, watch: Watch() }; lanes],
  started: Int = 0,
  labels: Labels,
  // These have a bit for each lane. A busy lane is reported until it has been judged.
  idle: u32 = u32.max_value(),
  reported: u32 = 0,
}
  claim 0 <= @first <= max_cells - @labels.size
  claim @batch.is_for(@job, @sweep) and 0 <= @started <= @labels.size and @reported & @idle == 0
  claim every cell in 0..@labels.size { @grid.has_sweep(@job, @first + cell, @sweep) }

  // Each busy lane is heading for the right label for its cell, and can't run past its window.
  claim every lane in 0..lanes {
    if not has_lane(@idle, lane) {
      0 <= @trials[lane].cell < @started
        and @trials[lane].is_undecided(@batch, lane)
        and (@batch.passes_left[lane] > 0 or has_lane(@reported, lane))
        and @grid.label(@job, @first + @trials[lane].cell)
          == @trials[lane].outcome(@sweep, @batch, lane)
    }
  }

  // Each cell that was started has its own label, or is still in a lane.
  claim every cell in 0..@started {
    @grid.label(@job, @first + cell) == @labels.get(cell)
      or any lane in 0..lanes { not has_lane(@idle, lane) and @trials[lane].cell == cell }
  }

// Starts the next cell in an idle lane.
fn Task.start_next(edit self) {
  proved require @idle != 0, @started < @labels.size

  claim @started == old @started + 1

  lane = take_lane(edit @idle)
  @trials[lane] = Trial { cell: @started, watch: Watch() }
  @batch.start(@job, @sweep, lane, @grid.setting(@first + @started))
  @batch.open_window(@sweep, lane, @trials[lane].watch.ceiling())
  @started += 1
}

fn Task.run_pass(edit self) {
  proved require @reported == 0, @idle != u32.max_value()

  claim @passes_to_go() < (old self).passes_to_go()

  spec before = @batch
  @reported = @batch.run_pass(@sweep) & ~@idle
  prove every lane in 0..lanes {
    if not has_lane(@idle, lane) { not (@batch.squares[lane] < 0.0) }
  } by {
    model.squares_stay_positive(@sweep, before.window(lane))
  }
}

// Judges the first lane that's reported, and files its label if it has one.
fn Task.judge_next(edit self) {
  proved require @reported != 0

  claim @reported < old @reported
  claim @idle > old @idle or (@idle == old @idle and @passes_to_go() <= (old self).passes_to_go())

  lane = take_lane(edit @reported)
  label = @trials[lane].judge(@sweep, edit @batch, lane) else return
  @labels.set(@trials[lane].cell, label)
  @idle |= u32(1) << lane
}

// Runs the lanes until every cell has its label.
fn Task.finish(edit self) {
  proved require @reported == 0

  claim @started == @labels.size and @idle == u32.max_value()
  claim never panics
  claim terminates

  loop {
    // Each time around, a cell starts, a lane finishes, or the first busy lane gets a pass further.
    decreases (@labels.size - @started, u32.max_value() - @idle, @passes_to_go())

    spec (started, idle, passes) = (@started, @idle, @passes_to_go())
    while @idle != 0 and @started < @labels.size {
      invariant @started > started
        or (@started == started and @idle == idle and @passes_to_go() == passes)

      @start_next()
    }

    if @idle == u32.max_value() { return }
    @run_pass()
    while @reported != 0 {
      invariant @started > started
        or (@started == started and (@idle > idle or (@idle == idle and @passes_to_go() < passes)))
      decreases @reported

      @judge_next()
    }
  }
}

// Labels the cells `first..end`, which all have one pace. Cuts near the edge of chatter take ten
// times as long to judge as others, so a lane takes the next cell once it's done with its own.
fn label_in_lanes(job: Job, grid: Grid, first: Int, end: Int) -> Labels {
  proved require grid.is_one_band(first, end), end <= max_cells

  claim result.size == end - first
  claim every cell in 0..result.size { grid.label(job, first + cell) == result.get(cell) }

  sweep = Sweep(job, mechanics.pace_for(job, grid.setting(first).rpm))
  prove grid.has_sweep(job, first, sweep)
  batch = Batch(job, sweep)
  var task = Task { job, grid, first, sweep, batch, labels: Labels(end - first) }
  task.finish()
  task.labels
}

// Puts each task's labels in their place on the chart.
fn Grid.join(self, bounds: [Int], parts: [Labels]) -> Labels {
  proved require @speeds.size <= max_covered_side, @depths.size <= max_covered_side
  proved require @are_bounds(bounds, @speeds.size * @depths.size), parts.size == bounds.size - 1
  proved require every i, part in parts { part.size == bounds[i + 1] - bounds[i] }

  claim never panics
  claim result.size == @speeds.size * @depths.size
  claim every cell in 0..result.size { is_from_part(result, cell, bounds, parts) }

  var labels = Labels(@size())
  for i, part in parts {
    for at in 0..part.size {
      invariant every cell in 0..bounds[i] + at { is_from_part(labels, cell, bounds, parts) }

      labels.set(bounds[i] + at, part.get(at))
    }
  }

  labels
}

// Returns a label for each speed and depth, a speed at a time.
pub fn label_all(job: Job, speeds: [Rpm], depths: [Millimeters]) -> Labels {
  proved require speeds.size <= max_covered_side, depths.size <= max_covered_side

  claim model.are_labels_of(result, job, speeds, depths)
  claim if plain.label_all(job, speeds, depths) returns plain_labels {
    result.size == plain_labels.size
      and every cell in 0..result.size { result.get(cell) == plain_labels.get(cell) }
  }

  grid = Grid { speeds, depths }
  bounds = grid.task_bounds()
  parts = parallel.filled_by(bounds.size - 1, i => {
    label_in_lanes(job, grid, bounds[i], bounds[i + 1])
  })

  prove every i, part in parts {
    every at in 0..part.size { grid.label(job, bounds[i] + at) == part.get(at) }
  }

  labels = grid.join(bounds, parts)
  prove every cell in 0..labels.size { grid.label(job, cell) == labels.get(cell) }

  labels
}
