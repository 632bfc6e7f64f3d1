// Labels a chart's cells on all cores, and keeps each core's SIMD lanes busy.
import parallel
import ./batch { Batch, Lane, lanes }
import ./job { Job, Millimeters, Rpm }
import ./labels { Labels }
import ./mechanics { Setting, Sweep }
import ./plain
import ./verdict { Label, Watch }

// Lanes go idle at the end of each task, so a larger one wastes less, but cores share work worse.
// So each task is a share of the cells that are left, and the last ones are small.
const min_cells_per_task = 512
const max_cells_per_task = 16_384
const tasks_per_remainder = 16

// The cells are numbered a speed at a time.
data Grid { speeds: [Rpm], depths: [Millimeters] }

fn Grid.size(self) -> Int { @speeds.size * @depths.size }

fn Grid.setting(self, cell: Int) -> Setting {
  Setting { rpm: @speeds[cell / @depths.size], depth: @depths[cell % @depths.size] }
}

// Returns each task's first cell, and then the end of the last. A task stays in one band of speeds.
fn Grid.task_bounds(self) -> List<Int> {
  var bounds: List<Int> = [0], at = 0
  for band in @speeds.chunks_by(rpm => mechanics.speed_band(rpm)) {
    end = at + band.size * @depths.size
    while at < end {
      share = ((@size() - at) / tasks_per_remainder).clamp(min_cells_per_task, max_cells_per_task)
      at += (end - at).ceil_div((end - at).ceil_div(share))  // This leaves no small remnant.
      bounds.push(at)
    }
  }

  bounds
}

// A lane's current cut, and its position among the task's cells.
data Trial { cell: Int, watch: Watch }

// Looks at a lane that `run_pass` reported, and returns its label if it now has one.
fn Trial.judge(edit self, sweep: Sweep, edit batch: Batch, lane: Lane) -> Label? {
  // A lane that's stopped early is never called stable.
  claim if (old batch).passes_left[lane] > 0 { result is none or result is some(:unstable) }

  ripple = sweep.ripple(batch.squares[lane])
  if batch.passes_left[lane] > 0 {
    return if ripple <= @watch.ceiling() { none } else { :unstable }
  }

  label = @watch.observe(ripple)
  if label is none { batch.open_window(sweep, lane, @watch.ceiling()) }
  label
}

// Removes the first lane from a set that has a bit for each.
fn take_lane(edit set: u32) -> Lane {
  require set != 0

  lane = Lane(set.trailing_zeros())
  set &= set - 1
  lane
}

// Labels the cells `first..end`, which all have one pace. Cuts near the edge of chatter take ten
// times as long to judge as others, so a lane takes the next cell once it's done with its own.
fn label_in_lanes(job: Job, grid: Grid, first: Int, end: Int) -> Labels {
  sweep = Sweep(job, mechanics.pace_for(job, grid.setting(first).rpm))
  var batch = Batch(job, sweep), trials = [Trial { cell: 0, watch: Watch() }; lanes]
  var labels = Labels(end - first), started = 0
  var idle = u32.max_value()  // This has a bit for each lane.
  loop {
    while idle != 0 and started < labels.size {
      lane = take_lane(edit idle)
      trials[lane] = Trial { cell: started, watch: Watch() }
      batch.start(job, sweep, lane, grid.setting(first + started))
      batch.open_window(sweep, lane, trials[lane].watch.ceiling())
      started += 1
    }

    if idle == u32.max_value() { return labels }
    var reported = batch.run_pass(sweep) & ~idle
    while reported != 0 {
      lane = take_lane(edit reported)
      label = trials[lane].judge(sweep, edit batch, lane) else continue
      labels.set(trials[lane].cell, label)
      idle |= u32(1) << lane
    }
  }
}

// Returns a label for each speed and depth, a speed at a time.
pub fn label_all(job: Job, speeds: [Rpm], depths: [Millimeters]) -> Labels {
  tested claim same as plain.label_all

  grid = Grid { speeds, depths }
  bounds = grid.task_bounds()
  parts = parallel.filled_by(bounds.size - 1, i => {
    label_in_lanes(job, grid, bounds[i], bounds[i + 1])
  })

  var labels = Labels(grid.size())
  for i, part in parts {
    for at in 0..part.size { labels.set(bounds[i] + at, part.get(at)) }
  }

  labels
}
