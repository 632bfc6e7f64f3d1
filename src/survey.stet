// Labels a chart's cells on all cores, and keeps each core's SIMD lanes busy.
import parallel
import ./batch { Batch, Lane, lanes }
import ./job { Job }
import ./mechanics { Setting, Sweep }
import ./plain
import ./verdict { Label, Watch }

// Lanes go idle at the end of each task, so a larger one wastes less, but cores share work worse.
const cells_per_task = 1024

// A lane's current cut, and its position among the task's settings.
data Trial { cell: Int, watch: Watch }

// Labels settings that all have one pace. Cuts near the edge of chatter take ten times as long to
// judge as others, so a lane takes the next setting as soon as it's done with its own.
fn label_in_lanes(job: Job, settings: [Setting]) -> List<Label> {
  sweep = Sweep(job, mechanics.pace_for(job, settings[0].rpm))
  var batch = Batch(job, sweep), trials = List<Trial?>.filled(lanes, none)
  var labels = List<Label?>.filled(settings.size, none), started = 0, finished = 0
  while finished < settings.size {
    for lane, edit trial in trials {
      if trial is none and started < settings.size {
        batch.start(job, sweep, Lane(lane), settings[started])
        trial = Trial { cell: started, watch: Watch() }
        started += 1
      }
    }

    squares = batch.run_window(sweep)
    for lane, edit slot in trials {
      edit trial = slot else continue
      label = trial.watch.observe(sweep.ripple(squares[lane])) else continue
      labels[trial.cell] = label
      slot = none
      finished += 1
    }
  }

  labels.map(label => label else panic("every cell that was started has finished"))
}

pub fn label_all(job: Job, settings: [Setting]) -> List<Label> {
  tested claim same as plain.label_all

  var tasks = List<[Setting]>()
  for band in settings.chunks_by(setting => mechanics.speed_band(setting.rpm)) {
    for task in band.chunks(cells_per_task) { tasks.push(task) }
  }

  parallel.map(tasks, task => label_in_lanes(job, task)).flat_map(labels => labels)
}
