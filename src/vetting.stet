// A simulated cut can go quiet although it would chatter. Where that's to be feared, a stable label
// only stands if the linear theory agrees.
import parallel
import ./job { Job, Millimeters, Rpm }
import ./labels { Labels }
import ./linear
import ./mechanics { Setting }
import ./model
import ./verdict { Label }

// If a mode shrinks by more than this power of e from one tooth to the next, chatter can grow from
// a trace that the simulation rounds away.
const max_trusted_fade = 6.0

// If the tool gives more than this, the start of the cut can leave a scratch that holds off chatter
// for longer than the simulation runs.
const max_trusted_give = 1.0

// If a mode takes more teeth than this to vibrate once, a cut that chatters can go quiet at any
// depth.
const max_trusted_teeth_per_vibration = 6.0

fn has_slow_mode(job: Job, rpm: Rpm) -> Bool {
  teeth_per_second = mechanics.passes_per_second(job, rpm)
  job.spindle.modes.any(
    mode => teeth_per_second > max_trusted_teeth_per_vibration * mode.frequency_hz
  )
}

// The simulation is taken at its word up to this depth, in micrometers.
fn trusted_depth(job: Job, rpm: Rpm) -> F64 {
  if mechanics.fade_per_pass(job, rpm) > max_trusted_fade or has_slow_mode(job, rpm) { return 0.0 }
  max_trusted_give / mechanics.give_per_um(job)
}

// The top rung of a fixed ladder that isn't deeper than `depth`. The cells above a rung share the
// theory's answer for it, which saves most of the work on a fine chart.
fn rung_below(depth: Millimeters) -> Millimeters {
  claim 96 * depth.units <= 100 * result.units and result <= depth

  var width = 1
  while depth.units >= 50 * width { width *= 2 }
  Millimeters(job.Thousandths.units(depth.units - depth.units % width))
}

// The theory's answer, which the proofs don't look inside.
spec fn is_smooth(job: Job, rpm: Rpm, depth: Millimeters) -> Bool {
  opaque
  linear.is_smooth(job, Setting { rpm, depth })
}

// What becomes of the label that the simulation gave a cut.
spec fn vetted(job: Job, setting: Setting, simulated: Label) -> Label {
  stands = simulated != :stable
    or F64(setting.depth.units) <= trusted_depth(job, setting.rpm)
    or is_smooth(job, setting.rpm, rung_below(setting.depth))
    or is_smooth(job, setting.rpm, setting.depth)
  if stands { simulated } else { :unclear }
}

// A cell's label on the chart. It doesn't depend on any other cell.
pub spec fn label(job: Job, setting: Setting) -> Label {
  vetted(job, setting, model.label(job, setting))
}

// The only change is from stable to unclear, and never for a cut that the theory finds smooth.
pub proof fn only_doubted_cuts_change(job: Job, setting: Setting) {
  claim if label(job, setting) != model.label(job, setting) {
    model.label(job, setting) == :stable
      and label(job, setting) == :unclear
      and not is_smooth(job, setting.rpm, setting.depth)
  }
}

// Beyond the trusted depth, no stable cut would have to be more than 5% shallower to be smooth.
pub proof fn stable_cuts_are_nearly_smooth(job: Job, rpm: Rpm, depth: Millimeters) {
  require label(job, Setting { rpm, depth }) == :stable, F64(depth.units) > trusted_depth(job, rpm)

  claim any other: Millimeters {
    95 * depth.units <= 100 * other.units and other <= depth and is_smooth(job, rpm, other)
  }
}

// Nor would one at any depth, if any mode takes more than six teeth to vibrate once.
pub proof fn slow_modes_have_no_exception(job: Job, rpm: Rpm, depth: Millimeters) {
  require label(job, Setting { rpm, depth }) == :stable,
    any mode in job.spindle.modes { F64(rpm * job.cutter.teeth) / 60.0 > 6.0 * mode.frequency_hz }

  claim any other: Millimeters {
    95 * depth.units <= 100 * other.units and other <= depth and is_smooth(job, rpm, other)
  }
}

// Vets one speed's labels, which start at the cell `first`. A cut above a rung that chatters gets
// its own answer, since a smooth pocket can lie above chatter.
fn vet_column(job: Job, rpm: Rpm, depths: [Millimeters], simulated: Labels, first: Int) -> Labels {
  require 0 <= first <= simulated.size - depths.size

  claim result.size == depths.size
  claim every row, depth in depths {
    result.get(row) == vetted(job, Setting { rpm, depth }, simulated.get(first + row))
  }

  trusted = trusted_depth(job, rpm)
  var labels = Labels(depths.size), rung: Millimeters? = none, is_rung_smooth = false
  for row, depth in depths {
    invariant if rung is some(known) { is_rung_smooth == is_smooth(job, rpm, known) }
    invariant every done in 0..row {
      labels.get(done)
        == vetted(job, Setting { rpm, depth: depths[done] }, simulated.get(first + done))
    }

    var label = simulated.get(first + row)
    is_trusted = F64(depth.units) <= trusted
    if label == :stable and not is_trusted {
      below = rung_below(depth)
      if rung != below {
        rung = below
        is_rung_smooth = linear.is_smooth(job, Setting { rpm, depth: below })
      }

      if not (is_rung_smooth or linear.is_smooth(job, Setting { rpm, depth })) { label = :unclear }
    }

    prove label == vetted(job, Setting { rpm, depth }, simulated.get(first + row))
    labels.set(row, label)
  }

  labels
}

// Takes the simulation's labels, a speed at a time, and returns the chart's.
pub fn vet_all(job: Job, speeds: [Rpm], depths: [Millimeters], simulated: Labels) -> Labels {
  require simulated.size == speeds.size * depths.size

  claim result.size == simulated.size
  claim every cell in 0..result.size {
    result.get(cell) == vetted(job, model.setting_at(speeds, depths, cell), simulated.get(cell))
  }

  columns = parallel.filled_by(speeds.size, column => {
    vet_column(job, speeds[column], depths, simulated, column * depths.size)
  })

  var labels = Labels(simulated.size)
  for column, part in columns {
    for row in 0..depths.size {
      invariant every cell in 0..column * depths.size + row {
        labels.get(cell) == vetted(job, model.setting_at(speeds, depths, cell), simulated.get(cell))
      }

      labels.set(column * depths.size + row, part.get(row))
    }
  }

  labels
}
