// The plain simulation: one cell, one step at a time. It defines what each cell's label is.
import parallel
import ./job { Axis, Job, Millimeters, Rpm }
import ./labels { Labels }
import ./mechanics { Oscillator, Setting, Sweep }
import ./verdict { Label, Watch }

data Vibration { axis: Axis, oscillator: Oscillator, position: F32, motion: F32 }

// `surface` has, for each contact, how far the metal has been cut back beyond where a rigid cutter
// would have left it.
pub type Simulation { vibrations: List<Vibration>, surface: List<F32> }

pub fn Simulation.new(job: Job, sweep: Sweep, setting: Setting) -> Simulation {
  vibrations = job.spindle.modes.map(mode => Vibration {
    axis: mode.axis,
    oscillator: Oscillator(job, sweep, mode, setting),
    position: sweep.tap,
    motion: 0.0,
  })

  Simulation { vibrations, surface: List.filled(sweep.contacts.size, F32(0)) }
}

fn Simulation.displacement(self, axis: Axis) -> F32 {
  var total = F32(0)
  for vibration in @vibrations {
    if vibration.axis == axis { total += vibration.position }
  }

  total
}

// Lets the teeth cut for one step, adds their chips' squared errors to `squares`, and returns the
// force along x and y.
fn Simulation.cut(edit self, sweep: Sweep, step: Int, edit squares: F32) -> (F32, F32) {
  (x, y) = (@displacement(:x), @displacement(:y))
  var force_x = F32(0), force_y = F32(0), at = step
  while at < sweep.contacts.size {
    contact = sweep.contacts[at]
    reach = x.mul_add(contact.sine, y * contact.cosine)
    var chip = contact.sine + (reach - @surface[at])
    if chip > 0.0 {
      force_x = chip.mul_add(contact.force_x, force_x)
      force_y = chip.mul_add(contact.force_y, force_y)
      @surface[at] = reach
    } else {
      chip = 0.0
      @surface[at] -= contact.sine  // The metal that this tooth missed is left for the next.
    }

    error = (chip - contact.sine) * contact.sine
    squares = error.mul_add(error, squares)
    at += sweep.pace.steps_per_pass
  }

  (force_x, force_y)
}

fn Vibration.step(edit self, force: F32) {
  resistance = @oscillator.pull.mul_add(@position, @oscillator.drag * @motion)
  @motion = @oscillator.push.mul_add(force, @motion - resistance)
  @position += @motion
}

fn Vibration.coast(edit self) {
  coast = @oscillator.coast
  (position, motion) = (@position, @motion)
  @position = coast.position_from_position * position + coast.position_from_motion * motion
  @motion = coast.motion_from_position * position + coast.motion_from_motion * motion
}

// Returns the sum of the pass's squared chip errors.
fn Simulation.run_pass(edit self, sweep: Sweep) -> F32 {
  var squares = F32(0)
  for step in 0..sweep.busy_steps() {
    (force_x, force_y) = @cut(sweep, step, edit squares)
    for edit vibration in @vibrations {
      vibration.step(if vibration.axis == :x { force_x } else { force_y })
    }
  }

  for edit vibration in @vibrations { vibration.coast() }
  squares
}

// Returns the window's ripple.
pub fn Simulation.run_window(edit self, sweep: Sweep) -> F64 {
  var squares = 0.0
  for _ in 0..sweep.pace.passes_per_window { squares += F64(@run_pass(sweep)) }
  sweep.ripple(squares)
}

fn label(job: Job, setting: Setting) -> Label {
  sweep = Sweep(job, mechanics.pace_for(job, setting.rpm))
  var simulation = Simulation(job, sweep, setting), watch = Watch()
  loop {
    if watch.observe(simulation.run_window(sweep)) is some(found) { return found }
  }
}

// Returns a label for each speed and depth, a speed at a time.
pub fn label_all(job: Job, speeds: [Rpm], depths: [Millimeters]) -> Labels {
  settings = speeds.flat_map(rpm => depths.map(depth => Setting { rpm, depth }))
  Labels.of(parallel.map(settings, setting => label(job, setting)))
}
