// Simulates many cells side by side, each in one SIMD lane with its own speed and depth. The lanes
// step through the same angles, so they all meet the last tooth's surface the same number of steps
// later, and one row of memory holds that surface for them all.
//
// Each lane does the same float operations as plain.stet, in the same order, so it gets the same
// bits. Change the two together.
import ./job { Job }
import ./mechanics { Oscillator, Setting, Sweep }
import ./tooth

// Each step waits for the one before it, so it takes several vectors to keep a core busy.
pub const lanes = 32

pub type Lane = Int where 0 <= it < lanes
type Row = [F32; lanes]

const zeros: Row = [F32(0); lanes]

// One vibration mode, in every lane. See mechanics.Oscillator.
data ModeRows {
  position: Row = zeros,
  motion: Row = zeros,
  push: Row = zeros,
  pull: Row = zeros,
  drag: Row = zeros,
  position_from_position: Row = zeros,
  position_from_motion: Row = zeros,
  motion_from_position: Row = zeros,
  motion_from_motion: Row = zeros,
}

pub type Batch { x_modes: List<ModeRows>, y_modes: List<ModeRows>, surface: List<Row> }

// A lane stays at rest until it's started.
pub fn Batch.new(job: Job, sweep: Sweep) -> Batch {
  modes = job.spindle.modes
  Batch {
    x_modes: List.filled(modes.count(mode => mode.axis == :x), ModeRows {}),
    y_modes: List.filled(modes.count(mode => mode.axis == :y), ModeRows {}),
    surface: List.filled(sweep.contacts.size, zeros),
  }
}

fn ModeRows.start(edit self, lane: Lane, oscillator: Oscillator, position: F32) {
  @position[lane] = position
  @motion[lane] = 0.0
  @push[lane] = oscillator.push
  @pull[lane] = oscillator.pull
  @drag[lane] = oscillator.drag
  @position_from_position[lane] = oscillator.coast.position_from_position
  @position_from_motion[lane] = oscillator.coast.position_from_motion
  @motion_from_position[lane] = oscillator.coast.motion_from_position
  @motion_from_motion[lane] = oscillator.coast.motion_from_motion
}

// Starts a new cut in one lane, and leaves the others as they are.
pub fn Batch.start(edit self, job: Job, sweep: Sweep, lane: Lane, setting: Setting) {
  var x_done = 0, y_done = 0
  for mode in job.spindle.modes {
    oscillator = Oscillator(job, sweep, mode, setting)
    if mode.axis == :x {
      @x_modes[x_done].start(lane, oscillator, sweep.tap)
      x_done += 1
    } else {
      @y_modes[y_done].start(lane, oscillator, sweep.tap)
      y_done += 1
    }
  }

  for edit row in @surface { row[lane] = 0.0 }
}

inline fn displacement(modes: [ModeRows]) -> Row {
  var total = zeros
  for mode in modes {
    for k in 0..lanes { total[k] += mode.position[k] }
  }

  total
}

// Moves one axis's modes by a step, and returns its new displacement.
inline fn step_modes(edit modes: [ModeRows], force: Row) -> Row {
  var total = zeros
  for edit mode in modes {
    var position = mode.position, motion = mode.motion
    for k in 0..lanes {
      resistance = mode.pull[k].mul_add(position[k], mode.drag[k] * motion[k])
      motion[k] = mode.push[k].mul_add(force[k], motion[k] - resistance)
      position[k] += motion[k]
      total[k] += position[k]
    }

    mode.position = position
    mode.motion = motion
  }

  total
}

inline fn coast_modes(edit modes: [ModeRows]) {
  for edit mode in modes {
    for k in 0..lanes {
      (position, motion) = (mode.position[k], mode.motion[k])
      mode.position[k] =
        mode.position_from_position[k] * position + mode.position_from_motion[k] * motion
      mode.motion[k] = mode.motion_from_position[k] * position + mode.motion_from_motion[k] * motion
    }
  }
}

// Returns each lane's sum of squared chip errors.
inline fn Batch.run_pass(edit self, sweep: Sweep) -> Row {
  contacts = sweep.contacts[..]
  edit surfaces = @surface[..contacts.size]
  steps_per_pass = sweep.pace.steps_per_pass
  var x = displacement(@x_modes), y = displacement(@y_modes), squares = zeros
  for step in 0..sweep.busy_steps() {
    var force_x = zeros, force_y = zeros, at = step
    while at < contacts.size {
      contact = contacts[at]
      var surface = surfaces[at]
      for k in 0..lanes {
        reach = x[k].mul_add(contact.sine, y[k] * contact.cosine)
        bite = tooth.bite(contact, reach, surface[k], force_x[k], force_y[k])
        (surface[k], force_x[k], force_y[k]) = (bite.surface, bite.force_x, bite.force_y)
        error = (bite.chip - contact.sine) * contact.sine
        squares[k] = error.mul_add(error, squares[k])
      }

      surfaces[at] = surface
      at += steps_per_pass
    }

    x = step_modes(edit @x_modes, force_x)
    y = step_modes(edit @y_modes, force_y)
  }

  coast_modes(edit @x_modes)
  coast_modes(edit @y_modes)
  squares
}

// Runs every lane for a window, and returns each one's sum of squared chip errors.
pub simd fn Batch.run_window(edit self, sweep: Sweep) -> [F64; lanes] {
  var total = [0.0; lanes]
  for _ in 0..sweep.pace.passes_per_window {
    squares = @run_pass(sweep)
    for k in 0..lanes { total[k] += F64(squares[k]) }
  }

  total
}
