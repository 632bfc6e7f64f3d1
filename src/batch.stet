// Simulates many cells side by side, each in one SIMD lane with its own speed and depth. The lanes
// step through the same angles, so they all meet the last tooth's surface the same number of steps
// later, and one row of memory holds that surface for them all.
//
// Each lane does the same float operations as plain.stet, in the same order, so it gets the same
// bits. Change the two together.
import masks
import ./job { Axis, Job, Rpm }
import ./mechanics { Contact, Oscillator, Response, Setting, Sweep }
import ./tooth

// Each step waits for the one before it, so it takes several vectors to keep a core busy.
pub const lanes = 32

pub type Lane = Int where 0 <= it < lanes
type Row = [F32; lanes]

const zeros: Row = [F32(0); lanes]

// One vibration mode, in every lane. See mechanics.Oscillator.
data ModeRows {
  position: Row = zeros,
  motion: Row = zeros,
  push: Row = zeros,
  pull: Row = zeros,
  drag: Row = zeros,
  position_from_position: Row = zeros,
  position_from_motion: Row = zeros,
  motion_from_position: Row = zeros,
  motion_from_motion: Row = zeros,
}

// How each axis's modes respond at one speed.
data Responses { rpm: Rpm, x: List<Response>, y: List<Response> }

fn responses_along(axis: Axis, job: Job, sweep: Sweep, rpm: Rpm) -> List<Response> {
  job.spindle.modes.filter(mode => mode.axis == axis).map(mode => Response(job, sweep, mode, rpm))
}

fn Responses.new(job: Job, sweep: Sweep, rpm: Rpm) -> Responses {
  Responses {
    rpm,
    x: responses_along(:x, job, sweep, rpm),
    y: responses_along(:y, job, sweep, rpm),
  }
}

pub type Batch {
  x_modes: List<ModeRows>,
  y_modes: List<ModeRows>,
  surface: List<Row>,
  // Each lane has its own window: its squared chip errors so far, the sum at which to report it
  // early, and the passes that it still has to run.
  pub readonly squares: [F64; lanes] = [0.0; lanes],
  alarms: [F64; lanes] = [0.0; lanes],
  pub readonly passes_left: [Int; lanes] = [0; lanes],
  // For the cut that was started last, since the next one is usually at the same speed.
  responses: Responses? = none,
}

// A lane stays at rest until it's started.
pub fn Batch.new(job: Job, sweep: Sweep) -> Batch {
  modes = job.spindle.modes
  Batch {
    x_modes: List.filled(modes.count(mode => mode.axis == :x), ModeRows {}),
    y_modes: List.filled(modes.count(mode => mode.axis == :y), ModeRows {}),
    surface: List.filled(sweep.contacts.size, zeros),
  }
}

fn ModeRows.start(edit self, lane: Lane, oscillator: Oscillator, position: F32) {
  @position[lane] = position
  @motion[lane] = 0.0
  @push[lane] = oscillator.push
  @pull[lane] = oscillator.pull
  @drag[lane] = oscillator.drag
  @position_from_position[lane] = oscillator.coast.position_from_position
  @position_from_motion[lane] = oscillator.coast.position_from_motion
  @motion_from_position[lane] = oscillator.coast.motion_from_position
  @motion_from_motion[lane] = oscillator.coast.motion_from_motion
}

// Starts a new cut in one lane, and leaves the others as they are.
pub fn Batch.start(edit self, job: Job, sweep: Sweep, lane: Lane, setting: Setting) {
  if @responses?.rpm != setting.rpm { @responses = Responses(job, sweep, setting.rpm) }
  responses = @responses else panic("they were just worked out")
  for i, edit mode in @x_modes {
    mode.start(lane, responses.x[i].at_depth(setting.depth), sweep.tap)
  }

  for i, edit mode in @y_modes {
    mode.start(lane, responses.y[i].at_depth(setting.depth), sweep.tap)
  }

  for edit row in @surface { row[lane] = 0.0 }
}

// Starts a lane's next window. `run_pass` reports the lane early if its ripple passes `ceiling`.
pub fn Batch.open_window(edit self, sweep: Sweep, lane: Lane, ceiling: F64) {
  @squares[lane] = 0.0
  @alarms[lane] = sweep.squares_for(ceiling)
  @passes_left[lane] = sweep.pace.passes_per_window
}

// Moves a mode by a step. Its position is passed apart, since the caller may hold it in registers.
inline fn ModeRows.step(edit self, edit position: Row, force: Row) {
  var motion = @motion
  for k in 0..lanes {
    resistance = @pull[k].mul_add(position[k], @drag[k] * motion[k])
    motion[k] = @push[k].mul_add(force[k], motion[k] - resistance)
    position[k] += motion[k]
  }

  @motion = motion
}

inline fn ModeRows.coast(edit self) {
  for k in 0..lanes {
    (position, motion) = (@position[k], @motion[k])
    @position[k] = @position_from_position[k] * position + @position_from_motion[k] * motion
    @motion[k] = @motion_from_position[k] * position + @motion_from_motion[k] * motion
  }
}

// A pass holds the positions of each axis's first n modes in registers. The rest stay in memory.
//
// Held rows are only copied a lane at a time, in loops with no guards. Otherwise the compiler gives
// them a place on the stack too, and every step stores them there.
inline fn hold<n>(modes: [ModeRows], edit held: [Row; n]) {
  require modes.size >= n

  for i in 0..n {
    for k in 0..lanes { held[i][k] = modes[i].position[k] }
  }
}

inline fn release<n>(edit modes: [ModeRows], held: [Row; n]) {
  require modes.size >= n

  for i in 0..n {
    for k in 0..lanes { modes[i].position[k] = held[i][k] }
  }
}

inline fn displacement(modes: [ModeRows]) -> Row {
  var total = zeros
  for mode in modes {
    for k in 0..lanes { total[k] += mode.position[k] }
  }

  total
}

// Moves one axis's modes by a step, and returns its new displacement. The plain simulation starts
// that sum at 0, which could only change the sign of a zero. No chip depends on that.
inline fn step_modes<n>(edit modes: [ModeRows], edit held: [Row; n], force: Row) -> Row {
  require modes.size >= n

  var total = zeros
  for i in 0..n {
    modes[i].step(edit held[i], force)
    for k in 0..lanes {
      total[k] = if i == 0 { held[i][k] } else { total[k] + held[i][k] }
    }
  }

  for i in n..modes.size {
    var position = modes[i].position
    modes[i].step(edit position, force)
    modes[i].position = position
    for k in 0..lanes { total[k] += position[k] }
  }

  total
}

// The cutter during one step: where vibration has moved it, and the force of its teeth so far.
data Tip { x: Row, y: Row, force_x: Row = zeros, force_y: Row = zeros }

// Lets one tooth cut, and adds its chip's squared error to `squares`.
inline fn Tip.cut(edit self, contact: Contact, edit surface: Row, edit squares: Row) {
  var left = surface
  for k in 0..lanes {
    reach = @x[k].mul_add(contact.sine, @y[k] * contact.cosine)
    bite = tooth.bite(contact, reach, left[k], @force_x[k], @force_y[k])
    (left[k], @force_x[k], @force_y[k]) = (bite.surface, bite.force_x, bite.force_y)
    error = (bite.chip - contact.sine) * contact.sine
    squares[k] = error.mul_add(error, squares[k])
  }

  surface = left
}

// This is `run_pass`, for a machine with at least n modes on each axis.
simd fn Batch.run_pass_holding<n>(edit self, sweep: Sweep) -> u32 {
  contacts = sweep.contacts[..]
  edit surfaces = @surface[..contacts.size]
  edit x_modes = @x_modes[..]
  edit y_modes = @y_modes[..]
  if x_modes.size < n or y_modes.size < n { panic("a pass only holds modes that there are") }

  steps_per_pass = sweep.pace.steps_per_pass
  var x_held = [zeros; n], y_held = [zeros; n], squares = zeros
  hold(x_modes, edit x_held)
  hold(y_modes, edit y_held)
  var x = displacement(x_modes), y = displacement(y_modes)
  for step in 0..sweep.busy_steps() {
    var tip = Tip { x, y }
    tip.cut(contacts[step], edit surfaces[step], edit squares)
    var at = step + steps_per_pass
    while at < contacts.size {
      tip.cut(contacts[at], edit surfaces[at], edit squares)
      at += steps_per_pass
    }

    x = step_modes(edit x_modes, edit x_held, tip.force_x)
    y = step_modes(edit y_modes, edit y_held, tip.force_y)
  }

  release(edit x_modes, x_held)
  release(edit y_modes, y_held)
  for edit mode in x_modes { mode.coast() }
  for edit mode in y_modes { mode.coast() }
  for k in 0..lanes { @squares[k] += F64(squares[k]) }
  for k in 0..lanes { @passes_left[k] -= Int(@passes_left[k] > 0) }
  masks.bitmask_x32(k => @passes_left[k] == 0) | ~masks.bitmask_x32(k => @squares[k] <= @alarms[k])
}

// Runs every lane for a pass. Returns a bit for each lane whose window is over, or whose ripple has
// reached its ceiling or overflowed.
pub fn Batch.run_pass(edit self, sweep: Sweep) -> u32 {
  // Four modes on each axis take half of AVX-512's registers, and a step needs the rest.
  match min(@x_modes.size, @y_modes.size) {
    0 => @run_pass_holding<0>(sweep)
    1 => @run_pass_holding<1>(sweep)
    2 => @run_pass_holding<2>(sweep)
    3 => @run_pass_holding<3>(sweep)
    else => @run_pass_holding<4>(sweep)
  }
}
