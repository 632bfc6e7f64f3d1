// Simulates many cells side by side, each in one SIMD lane with its own speed and depth. The lanes
// step through the same angles, so they all meet the last tooth's surface the same number of steps
// later, and one row of memory holds that surface for them all.
//
// Each lane does the same float operations as plain.stet, in the same order, so it gets the same
// bits. Change the two together.
part proofs/batch

import masks
import ./job { Axis, Job, Millimeters, Rpm }
import ./mechanics { Coast, Contact, Oscillator, Response, Setting, Sweep }
import ./model { Vibration }
import ./tooth

// A row of lanes fills one AVX-512 vector. Each step waits for the one before it, so it takes two
// rows to keep a core busy: one row's modes move while the other's teeth are still cutting.
const row_lanes = 16
const rows = 2
pub const lanes = rows * row_lanes

pub type Lane = Int where 0 <= it < lanes
type RowIndex = Int where 0 <= it < rows
type RowLane = Int where 0 <= it < row_lanes
type Row = [F32; row_lanes]

const zeros: Row = [F32(0); row_lanes]

// A sum of positions starts here, since adding -0 to a float changes nothing, not even a zero's
// sign.
const empty_sum: Row = [F32(-0.0); row_lanes]

// One vibration mode, in a row of lanes. See mechanics.Oscillator.
data ModeRow {
  position: Row = zeros,
  motion: Row = zeros,
  push: Row = zeros,
  pull: Row = zeros,
  drag: Row = zeros,
  position_from_position: Row = zeros,
  position_from_motion: Row = zeros,
  motion_from_position: Row = zeros,
  motion_from_motion: Row = zeros,
}

type ModeRows = [ModeRow; rows]

// How each axis's modes respond at one speed.
data Responses { rpm: Rpm, x: List<Response>, y: List<Response> }

spec fn are_responses(responses: [Response], axis: Axis, job: Job, sweep: Sweep, rpm: Rpm) -> Bool {
  modes = job.spindle.modes.filter(mode => mode.axis == axis)
  responses.size == modes.size
    and every i, mode in modes { identical(responses[i], Response(job, sweep, mode, rpm)) }
}

spec fn Responses.are_for(self, job: Job, sweep: Sweep) -> Bool {
  are_responses(@x, :x, job, sweep, @rpm) and are_responses(@y, :y, job, sweep, @rpm)
}

fn responses_along(axis: Axis, job: Job, sweep: Sweep, rpm: Rpm) -> List<Response> {
  claim are_responses(result, axis, job, sweep, rpm)

  job.spindle.modes.filter(mode => mode.axis == axis).map(mode => Response(job, sweep, mode, rpm))
}

fn Responses.new(job: Job, sweep: Sweep, rpm: Rpm) -> Responses {
  Responses {
    rpm,
    x: responses_along(:x, job, sweep, rpm),
    y: responses_along(:y, job, sweep, rpm),
  }
}

pub type Batch {
  x_modes: List<ModeRows>,
  y_modes: List<ModeRows>,
  surface: List<[Row; rows]>,
  // Each lane has its own window: its squared chip errors so far, the sum at which to report it
  // early, and the passes that it still has to run.
  pub readonly squares: [F64; lanes] = [0.0; lanes],
  alarms: [F64; lanes] = [0.0; lanes],
  pub readonly passes_left: [Int; lanes] = [0; lanes],
  // For the cut that was started last, since the next one is usually at the same speed.
  responses: Responses? = none,
}

spec fn Batch.cut_at(self, row: RowIndex, k: RowLane) -> model.Cut {
  model.Cut {
    x: lane_modes(@x_modes, row, k),
    y: lane_modes(@y_modes, row, k),
    surface: lane_surface(@surface, row, k),
  }
}

// The cut that a lane holds.
pub spec fn Batch.cut(self, lane: Lane) -> model.Cut { @cut_at(lane / row_lanes, lane % row_lanes) }

// The batch has room for this job's modes and this sweep's contacts, and its saved responses are
// theirs.
pub spec fn Batch.is_for(self, job: Job, sweep: Sweep) -> Bool {
  @x_modes.size == job.spindle.modes.count(mode => mode.axis == :x)
    and @y_modes.size == job.spindle.modes.count(mode => mode.axis == :y)
    and @surface.size == sweep.contacts.size
    and if @responses is some(responses) { responses.are_for(job, sweep) }
}

// A lane stays at rest until it's started.
pub fn Batch.new(job: Job, sweep: Sweep) -> Batch {
  claim result.is_for(job, sweep)

  modes = job.spindle.modes
  Batch {
    x_modes: List.filled(modes.count(mode => mode.axis == :x), [ModeRow {}; rows]),
    y_modes: List.filled(modes.count(mode => mode.axis == :y), [ModeRow {}; rows]),
    surface: List.filled(sweep.contacts.size, [zeros; rows]),
  }
}

fn ModeRow.start(edit self, k: Int, oscillator: Oscillator, position: F32) {
  require 0 <= k < row_lanes

  claim identical(@lane(k), Vibration { oscillator, position, motion: 0.0 })
  claim every other in 0..row_lanes {
    if other != k { identical(@lane(other), (old self).lane(other)) }
  }

  @position[k] = position
  @motion[k] = 0.0
  @push[k] = oscillator.push
  @pull[k] = oscillator.pull
  @drag[k] = oscillator.drag
  @position_from_position[k] = oscillator.coast.position_from_position
  @position_from_motion[k] = oscillator.coast.position_from_motion
  @motion_from_position[k] = oscillator.coast.motion_from_position
  @motion_from_motion[k] = oscillator.coast.motion_from_motion
}

fn start_modes(
  edit modes: [ModeRows],
  row: RowIndex,
  k: RowLane,
  responses: [Response],
  depth: Millimeters,
  tap: F32,
) {
  proved require responses.size == modes.size

  claim identical(
    lane_modes(modes, row, k),
    responses.map(response => Vibration {
      oscillator: response.at_depth(depth),
      position: tap,
      motion: 0.0,
    }),
  )
  claim every r in 0..rows {
    every other in 0..row_lanes {
      if r != row or other != k {
        identical(lane_modes(modes, r, other), lane_modes(old modes, r, other))
      }
    }
  }

  for i, edit mode in modes { mode[row].start(k, responses[i].at_depth(depth), tap) }
}

// Starts a new cut in one lane, and leaves the others as they are.
pub fn Batch.start(edit self, job: Job, sweep: Sweep, lane: Lane, setting: Setting) {
  proved require @is_for(job, sweep)

  // The lane keeps nothing of its last cut.
  claim identical(@cut(lane), model.start(job, sweep, setting))
  claim every other in 0..lanes {
    if other != lane { identical(@cut(other), (old self).cut(other)) }
  }

  claim @is_for(job, sweep)

  if @responses?.rpm != setting.rpm { @responses = Responses(job, sweep, setting.rpm) }
  responses = @responses else panic("they were just worked out")
  (row, k) = (lane / row_lanes, lane % row_lanes)
  start_modes(edit @x_modes, row, k, responses.x, setting.depth, sweep.tap)
  start_modes(edit @y_modes, row, k, responses.y, setting.depth, sweep.tap)
  for edit surface in @surface { surface[row][k] = 0.0 }
}

// Starts a lane's next window. `run_pass` reports the lane early if its ripple passes `ceiling`.
pub fn Batch.open_window(edit self, sweep: Sweep, lane: Lane, ceiling: F64) {
  @squares[lane] = 0.0
  @alarms[lane] = sweep.squares_for(ceiling)
  @passes_left[lane] = sweep.pace.passes_per_window
}

// Moves a mode by a step. Its position is passed apart, since the caller may hold it in registers.
inline fn ModeRow.step(edit self, edit position: Row, force: Row) {
  claim every k in 0..row_lanes {
    identical(@held_lane(k, position), (old self).held_lane(k, old position).stepped(force[k]))
  }

  var motion = @motion
  for k in 0..row_lanes {
    resistance = @pull[k].mul_add(position[k], @drag[k] * motion[k])
    motion[k] = @push[k].mul_add(force[k], motion[k] - resistance)
    position[k] += motion[k]
  }

  @motion = motion
}

inline fn ModeRow.coast(edit self) {
  claim every k in 0..row_lanes { identical(@lane(k), (old self).lane(k).coasted()) }

  for k in 0..row_lanes {
    (position, motion) = (@position[k], @motion[k])
    @position[k] = @position_from_position[k] * position + @position_from_motion[k] * motion
    @motion[k] = @motion_from_position[k] * position + @motion_from_motion[k] * motion
  }
}

// A pass holds the positions of each axis's first n modes in registers. The rest stay in memory.
//
// Held rows are only copied a lane at a time, in loops with no guards. Otherwise the compiler gives
// them a place on the stack too, and every step stores them there.
inline fn hold<n>(modes: [ModeRows], row: RowIndex, edit held: [Row; n]) {
  require modes.size >= n

  claim every k in 0..row_lanes {
    identical(held_modes(modes, row, k, held), lane_modes(modes, row, k))
  }

  for i in 0..n {
    for k in 0..row_lanes { held[i][k] = modes[i][row].position[k] }
  }
}

inline fn release<n>(edit modes: [ModeRows], row: RowIndex, held: [Row; n]) {
  require modes.size >= n

  claim every k in 0..row_lanes {
    identical(lane_modes(modes, row, k), held_modes(old modes, row, k, held))
  }

  claim keeps_other_row(old modes, modes, row)

  for i in 0..n {
    for k in 0..row_lanes { modes[i][row].position[k] = held[i][k] }
  }
}

inline fn displacement(modes: [ModeRows], row: RowIndex) -> Row {
  claim every k in 0..row_lanes {
    identical(result[k], model.displacement(lane_modes(modes, row, k)))
  }

  var total = empty_sum
  for i, mode in modes {
    invariant every k in 0..row_lanes {
      identical(total[k], model.add_positions(-0.0, lane_modes(modes, row, k), i))
    }

    for k in 0..row_lanes { total[k] += mode[row].position[k] }
  }

  total
}

// Moves an axis's first n modes by a step, and returns the sum of their positions.
inline fn step_held<n>(
  edit modes: [ModeRows],
  row: RowIndex,
  edit held: [Row; n],
  force: Row,
) -> Row {
  require modes.size >= n

  claim has_stepped_held(old modes, modes, row, old held, held, force, n)
  claim is_held_sum(result, old modes, row, old held, force, n)

  var total = empty_sum
  for i in 0..n {
    invariant has_stepped_held(old modes, modes, row, old held, held, force, i)
    invariant is_held_sum(total, old modes, row, old held, force, i)

    modes[i][row].step(edit held[i], force)
    spec before = total
    for k in 0..row_lanes {
      total[k] = if i == 0 { held[i][k] } else { total[k] + held[i][k] }
    }

    prove every k in 0..row_lanes { identical(total[k], before[k] + held[i][k]) }
    prove every k in 0..row_lanes {
      identical(
        held[i][k],
        model.stepped(held_modes(old modes, row, k, old held), force[k])[i].position,
      )
    }
  }

  total
}

// Moves the modes that aren't held, and adds their positions to `totals`.
inline fn step_rest(edit modes: [ModeRows], forces: [Row; rows], edit totals: [Row; rows]) {
  claim every i, mode in modes { has_stepped((old modes)[i], mode, forces) }
  claim is_rest_sum(totals, old totals, old modes, forces, modes.size)

  for i, edit mode in modes {
    invariant every done in 0..i { has_stepped((old modes)[done], modes[done], forces) }
    invariant is_rest_sum(totals, old totals, old modes, forces, i)

    step_stored(edit mode, forces, edit totals)
  }
}

inline fn step_stored(edit mode: ModeRows, forces: [Row; rows], edit totals: [Row; rows]) {
  claim has_stepped(old mode, mode, forces)
  claim every row in 0..rows {
    every k in 0..row_lanes {
      identical(totals[row][k], (old totals)[row][k] + mode[row].position[k])
    }
  }

  for row in 0..rows {
    var position = mode[row].position
    mode[row].step(edit position, forces[row])
    mode[row].position = position
    for k in 0..row_lanes { totals[row][k] += position[k] }
  }
}

// Lets one tooth cut, and adds its force and its chip's squared error to the totals.
inline fn cut(
  contact: Contact,
  x: [Row; rows],
  y: [Row; rows],
  edit surface: [Row; rows],
  edit force_x: [Row; rows],
  edit force_y: [Row; rows],
  edit squares: [Row; rows],
) {
  spec before = Teeth {
    surface: old surface,
    force_x: old force_x,
    force_y: old force_y,
    squares: old squares,
  }

  claim has_bitten(contact, x, y, before, Teeth { surface, force_x, force_y, squares }, rows, 0)

  for row in 0..rows {
    invariant has_bitten(
      contact,
      x,
      y,
      before,
      Teeth { surface, force_x, force_y, squares },
      row,
      0,
    )

    var left = surface[row]
    for k in 0..row_lanes {
      invariant has_bitten(
        contact,
        x,
        y,
        before,
        Teeth {
          surface: if row == 0 { [left, surface[1]] } else { [surface[0], left] },
          force_x,
          force_y,
          squares,
        },
        row,
        k,
      )

      reach = x[row][k].mul_add(contact.sine, y[row][k] * contact.cosine)
      bite = tooth.bite(contact, reach, left[k], force_x[row][k], force_y[row][k])
      (left[k], force_x[row][k], force_y[row][k]) = (bite.surface, bite.force_x, bite.force_y)
      error = (bite.chip - contact.sine) * contact.sine
      squares[row][k] = error.mul_add(error, squares[row][k])
    }

    surface[row] = left
  }
}

// This is `run_pass`, for a machine with at least n modes on each axis.
simd fn Batch.run_pass_holding<n>(edit self, sweep: Sweep) -> u32 {
  contacts = sweep.contacts[..]
  edit surfaces = @surface[..contacts.size]
  edit x_modes = @x_modes[..]
  edit y_modes = @y_modes[..]
  if x_modes.size < n or y_modes.size < n { panic("a pass only holds modes that there are") }

  steps_per_pass = sweep.pace.steps_per_pass
  var x_held = [[zeros; n]; rows], y_held = [[zeros; n]; rows]
  var x = [zeros; rows], y = [zeros; rows], squares = [zeros; rows]
  for row in 0..rows {
    hold(x_modes, row, edit x_held[row])
    hold(y_modes, row, edit y_held[row])
    x[row] = displacement(x_modes, row)
    y[row] = displacement(y_modes, row)
  }

  for step in 0..sweep.busy_steps() {
    var force_x = [zeros; rows], force_y = [zeros; rows]
    cut(contacts[step], x, y, edit surfaces[step], edit force_x, edit force_y, edit squares)
    var at = step + steps_per_pass
    while at < contacts.size {
      cut(contacts[at], x, y, edit surfaces[at], edit force_x, edit force_y, edit squares)
      at += steps_per_pass
    }

    // The next cut needs them in this order: a row at a time, and y before x.
    for row in 0..rows {
      y[row] = step_held(edit y_modes, row, edit y_held[row], force_y[row])
      x[row] = step_held(edit x_modes, row, edit x_held[row], force_x[row])
    }

    step_rest(edit y_modes[n..], force_y, edit y)
    step_rest(edit x_modes[n..], force_x, edit x)
  }

  for row in 0..rows {
    release(edit x_modes, row, x_held[row])
    release(edit y_modes, row, y_held[row])
  }

  for row in 0..rows {
    for edit mode in x_modes { mode[row].coast() }
    for edit mode in y_modes { mode[row].coast() }
    for k in 0..row_lanes { @squares[row * row_lanes + k] += F64(squares[row][k].abs()) }
  }

  for k in 0..lanes { @passes_left[k] -= Int(@passes_left[k] > 0) }
  masks.bitmask_x32(k => @passes_left[k] == 0) | ~masks.bitmask_x32(k => @squares[k] <= @alarms[k])
}

// Runs every lane for a pass. Returns a bit for each lane whose window is over, or whose ripple has
// reached its ceiling or overflowed.
pub fn Batch.run_pass(edit self, sweep: Sweep) -> u32 {
  // Four modes on each axis take half of AVX-512's registers, and a step needs the rest.
  match min(@x_modes.size, @y_modes.size) {
    0 => @run_pass_holding<0>(sweep)
    1 => @run_pass_holding<1>(sweep)
    2 => @run_pass_holding<2>(sweep)
    3 => @run_pass_holding<3>(sweep)
    else => @run_pass_holding<4>(sweep)
  }
}
