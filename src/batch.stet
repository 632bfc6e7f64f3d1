// Simulates many cells side by side, each in one SIMD lane with its own speed and depth. The lanes
// step through the same angles, so they all meet the last tooth's surface the same number of steps
// later, and one row of memory holds that surface for them all.
//
// Each lane does the same float operations as plain.stet, in the same order, so it gets the same
// bits. Both are proved to follow model.stet, so change the three together. To read this file
// without its proofs, run `stet doc src/batch.stet --code`.
part proofs/batch

import masks
import ./job { Axis, Job, Millimeters, Rpm }
import ./mechanics { Coast, Contact, Count, Oscillator, Response, Setting, Sweep }
import ./model { Vibration }
import ./tooth

// A row of lanes fills one AVX-512 vector. Each step waits for the one before it, so it takes two
// rows to keep a core busy: one row's modes move while the other's teeth are still cutting.
const row_lanes = 16
const rows = 2
pub const lanes = rows * row_lanes

pub type Lane = Int where 0 <= it < lanes
type RowIndex = Int where 0 <= it < rows
type RowLane = Int where 0 <= it < row_lanes
type Row = [F32; row_lanes]

const zeros: Row = [F32(0); row_lanes]

// A sum of positions starts here, since adding -0 to a float changes nothing, not even a zero's
// sign.
const empty_sum: Row = [F32(-0.0); row_lanes]

// One vibration mode, in a row of lanes. See mechanics.Oscillator.
data ModeRow {
  position: Row = zeros,
  motion: Row = zeros,
  push: Row = zeros,
  pull: Row = zeros,
  drag: Row = zeros,
  position_from_position: Row = zeros,
  position_from_motion: Row = zeros,
  motion_from_position: Row = zeros,
  motion_from_motion: Row = zeros,
}

type ModeRows = [ModeRow; rows]

// How each axis's modes respond at one speed.
data Responses { rpm: Rpm, x: List<Response>, y: List<Response> }

spec fn are_responses(responses: [Response], axis: Axis, job: Job, sweep: Sweep, rpm: Rpm) -> Bool {
  modes = job.spindle.modes.filter(mode => mode.axis == axis)
  responses.size == modes.size
    and every i, mode in modes { identical(responses[i], Response(job, sweep, mode, rpm)) }
}

spec fn Responses.are_for(self, job: Job, sweep: Sweep) -> Bool {
  are_responses(@x, :x, job, sweep, @rpm) and are_responses(@y, :y, job, sweep, @rpm)
}

fn responses_along(axis: Axis, job: Job, sweep: Sweep, rpm: Rpm) -> List<Response> {
  claim are_responses(result, axis, job, sweep, rpm)

  job.spindle.modes.filter(mode => mode.axis == axis).map(mode => Response(job, sweep, mode, rpm))
}

fn Responses.new(job: Job, sweep: Sweep, rpm: Rpm) -> Responses {
  Responses {
    rpm,
    x: responses_along(:x, job, sweep, rpm),
    y: responses_along(:y, job, sweep, rpm),
  }
}

pub type Batch {
  x_modes: List<ModeRows>,
  y_modes: List<ModeRows>,
  surface: List<[Row; rows]>,
  // Each lane has its own window: its squared chip errors so far, the sum at which to report it
  // early, and the passes that it still has to run.
  pub readonly squares: [F64; lanes] = [0.0; lanes],
  alarms: [F64; lanes] = [0.0; lanes],
  pub readonly passes_left: [Int; lanes] = [0; lanes],
  // For the cut that was started last, since the next one is usually at the same speed.
  responses: Responses? = none,
}

spec fn Batch.cut_at(self, row: RowIndex, k: RowLane) -> model.Cut {
  model.Cut {
    x: lane_modes(@x_modes, row, k),
    y: lane_modes(@y_modes, row, k),
    surface: lane_surface(@surface, row, k),
  }
}

// The cut that a lane holds.
pub spec fn Batch.cut(self, lane: Lane) -> model.Cut { @cut_at(lane / row_lanes, lane % row_lanes) }

pub spec fn Batch.window(self, lane: Lane) -> model.Window {
  model.Window { cut: @cut(lane), squares: @squares[lane] }
}

// Every lane but this one is as it was.
pub spec fn Batch.keeps_others(self, before: Batch, lane: Lane) -> Bool {
  every other in 0..lanes {
    if other != lane {
      identical(@window(other), before.window(other))
        and @passes_left[other] == before.passes_left[other]
    }
  }
}

// Every lane has run the model's pass, and has one less to go if its window was open.
pub spec fn Batch.is_pass_after(self, before: Batch, sweep: Sweep) -> Bool {
  every lane in 0..lanes {
    identical(@window(lane), before.window(lane).passed(sweep))
      and @passes_left[lane] == before.passes_left[lane] - Int(before.passes_left[lane] > 0)
  }
}

// Whether a set of lanes, with a bit for each, has this one.
pub spec fn has_lane(set: u32, lane: Lane) -> Bool { (set >> lane) & 1 == 1 }

// The set has every lane whose window is over.
pub spec fn Batch.has_ended_lanes(self, set: u32) -> Bool {
  every lane in 0..lanes {
    if @passes_left[lane] == 0 { has_lane(set, lane) }
  }
}

// The batch has room for this job's modes and this sweep's contacts, and its saved responses are
// theirs.
pub spec fn Batch.is_for(self, job: Job, sweep: Sweep) -> Bool {
  @x_modes.size == job.spindle.modes.count(mode => mode.axis == :x)
    and @y_modes.size == job.spindle.modes.count(mode => mode.axis == :y)
    and @surface.size == sweep.contacts.size
    and if @responses is some(responses) { responses.are_for(job, sweep) }
}

// A lane stays at rest until it's started.
pub fn Batch.new(job: Job, sweep: Sweep) -> Batch {
  claim result.is_for(job, sweep)

  modes = job.spindle.modes
  Batch {
    x_modes: List.filled(modes.count(mode => mode.axis == :x), [ModeRow {}; rows]),
    y_modes: List.filled(modes.count(mode => mode.axis == :y), [ModeRow {}; rows]),
    surface: List.filled(sweep.contacts.size, [zeros; rows]),
  }
}

fn ModeRow.start(edit self, k: Int, oscillator: Oscillator, position: F32) {
  require 0 <= k < row_lanes

  claim identical(@lane(k), Vibration { oscillator, position, motion: 0.0 })
  claim every other in 0..row_lanes {
    if other != k { identical(@lane(other), (old self).lane(other)) }
  }

  @position[k] = position
  @motion[k] = 0.0
  @push[k] = oscillator.push
  @pull[k] = oscillator.pull
  @drag[k] = oscillator.drag
  @position_from_position[k] = oscillator.coast.position_from_position
  @position_from_motion[k] = oscillator.coast.position_from_motion
  @motion_from_position[k] = oscillator.coast.motion_from_position
  @motion_from_motion[k] = oscillator.coast.motion_from_motion
}

fn start_modes(
  edit modes: [ModeRows],
  row: RowIndex,
  k: RowLane,
  responses: [Response],
  depth: Millimeters,
  tap: F32,
) {
  proved require responses.size == modes.size

  claim identical(
    lane_modes(modes, row, k),
    responses.map(response => Vibration {
      oscillator: response.at_depth(depth),
      position: tap,
      motion: 0.0,
    }),
  )
  claim every r in 0..rows, other in 0..row_lanes {
    if r != row or other != k {
      identical(lane_modes(modes, r, other), lane_modes(old modes, r, other))
    }
  }

  for i, edit mode in modes { mode[row].start(k, responses[i].at_depth(depth), tap) }
}

// Starts a new cut in one lane, and leaves the others as they are.
pub fn Batch.start(edit self, job: Job, sweep: Sweep, lane: Lane, setting: Setting) {
  proved require @is_for(job, sweep)

  // The lane keeps nothing of its last cut.
  claim identical(@cut(lane), model.start(job, sweep, setting))
  claim @keeps_others(old self, lane)

  claim @is_for(job, sweep)

  if @responses?.rpm != setting.rpm { @responses = Responses(job, sweep, setting.rpm) }
  responses = @responses else panic("they were just worked out")
  (row, k) = (lane / row_lanes, lane % row_lanes)
  start_modes(edit @x_modes, row, k, responses.x, setting.depth, sweep.tap)
  start_modes(edit @y_modes, row, k, responses.y, setting.depth, sweep.tap)
  for edit surface in @surface { surface[row][k] = 0.0 }
}

// Starts a lane's next window. `run_pass` reports the lane early if its ripple passes `ceiling`.
pub fn Batch.open_window(edit self, sweep: Sweep, lane: Lane, ceiling: F64) {
  claim identical(@window(lane), model.Window { cut: (old self).cut(lane), squares: 0.0 })
  claim @passes_left[lane] == sweep.pace.passes_per_window
  claim @keeps_others(old self, lane)

  @squares[lane] = 0.0
  @alarms[lane] = sweep.squares_for(ceiling)
  @passes_left[lane] = sweep.pace.passes_per_window
}

// Moves a mode by a step. Its position is passed apart, since the caller may hold it in registers.
inline fn ModeRow.step(edit self, edit position: Row, force: Row) {
  claim every k in 0..row_lanes {
    identical(@held_lane(k, position), (old self).held_lane(k, old position).stepped(force[k]))
  }

  var motion = @motion
  for k in 0..row_lanes {
    resistance = @pull[k].mul_add(position[k], @drag[k] * motion[k])
    motion[k] = @push[k].mul_add(force[k], motion[k] - resistance)
    position[k] += motion[k]
  }

  @motion = motion
}

inline fn ModeRow.coast(edit self) {
  claim every k in 0..row_lanes { identical(@lane(k), (old self).lane(k).coasted()) }

  for k in 0..row_lanes {
    (position, motion) = (@position[k], @motion[k])
    @position[k] = @position_from_position[k] * position + @position_from_motion[k] * motion
    @motion[k] = @motion_from_position[k] * position + @motion_from_motion[k] * motion
  }
}

// A pass holds the positions of each axis's first n modes in registers. The rest stay in memory.
//
// Held rows are only copied a lane at a time, in loops with no guards. Otherwise the compiler gives
// them a place on the stack too, and every step stores them there.
inline fn hold<n>(modes: [ModeRows], row: RowIndex, edit held: [Row; n]) {
  require modes.size >= n

  claim every k in 0..row_lanes {
    identical(held_modes(modes, row, k, held), lane_modes(modes, row, k))
  }

  for i in 0..n {
    for k in 0..row_lanes { held[i][k] = modes[i][row].position[k] }
  }
}

inline fn release<n>(edit modes: [ModeRows], row: RowIndex, held: [Row; n]) {
  require modes.size >= n

  claim every k in 0..row_lanes {
    identical(lane_modes(modes, row, k), held_modes(old modes, row, k, held))
  }

  claim keeps_other_row(old modes, modes, row)

  for i in 0..n {
    for k in 0..row_lanes { modes[i][row].position[k] = held[i][k] }
  }
}

inline fn displacement(modes: [ModeRows], row: RowIndex) -> Row {
  claim every k in 0..row_lanes {
    identical(result[k], model.displacement(lane_modes(modes, row, k)))
  }

  var total = empty_sum
  for i, mode in modes {
    invariant every k in 0..row_lanes {
      identical(total[k], model.add_positions(-0.0, lane_modes(modes, row, k), i))
    }

    for k in 0..row_lanes { total[k] += mode[row].position[k] }
  }

  total
}

// Moves an axis's first n modes by a step, and returns the sum of their positions.
inline fn step_held<n>(
  edit modes: [ModeRows],
  row: RowIndex,
  edit held: [Row; n],
  force: Row,
) -> Row {
  require modes.size >= n

  claim has_stepped_held(old modes, modes, row, old held, held, force, n)
  claim is_held_sum(result, old modes, row, old held, force, n)

  var total = empty_sum
  for i in 0..n {
    // The first i modes have moved, and are in the total.
    invariant has_stepped_held(old modes, modes, row, old held, held, force, i)
    invariant is_held_sum(total, old modes, row, old held, force, i)

    modes[i][row].step(edit held[i], force)
    spec before = total
    for k in 0..row_lanes {
      total[k] = if i == 0 { held[i][k] } else { total[k] + held[i][k] }
    }

    prove every k in 0..row_lanes { identical(total[k], before[k] + held[i][k]) }
    prove every k in 0..row_lanes {
      identical(
        held[i][k],
        model.stepped(held_modes(old modes, row, k, old held), force[k])[i].position,
      )
    }
  }

  total
}

// Moves the modes that aren't held, and adds their positions to `totals`.
inline fn step_rest(edit modes: [ModeRows], forces: [Row; rows], edit totals: [Row; rows]) {
  claim every i, mode in modes { has_stepped((old modes)[i], mode, forces) }
  claim is_rest_sum(totals, old totals, old modes, forces, modes.size)

  for edit mode in modes { step_stored(edit mode, forces, edit totals) }
}

// Moves one of them, in both rows.
inline fn step_stored(edit mode: ModeRows, forces: [Row; rows], edit totals: [Row; rows]) {
  claim has_stepped(old mode, mode, forces)
  claim every row in 0..rows, k in 0..row_lanes {
    identical(totals[row][k], (old totals)[row][k] + mode[row].position[k])
  }

  for row in 0..rows {
    var position = mode[row].position
    mode[row].step(edit position, forces[row])
    mode[row].position = position
    for k in 0..row_lanes { totals[row][k] += position[k] }
  }
}

// Lets one tooth cut, and adds its force and its chip's squared error to the totals.
inline fn cut(
  contact: Contact,
  x: [Row; rows],
  y: [Row; rows],
  edit surface: [Row; rows],
  edit force_x: [Row; rows],
  edit force_y: [Row; rows],
  edit squares: [Row; rows],
) {
  spec before = Teeth {
    surface: old surface,
    force_x: old force_x,
    force_y: old force_y,
    squares: old squares,
  }

  claim has_bitten(contact, x, y, before, Teeth { surface, force_x, force_y, squares }, rows, 0)

  for row in 0..rows {
    spec at_row = Teeth { surface, force_x, force_y, squares }

    invariant has_bitten(contact, x, y, before, at_row, row, 0)

    var left = surface[row]
    for k in 0..row_lanes {
      spec so_far = if row == 0 { [left, surface[1]] } else { [surface[0], left] }
      spec at_lane = Teeth { surface: so_far, force_x, force_y, squares }

      invariant has_bitten(contact, x, y, before, at_lane, row, k)

      reach = x[row][k].mul_add(contact.sine, y[row][k] * contact.cosine)
      bite = tooth.bite(contact, reach, left[k], force_x[row][k], force_y[row][k])
      (left[k], force_x[row][k], force_y[row][k]) = (bite.surface, bite.force_x, bite.force_y)
      error = (bite.chip - contact.sine) * contact.sine
      squares[row][k] = error.mul_add(error, squares[row][k])
    }

    surface[row] = left
  }
}

// Lets every tooth that's in the metal at this step cut.
inline fn cut_all(
  contacts: [Contact],
  spacing: Count,
  step: Int,
  x: [Row; rows],
  y: [Row; rows],
  edit surfaces: [[Row; rows]],
  edit force_x: [Row; rows],
  edit force_y: [Row; rows],
  edit squares: [Row; rows],
) {
  proved require 0 <= step < contacts.size, surfaces.size == contacts.size

  spec before = Work {
    surfaces: old surfaces,
    force_x: old force_x,
    force_y: old force_y,
    squares: old squares,
  }

  claim every row in 0..rows, k in 0..row_lanes {
    identical(
      Work { surfaces, force_x, force_y, squares }.lane(row, k),
      before.finished(contacts, spacing, step, x, y, row, k),
    )
  }

  cut(contacts[step], x, y, edit surfaces[step], edit force_x, edit force_y, edit squares)

  var at = step + spacing
  while at < contacts.size {
    invariant every row in 0..rows, k in 0..row_lanes {
      identical(
        Work { surfaces, force_x, force_y, squares }.finished(contacts, spacing, at, x, y, row, k),
        before.finished(contacts, spacing, step, x, y, row, k),
      )
    }

    spec so_far = Work { surfaces, force_x, force_y, squares }
    cut(contacts[at], x, y, edit surfaces[at], edit force_x, edit force_y, edit squares)
    spec after = Work { surfaces, force_x, force_y, squares }
    proof tooth_cuts_on(contacts, spacing, at, x, y, so_far, after)
    at += spacing
  }
}

// Moves every mode by a step, and leaves the cutter's new displacement in `x` and `y`.
inline fn step_all<n>(
  edit x_modes: [ModeRows],
  edit y_modes: [ModeRows],
  edit x_held: [[Row; n]; rows],
  edit y_held: [[Row; n]; rows],
  force_x: [Row; rows],
  force_y: [Row; rows],
  edit x: [Row; rows],
  edit y: [Row; rows],
) {
  require x_modes.size >= n, y_modes.size >= n

  claim has_axis_stepped(old x_modes, x_modes, old x_held, x_held, force_x, x)
  claim has_axis_stepped(old y_modes, y_modes, old y_held, y_held, force_y, y)

  // The next cut needs them in this order: a row at a time, and y before x.
  for row in 0..rows {
    invariant has_stepped_rows(old x_modes, x_modes, old x_held, x_held, force_x, x, row)
    invariant has_stepped_rows(old y_modes, y_modes, old y_held, y_held, force_y, y, row)

    y[row] = step_held(edit y_modes, row, edit y_held[row], force_y[row])
    x[row] = step_held(edit x_modes, row, edit x_held[row], force_x[row])
  }

  spec (x_midway, y_midway, x_part, y_part) = (x_modes, y_modes, x, y)
  step_rest(edit y_modes[n..], force_y, edit y)
  step_rest(edit x_modes[n..], force_x, edit x)
  proof rest_completes_step(old x_modes, x_midway, x_modes, old x_held, x_held, force_x, x_part, x)
  proof rest_completes_step(old y_modes, y_midway, y_modes, old y_held, y_held, force_y, y_part, y)
}

// Runs the steps of a pass that have a tooth in the metal, and returns their squared chip errors.
inline fn run_busy_steps<n>(
  sweep: Sweep,
  edit x_modes: [ModeRows],
  edit y_modes: [ModeRows],
  edit surfaces: [[Row; rows]],
) -> [Row; rows] {
  require x_modes.size >= n, y_modes.size >= n, surfaces.size == sweep.contacts.size

  spec start = Rows { x_modes: old x_modes, y_modes: old y_modes, surfaces: old surfaces }
  claim every row in 0..rows, k in 0..row_lanes {
    identical(
      model.Pass { cut: Rows { x_modes, y_modes, surfaces }.lane(row, k), squares: result[row][k] },
      model.after_steps(sweep, start.lane(row, k), sweep.busy_steps()),
    )
  }

  contacts = sweep.contacts[..]
  steps_per_pass = sweep.pace.steps_per_pass
  var x_held = [[zeros; n]; rows], y_held = [[zeros; n]; rows]
  var x = [zeros; rows], y = [zeros; rows], squares = [zeros; rows]
  for row in 0..rows {
    invariant is_holding(x_modes, x_held, x, row) and is_holding(y_modes, y_held, y, row)

    hold(x_modes, row, edit x_held[row])
    hold(y_modes, row, edit y_held[row])
    x[row] = displacement(x_modes, row)
    y[row] = displacement(y_modes, row)
  }

  for step in 0..sweep.busy_steps() {
    invariant every row in 0..rows, k in 0..row_lanes {
      cut = Rows { x_modes, y_modes, surfaces }.held_lane(row, k, x_held[row], y_held[row])
      identical(
        model.Pass { cut, squares: squares[row][k] },
        model.after_steps(sweep, start.lane(row, k), step),
      )
        and identical(x[row][k], model.displacement(cut.x))
        and identical(y[row][k], model.displacement(cut.y))
    }

    var force_x = [zeros; rows], force_y = [zeros; rows]
    cut_all(
      contacts,
      steps_per_pass,
      step,
      x,
      y,
      edit surfaces,
      edit force_x,
      edit force_y,
      edit squares,
    )
    step_all(edit x_modes, edit y_modes, edit x_held, edit y_held, force_x, force_y, edit x, edit y)
  }

  spec (x_last, y_last) = (x_modes, y_modes)
  for row in 0..rows {
    invariant has_released(x_last, x_modes, x_held, row)
      and has_released(y_last, y_modes, y_held, row)

    release(edit x_modes, row, x_held[row])
    release(edit y_modes, row, y_held[row])
  }

  squares
}

// Moves an axis's modes through all of a pass's idle steps.
inline fn coast(edit modes: [ModeRows]) {
  claim every row in 0..rows, k in 0..row_lanes {
    identical(lane_modes(modes, row, k), model.coasted(lane_modes(old modes, row, k)))
  }

  for i, edit mode in modes {
    invariant every done in 0..i, row in 0..rows, k in 0..row_lanes {
      identical(modes[done][row].lane(k), (old modes)[done][row].lane(k).coasted())
    }

    for row in 0..rows { mode[row].coast() }
  }
}

// Adds a pass's squared chip errors to each lane's window.
inline fn add_squares(edit totals: [F64; lanes], squares: [Row; rows]) {
  claim every lane in 0..lanes {
    identical(
      totals[lane],
      (old totals)[lane] + F64(squares[lane / row_lanes][lane % row_lanes].abs()),
    )
  }

  for row in 0..rows {
    for k in 0..row_lanes { totals[row * row_lanes + k] += F64(squares[row][k].abs()) }
  }
}

// This is `run_pass`, for a machine with at least n modes on each axis.
simd fn Batch.run_pass_holding<n>(edit self, sweep: Sweep) -> u32 {
  proved require @surface.size == sweep.contacts.size

  claim @is_pass_after(old self, sweep) and @has_ended_lanes(result)

  edit surfaces = @surface[..sweep.contacts.size]
  edit x_modes = @x_modes[..]
  edit y_modes = @y_modes[..]
  if x_modes.size < n or y_modes.size < n { panic("a pass only holds modes that there are") }

  squares = run_busy_steps<n>(sweep, edit x_modes, edit y_modes, edit surfaces)
  coast(edit x_modes)
  coast(edit y_modes)
  add_squares(edit @squares, squares)

  for k in 0..lanes { @passes_left[k] -= Int(@passes_left[k] > 0) }
  masks.bitmask_x32(k => @passes_left[k] == 0) | ~masks.bitmask_x32(k => @squares[k] <= @alarms[k])
}

// Runs every lane for a pass. Returns a bit for each lane whose window is over, or whose ripple has
// reached its ceiling or overflowed.
pub fn Batch.run_pass(edit self, sweep: Sweep) -> u32 {
  proved require @surface.size == sweep.contacts.size

  claim @is_pass_after(old self, sweep) and @has_ended_lanes(result)

  // Four modes on each axis take half of AVX-512's registers, and a step needs the rest.
  match min(@x_modes.size, @y_modes.size) {
    0 => @run_pass_holding<0>(sweep)
    1 => @run_pass_holding<1>(sweep)
    2 => @run_pass_holding<2>(sweep)
    3 => @run_pass_holding<3>(sweep)
    else => @run_pass_holding<4>(sweep)
  }
}
