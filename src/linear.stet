// Decides whether a cut is smooth in the linear theory, where the teeth never leave the metal.
//
// Take a vibration whose last tooth pass was z times its present one. Its chip is then 1 - z times
// the tooth's reach, with no delay, so a tooth pass multiplies the modes' state by some matrix
// M(z). There is such a vibration wherever det(I - z M(z)) is zero, and it grows if that z is
// inside the unit circle. So no vibration has to be waited for, and none is too faint to be found.
import math { tau }
import ./complex { Polar, Row, Values, points_per_row }
import ./job { Job, Mode, Rpm }
import ./matrix
import ./mechanics { Setting, Sweep }
import ./polynomial { Fit }
import ./winding

// Every vibration has to shrink by this power of e in a window, to cover the error of finite steps.
const min_decay_per_window = 0.1

// The determinant is fitted by a polynomial, on twice as many points each time, until it's
// complete.
const max_doublings = 6

// By Jensen's formula, the logarithm of the determinant's size averages zero around the circle,
// unless there's a root inside. An average above this is too much to put down to the choice of
// points.
const max_mean_log_size = 1.0

const zero = Values.all(0.0)
const one = Values.all(1.0)

// One mode, in millimeters. The motion is what becomes the position a quarter of a vibration later.
data State { position: Values, motion: Values }

// How a mode moves in some time. Each newton adds `push` to its motion, and then its state turns,
// and shrinks as it does. A mechanics.Oscillator won't do, as its F32s can't hold a long fade.
data Swing { push: F64, cosine: F64, sine: F64 }

// The share of its natural frequency at which a damped mode vibrates.
fn slowing(mode: Mode) -> F64 { (1.0 - mode.damping_ratio * mode.damping_ratio).sqrt() }

fn Swing.new(mode: Mode, seconds: F64) -> Swing {
  natural_angle = tau * mode.frequency_hz * seconds
  shrink = (-mode.damping_ratio * natural_angle).exp()
  Swing {
    push: natural_angle / (slowing(mode) * 1000.0 * mode.stiffness_n_per_um),
    cosine: shrink * (slowing(mode) * natural_angle).cos(),
    sine: shrink * (slowing(mode) * natural_angle).sin(),
  }
}

// Moves the real or the imaginary parts. Whole Values would be copied, at twice the cost.
inline fn Swing.move(self, edit position: Row, edit motion: Row, force: Row) {
  for k in 0..points_per_row {
    (from, pushed) = (position[k], @push.mul_add(force[k], motion[k]))
    position[k] = @sine.mul_add(pushed, @cosine * from)
    motion[k] = @cosine.mul_add(pushed, -@sine * from)
  }
}

// Moves one axis's modes, and returns the sum of their positions.
inline fn move_all(swings: [Swing], edit states: [State], force: Values) -> Values {
  var total = zero
  for i, edit state in states {
    swings[i].move(edit state.position.real, edit state.motion.real, force.real)
    swings[i].move(edit state.position.imaginary, edit state.motion.imaginary, force.imaginary)
    total += state.position
  }

  total
}

// The cutter's turn from one tooth to the next. The modes along x come first, in these lists and in
// a list of states.
type ToothPass {
  sweep: Sweep,
  depth_mm: F64,
  x_modes: Size,
  step: List<Swing>,
  coast: List<Swing>,  // through all of the idle steps at once
  free_roots: List<Polar>,
  margin: F64,  // the power of e by which every vibration has to shrink
}

fn modes_in_order(job: Job) -> List<Mode> { job.spindle.modes.sorted_by(mode => mode.axis == :y) }

fn ToothPass.new(job: Job, setting: Setting) -> ToothPass {
  sweep = Sweep(job, mechanics.fine_pace_for(job, setting))
  steps = sweep.pace.steps_per_pass
  step_seconds = 1.0 / (mechanics.passes_per_second(job, setting.rpm) * F64(steps))
  idle_seconds = step_seconds * F64(steps - sweep.busy_steps())
  margin = min_decay_per_window / F64(sweep.pace.passes_per_window)
  modes = modes_in_order(job)
  ToothPass {
    sweep,
    depth_mm: F64(setting.depth.units) / 1000.0,
    x_modes: modes.count(mode => mode.axis == :x),
    step: modes.map(mode => Swing(mode, step_seconds)),
    coast: modes.map(mode => Swing(mode, idle_seconds)),
    free_roots: free_roots(job, setting.rpm),
    margin,
  }
}

// Roots are looked for inside a circle of radius e^margin, but a Fit and winding both work on the
// unit circle. These two take a point from there to its z, and back.
fn ToothPass.z_at(self, point: Values) -> Values { point * @margin.exp() }
fn ToothPass.point_at(self, z: Polar) -> Polar { Polar { ..z, log_size: z.log_size - @margin } }

// Multiplies the modes' states by M(z).
simd fn ToothPass.run(self, z: Values, edit states: [State]) {
  area_per_reach = (one - z) * @depth_mm
  var x = zero, y = zero
  for state in states[..@x_modes] { x += state.position }
  for state in states[@x_modes..] { y += state.position }

  for step in 0..@sweep.busy_steps() {
    var force_x = zero, force_y = zero, at = step
    while at < @sweep.contacts.size {
      contact = @sweep.contacts[at]
      area = area_per_reach * (x * contact.sine + y * contact.cosine)
      force_x += area * contact.force_x
      force_y += area * contact.force_y
      at += @sweep.pace.steps_per_pass
    }

    x = move_all(@step[..@x_modes], edit states[..@x_modes], force_x)
    y = move_all(@step[@x_modes..], edit states[@x_modes..], force_y)
  }

  _ = move_all(@coast, edit states, zero)
}

// The roots of the determinant when nothing is cut. Each mode has two, which are mirror images.
fn free_roots(job: Job, rpm: Rpm) -> List<Polar> {
  var roots = List<Polar>()
  for mode in modes_in_order(job) {
    natural_angle = tau * mode.frequency_hz / mechanics.passes_per_second(job, rpm)
    (log_size, angle) = (mode.damping_ratio * natural_angle, slowing(mode) * natural_angle)
    roots.extend([Polar { log_size, angle }, Polar { log_size, angle: -angle }])
  }

  roots
}

// Returns det(I - z M(z)), divided by what it is when nothing is cut, so that a mode which hardly
// moves drops out. Each line of M comes from a pass that starts with one unit of state. It's
// divided a line at a time, as many slow modes would make either determinant underflow.
fn ToothPass.relative_determinant(self, point: Values) -> Values {
  z = @z_at(point)
  matrix.determinant(List.filled_by(2 * @step.size, unit => {
    var states = List.filled_by(@step.size, i => State {
      position: Values.all(F64(Int(unit == 2 * i))),
      motion: Values.all(F64(Int(unit == 2 * i + 1))),
    })

    @run(z, edit states)
    scale = polynomial.factor(@free_roots[unit], z).reciprocal()
    factor = -z * scale
    var line = List<Values>()
    for state in states {
      line.extend([factor * state.position, factor * state.motion])
    }

    line[unit] += scale
    line
  }))
}

// What det(I - z M(z)) is when nothing is cut.
fn ToothPass.free_determinant(self, point: Values) -> Values {
  polynomial.with_roots(@free_roots, @z_at(point))
}

// Fits det(I - z M(z)) on this many rows of points around the circle. The relative determinant has
// poles, which no polynomial can follow, so the free one is multiplied back in.
fn ToothPass.fit_determinant(self, rows: Size) -> Fit {
  Fit(rows, point => @relative_determinant(point) * @free_determinant(point))
}

// Whether the determinant has no root inside the circle. This follows the relative one, in which a
// mode that hardly moves makes no sharp turn, so the free one is divided out of the fit again.
fn ToothPass.has_only_roots_outside(self, fit: Fit) -> Bool {
  poles = @free_roots.map(root => @point_at(root))
  winding.has_only_roots_outside(fit.degree(), poles, point => {
    // Where many roots are close together, as slow modes' are, the value is too small for the fit.
    fitted = fit.at(point) else return @relative_determinant(point)
    fitted * @free_determinant(point).reciprocal()
  })
}

// This is false where it can't tell, as when a vibration overflows.
//
// Keep the loop here. It makes the prover take this function's answer as given. With the loop in a
// helper, each claim about a label has to show that the solver's guards hold, and those proofs
// fail.
pub fn is_smooth(job: Job, setting: Setting) -> Bool {
  tooth_pass = ToothPass(job, setting)
  var rows = (2 * job.spindle.modes.size).ceil_div(points_per_row)
  for _ in 0..=max_doublings {
    fit = tooth_pass.fit_determinant(rows)
    if not (fit.mean_log_size < max_mean_log_size) { return false }
    if fit.is_complete() { return tooth_pass.has_only_roots_outside(fit) }
    rows *= 2
  }

  false
}
