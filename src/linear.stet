// Decides whether a cut is smooth in the linear theory, where the teeth never leave the metal.
//
// Take a vibration whose last pass was z times its present one. Its chip is then 1 - z times the
// tooth's reach, with no delay, so a pass multiplies the modes' state by some matrix M(z). There is
// such a vibration wherever det(I - z M(z)) is zero, and it grows if that z is inside the unit
// circle. So no vibration has to be waited for, and none is too faint to be found.
import math { tau }
import ./complex { Polar, Row, Values, points_per_row }
import ./job { Job, Mode, Rpm }
import ./matrix
import ./mechanics { Setting, Sweep }
import ./polynomial { Fit }
import ./winding

// Every vibration has to shrink by this power of e in a window, to cover the error of finite steps.
const min_decay_per_window = 0.1

// The determinant is fitted by a polynomial, on twice as many points each time, until it's
// complete.
const max_doublings = 6

// By Jensen's formula, the logarithm of the determinant's size averages zero around the circle,
// unless there's a root inside. An average above this is too much to put down to the choice of
// points.
const max_mean_log_size = 1.0

const zero = Values.all(0.0)
const one = Values.all(1.0)

// One mode, in millimeters. The motion is what becomes the position a quarter of a vibration later.
data State { position: Values, motion: Values }

// How a mode moves in some time. Each newton adds `push` to its motion, and then its state turns,
// and shrinks as it does. A mechanics.Oscillator won't do, as its F32s can't hold a long fade.
data Swing { push: F64, cosine: F64, sine: F64 }

// The share of its natural frequency at which a damped mode vibrates.
fn slowing(mode: Mode) -> F64 { (1.0 - mode.damping_ratio * mode.damping_ratio).sqrt() }

fn Swing.new(mode: Mode, seconds: F64) -> Swing {
  natural_angle = tau * mode.frequency_hz * seconds
  shrink = (-mode.damping_ratio * natural_angle).exp()
  Swing {
    push: natural_angle / (slowing(mode) * 1000.0 * mode.stiffness_n_per_um),
    cosine: shrink * (slowing(mode) * natural_angle).cos(),
    sine: shrink * (slowing(mode) * natural_angle).sin(),
  }
}

// Moves the real or the imaginary parts. Whole Values would be copied, at twice the cost.
inline fn Swing.move(self, edit position: Row, edit motion: Row, force: Row) {
  for k in 0..points_per_row {
    (from, pushed) = (position[k], @push.mul_add(force[k], motion[k]))
    position[k] = @sine.mul_add(pushed, @cosine * from)
    motion[k] = @cosine.mul_add(pushed, -@sine * from)
  }
}

// Moves one axis's modes, and returns the sum of their positions.
inline fn move_all(swings: [Swing], edit states: [State], force: Values) -> Values {
  var total = zero
  for i, edit state in states {
    swings[i].move(edit state.position.real, edit state.motion.real, force.real)
    swings[i].move(edit state.position.imaginary, edit state.motion.imaginary, force.imaginary)
    total += state.position
  }

  total
}

// The modes along x come first, in these lists and in a list of states.
type Pass {
  sweep: Sweep,
  depth_mm: F64,
  x_modes: Size,
  step: List<Swing>,
  coast: List<Swing>,  // through all of the idle steps at once
  free_roots: List<Polar>,
}

fn modes_in_order(job: Job) -> List<Mode> { job.spindle.modes.sorted_by(mode => mode.axis == :y) }

fn Pass.new(job: Job, setting: Setting) -> Pass {
  sweep = Sweep(job, mechanics.fine_pace_for(job, setting))
  steps = sweep.pace.steps_per_pass
  step_seconds = 1.0 / (mechanics.passes_per_second(job, setting.rpm) * F64(steps))
  idle_seconds = step_seconds * F64(steps - sweep.busy_steps())
  modes = modes_in_order(job)
  Pass {
    sweep,
    depth_mm: F64(setting.depth.units) / 1000.0,
    x_modes: modes.count(mode => mode.axis == :x),
    step: modes.map(mode => Swing(mode, step_seconds)),
    coast: modes.map(mode => Swing(mode, idle_seconds)),
    free_roots: free_roots(job, setting.rpm),
  }
}

// Multiplies the modes' states by M(z).
simd fn Pass.run(self, z: Values, edit states: [State]) {
  area_per_reach = (one - z) * @depth_mm
  var x = zero, y = zero
  for state in states[..@x_modes] { x += state.position }
  for state in states[@x_modes..] { y += state.position }

  for step in 0..@sweep.busy_steps() {
    var force_x = zero, force_y = zero, at = step
    while at < @sweep.contacts.size {
      contact = @sweep.contacts[at]
      area = area_per_reach * (x * contact.sine + y * contact.cosine)
      force_x += area * contact.force_x
      force_y += area * contact.force_y
      at += @sweep.pace.steps_per_pass
    }

    x = move_all(@step[..@x_modes], edit states[..@x_modes], force_x)
    y = move_all(@step[@x_modes..], edit states[@x_modes..], force_y)
  }

  _ = move_all(@coast, edit states, zero)
}

// The roots of the determinant when nothing is cut. Each mode has two, which are mirror images.
fn free_roots(job: Job, rpm: Rpm) -> List<Polar> {
  var roots = List<Polar>()
  for mode in modes_in_order(job) {
    natural_angle = tau * mode.frequency_hz / mechanics.passes_per_second(job, rpm)
    (log_size, angle) = (mode.damping_ratio * natural_angle, slowing(mode) * natural_angle)
    roots.extend([Polar { log_size, angle }, Polar { log_size, angle: -angle }])
  }

  roots
}

// Returns det(I - z M(z)), divided by what it is when nothing is cut, so that a mode which hardly
// moves drops out. Each line of M comes from a pass that starts with one unit of state. It's
// divided a line at a time, as many slow modes would make either determinant underflow.
fn Pass.relative_determinant(self, z: Values) -> Values {
  matrix.determinant(List.filled_by(2 * @step.size, unit => {
    var states = List.filled_by(@step.size, i => State {
      position: Values.all(F64(Int(unit == 2 * i))),
      motion: Values.all(F64(Int(unit == 2 * i + 1))),
    })

    @run(z, edit states)
    scale = polynomial.factor(@free_roots[unit], z).reciprocal()
    factor = -z * scale
    var line = List<Values>()
    for state in states {
      line.extend([factor * state.position, factor * state.motion])
    }

    line[unit] += scale
    line
  }))
}

// Whether the determinant has no root inside the circle of radius e^margin, on which it has this
// fit. That serves most machines all the way around. But where many roots are close together, as
// slow modes' are, the determinant is too small for it.
fn Pass.has_only_roots_outside(self, margin: F64, fit: Fit) -> Bool {
  poles = @free_roots.map(root => Polar { ..root, log_size: root.log_size - margin })
  winding.has_only_roots_outside(fit.degree(), poles, point => {
    z = point * margin.exp()
    fitted = fit.at(point) else return @relative_determinant(z)
    fitted * polynomial.with_roots(@free_roots, z).reciprocal()
  })
}

// This is false where it can't tell, as when a vibration overflows.
pub fn is_smooth(job: Job, setting: Setting) -> Bool {
  pass = Pass(job, setting)
  margin = min_decay_per_window / F64(pass.sweep.pace.passes_per_window)
  var rows = (2 * job.spindle.modes.size).ceil_div(points_per_row)
  for _ in 0..=max_doublings {
    fit = Fit(rows, point => {
      z = point * margin.exp()
      pass.relative_determinant(z) * polynomial.with_roots(pass.free_roots, z)
    })

    if not (fit.mean_log_size < max_mean_log_size) { return false }
    if fit.is_complete() { return pass.has_only_roots_outside(margin, fit) }
    rows *= 2
  }

  false
}
