// A second opinion on the physics, which shares no code with the simulation. It's the textbook's
// linear delay equation for a small disturbance, solved in seconds and millimeters, with F64s and
// Runge-Kutta steps. A cut chatters if that disturbance grows.
import math { pi, tau }
import ./job { Job }

data Pair { x: F64 = 0.0, y: F64 = 0.0 }
data Modal { position: F64, velocity: F64 }

// The forces for each millimeter by which the cutter is off the last tooth's path, along x and
// along y, during a step that's `span` wide and has the first tooth at `angle` in its middle.
fn cutting_stiffness(job: Job, depth_mm: F64, angle: F64, span: F64) -> (Pair, Pair) {
  immersion = F64(job.cut.width_mm.units) / F64(job.cutter.diameter_mm.units)
  (entry, exit) = match job.cut.milling {
    :up => (0.0, (1.0 - 2.0 * immersion).acos())
    :down => ((2.0 * immersion - 1.0).acos(), pi)
  }

  tangential = depth_mm * F64(job.material.tangential_n_per_mm2)
  radial = depth_mm * F64(job.material.radial_n_per_mm2)
  var by_x = Pair {}, by_y = Pair {}
  for tooth in 0..job.cutter.teeth {
    at = angle + tau * F64(tooth) / F64(job.cutter.teeth)
    share_in_metal = max(min(at + span / 2.0, exit) - max(at - span / 2.0, entry), 0.0) / span
    x = share_in_metal * (-tangential * at.cos() - radial * at.sin())
    y = share_in_metal * (tangential * at.sin() - radial * at.cos())
    by_x = Pair { x: by_x.x + x * at.sin(), y: by_x.y + y * at.sin() }
    by_y = Pair { x: by_y.x + x * at.cos(), y: by_y.y + y * at.cos() }
  }

  (by_x, by_y)
}

fn tip(job: Job, state: [Modal]) -> Pair {
  var at = Pair {}
  for i, mode in job.spindle.modes {
    if mode.axis == :x { at.x += state[i].position } else { at.y += state[i].position }
  }

  at
}

fn slopes(job: Job, stiffness: (Pair, Pair), state: [Modal], before: Pair) -> List<Modal> {
  now = tip(job, state)
  (by_x, by_y) = stiffness
  (dx, dy) = (now.x - before.x, now.y - before.y)
  List.filled_by(state.size, i => {
    mode = job.spindle.modes[i]
    force = if mode.axis == :x { by_x.x * dx + by_y.x * dy } else { by_x.y * dx + by_y.y * dy }
    omega = tau * mode.frequency_hz
    stretch = force / (1000.0 * mode.stiffness_n_per_um) - state[i].position
    friction = 2.0 * mode.damping_ratio * omega * state[i].velocity
    Modal { position: state[i].velocity, velocity: omega * omega * stretch - friction }
  })
}

fn moved(state: [Modal], slope: [Modal], seconds: F64) -> List<Modal> {
  List.filled_by(state.size, i => Modal {
    position: state[i].position + seconds * slope[i].position,
    velocity: state[i].velocity + seconds * slope[i].velocity,
  })
}

// The factor by which a small vibration grows from one tooth to the next, in the long run.
pub fn growth_per_tooth(job: Job, rpm: Int, depth_mm: F64, steps: Int, passes: Int) -> F64 {
  pitch = tau / F64(job.cutter.teeth)
  dt = 60.0 / F64(rpm * job.cutter.teeth) / F64(steps)
  stiffness = List.filled_by(steps, i => {
    cutting_stiffness(job, depth_mm, pitch * (F64(i) + 0.5) / F64(steps), pitch / F64(steps))
  })

  var state = job.spindle.modes.map(_ => Modal { position: 1.0, velocity: 0.0 })
  var last_path = List.filled(steps + 1, Pair {}), logs = List<F64>(), log_scale = 0.0
  for _ in 0..passes {
    var path: List<Pair> = [tip(job, state)]
    for i in 0..steps {
      (start, end) = (last_path[i], last_path[i + 1])
      middle = Pair { x: (start.x + end.x) / 2.0, y: (start.y + end.y) / 2.0 }
      a = slopes(job, stiffness[i], state, start)
      b = slopes(job, stiffness[i], moved(state, a, dt / 2.0), middle)
      c = slopes(job, stiffness[i], moved(state, b, dt / 2.0), middle)
      d = slopes(job, stiffness[i], moved(state, c, dt), end)
      state = moved(moved(moved(moved(state, a, dt / 6.0), b, dt / 3.0), c, dt / 3.0), d, dt / 6.0)
      path.push(tip(job, state))
    }

    // The equation is linear, so it can be scaled back to size 1, to keep it from overflowing.
    // The modes count too, since two that are alike can cancel at the tip.
    squares = path.sum(at => at.x * at.x + at.y * at.y) + state.sum(it => it.position * it.position)
    size = squares.sqrt()
    last_path = path.map(at => Pair { x: at.x / size, y: at.y / size })
    state = state.map(it => Modal { position: it.position / size, velocity: it.velocity / size })
    log_scale += size.ln()
    logs.push(log_scale)
  }

  quarter = passes / 4
  rise = logs.last_items(quarter).sum() - logs.last_items(2 * quarter)[..quarter].sum()
  (rise / F64(quarter * quarter)).exp()
}

// Whether a small vibration dies out. Where a mode fades between teeth, one may swell or hide for
// hundreds of passes first, so those get more.
fn is_stable(job: Job, rpm: Int, depth_mm: F64) -> Bool {
  var steps = 200.0, passes = 120.0
  for mode in job.spindle.modes {
    vibrations = mode.frequency_hz * 60.0 / F64(rpm * job.cutter.teeth)
    steps = max(steps, 32.0 * vibrations)
    passes = max(passes, 120.0 + 2.0 * tau * mode.damping_ratio * vibrations)
  }

  (some(step_count), some(pass_count)) = (steps.to_int(), passes.to_int()) else panic("too many")
  growth_per_tooth(job, rpm, depth_mm, step_count, pass_count) < 1.0
}

// Whether this cut is stable, or one that's at most 5% shallower.
pub fn is_nearly_stable(job: Job, rpm: Int, depth_mm: F64) -> Bool {
  [0.95, 1.0, 0.96, 0.97, 0.98, 0.99].any(share => is_stable(job, rpm, share * depth_mm))
}

// Whether a small vibration dies out, where the modes are slower than the teeth. That takes few
// steps, but passes enough for the modes to ring down many times over.
pub fn is_stable_with_slow_modes(job: Job, rpm: Int, depth_mm: F64) -> Bool {
  var steps = 96.0 / F64(job.cutter.teeth), passes = 0.0
  for mode in job.spindle.modes {
    vibrations = mode.frequency_hz * 60.0 / F64(rpm * job.cutter.teeth)
    steps = max(steps, 64.0 * vibrations)
    passes = max(passes, 16.0 / (tau * mode.damping_ratio * vibrations))
  }

  (some(step_count), some(pass_count)) = (steps.to_int(), passes.to_int()) else panic("too many")
  growth_per_tooth(job, rpm, depth_mm, step_count, pass_count) < 1.0
}
