// A cell's simulated label, as a formula. Nothing here runs. plain.stet and the SIMD lanes are each
// proved to follow it to the bit, so they give every cell the same label.
part proofs/model

import ./job { Axis, Job, Millimeters, Mode, Rpm }
import ./labels { Labels }
import ./mechanics { Contact, Count, Oscillator, Setting, Sweep }
import ./verdict { Label, Watch }

pub spec data Vibration { oscillator: Oscillator, position: F32, motion: F32 }

// All that one cut carries from step to step: each axis's modes, and the surface at each contact.
pub spec data Cut { x: List<Vibration>, y: List<Vibration>, surface: List<F32> }

pub spec fn tapped(job: Job, sweep: Sweep, setting: Setting, mode: Mode) -> Vibration {
  Vibration { oscillator: Oscillator(job, sweep, mode, setting), position: sweep.tap, motion: 0.0 }
}

pub spec fn tapped_along(
  job: Job,
  sweep: Sweep,
  setting: Setting,
  axis: Axis,
  modes: [Mode],
) -> List<Vibration> {
  modes.filter(mode => mode.axis == axis).map(mode => tapped(job, sweep, setting, mode))
}

pub spec fn start(job: Job, sweep: Sweep, setting: Setting) -> Cut {
  opaque
  Cut {
    x: tapped_along(job, sweep, setting, :x, job.spindle.modes),
    y: tapped_along(job, sweep, setting, :y, job.spindle.modes),
    surface: sweep.contacts.map(_ => F32(0)),
  }
}

// `total` plus the first `count` modes' positions, added in order.
pub spec fn add_positions(total: F32, modes: [Vibration], count: Int) -> F32 {
  decreases count

  if not (0 < count <= modes.size) { return total }
  add_positions(total, modes, count - 1) + modes[count - 1].position
}

pub spec fn displacement(modes: [Vibration]) -> F32 { add_positions(-0.0, modes, modes.size) }

pub spec fn Vibration.stepped(self, force: F32) -> Vibration {
  resistance = @oscillator.pull.mul_add(@position, @oscillator.drag * @motion)
  motion = @oscillator.push.mul_add(force, @motion - resistance)
  Vibration { ..self, position: @position + motion, motion }
}

pub spec fn Vibration.coasted(self) -> Vibration {
  coast = @oscillator.coast
  Vibration {
    ..self,
    position: coast.position_from_position * @position + coast.position_from_motion * @motion,
    motion: coast.motion_from_position * @position + coast.motion_from_motion * @motion,
  }
}

pub spec fn stepped(modes: [Vibration], force: F32) -> List<Vibration> {
  modes.map(mode => mode.stepped(force))
}

pub spec fn coasted(modes: [Vibration]) -> List<Vibration> { modes.map(mode => mode.coasted()) }

// What the teeth have added up: the force of this step, and the squared chip errors of this pass.
pub spec data Load { force_x: F32, force_y: F32, squares: F32 }

pub spec data Bite { surface: F32, load: Load }

// One tooth's work, with the cutter displaced by x and y.
pub spec fn bite(contact: Contact, x: F32, y: F32, surface: F32, load: Load) -> Bite {
  reach = x.mul_add(contact.sine, y * contact.cosine)
  overlap = contact.sine + (reach - surface)
  chip = if overlap > 0.0 { overlap } else { F32(0) }
  error = (chip - contact.sine) * contact.sine
  Bite {
    surface: if overlap > 0.0 { reach } else { surface - contact.sine },
    load: Load {
      force_x: chip.mul_add(contact.force_x, load.force_x),
      force_y: chip.mul_add(contact.force_y, load.force_y),
      squares: error.mul_add(error, load.squares),
    },
  }
}

pub spec data Bites { surface: List<F32>, load: Load }

// The work of the tooth at contact `at`, and then of each tooth that's ahead of it in the metal.
pub spec fn bites(
  contacts: [Contact],
  spacing: Count,
  x: F32,
  y: F32,
  at: Int,
  surface: [F32],
  load: Load,
) -> Bites {
  decreases surface.size - at

  if not (0 <= at < surface.size and at < contacts.size) { return Bites { surface, load } }
  one = bite(contacts[at], x, y, surface[at], load)
  bites(contacts, spacing, x, y, at + spacing, surface.with_item_at(at, one.surface), one.load)
}

// A cut partway through a pass, and that pass's squared chip errors so far.
pub spec data Pass { cut: Cut, squares: F32 }

pub spec fn Pass.stepped(self, sweep: Sweep, step: Int) -> Pass {
  load = Load { force_x: 0.0, force_y: 0.0, squares: @squares }
  teeth = bites(
    sweep.contacts,
    sweep.pace.steps_per_pass,
    displacement(@cut.x),
    displacement(@cut.y),
    step,
    @cut.surface,
    load,
  )
  Pass {
    cut: Cut {
      x: stepped(@cut.x, teeth.load.force_x),
      y: stepped(@cut.y, teeth.load.force_y),
      surface: teeth.surface,
    },
    squares: teeth.load.squares,
  }
}

pub spec fn after_steps(sweep: Sweep, cut: Cut, steps: Int) -> Pass {
  decreases steps

  if steps <= 0 { return Pass { cut, squares: 0.0 } }
  after_steps(sweep, cut, steps - 1).stepped(sweep, steps - 1)
}

pub spec fn after_pass(sweep: Sweep, cut: Cut) -> Pass {
  opaque
  busy = after_steps(sweep, cut, sweep.busy_steps())
  Pass { ..busy, cut: Cut { ..busy.cut, x: coasted(busy.cut.x), y: coasted(busy.cut.y) } }
}

// A cut partway through a window, and that window's squared chip errors so far.
pub spec data Window { cut: Cut, squares: F64 }

pub spec fn Window.passed(self, sweep: Sweep) -> Window {
  pass = after_pass(sweep, @cut)
  Window { cut: pass.cut, squares: @squares + F64(pass.squares.abs()) }
}

pub spec fn Window.after_passes(self, sweep: Sweep, passes: Int) -> Window {
  decreases passes

  if passes <= 0 { self } else { @passed(sweep).after_passes(sweep, passes - 1) }
}

// The label of a cut that has `passes_left` to go in its window.
pub spec fn label_from(sweep: Sweep, window: Window, passes_left: Int, watch: Watch) -> Label {
  decreases watch.windows_left()

  if watch.windows_left() == 0 { return :unclear }
  end = window.after_passes(sweep, passes_left)
  var next = watch
  label = next.observe(sweep.ripple(end.squares))
  if label is some(found) { return found }
  label_from(sweep, Window { cut: end.cut, squares: 0.0 }, sweep.pace.passes_per_window, next)
}

pub spec fn sweep_at(job: Job, rpm: Rpm) -> Sweep {
  Sweep(job, mechanics.pace_for_band(job, mechanics.speed_band(rpm)))
}

pub spec fn label(job: Job, setting: Setting) -> Label {
  opaque
  sweep = sweep_at(job, setting.rpm)
  window = Window { cut: start(job, sweep, setting), squares: 0.0 }
  label_from(sweep, window, sweep.pace.passes_per_window, Watch())
}

// The cells are numbered a speed at a time.
pub spec fn setting_at(speeds: [Rpm], depths: [Millimeters], cell: Int) -> Setting {
  require 0 <= cell < speeds.size * depths.size

  Setting { rpm: speeds[cell / depths.size], depth: depths[cell % depths.size] }
}

// There's a label for each speed and depth, and each is in its own cell.
pub spec fn are_labels_of(labels: Labels, job: Job, speeds: [Rpm], depths: [Millimeters]) -> Bool {
  labels.size == speeds.size * depths.size and every cell in 0..labels.size {
    labels.get(cell) == label(job, setting_at(speeds, depths, cell))
  }
}
