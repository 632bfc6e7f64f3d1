// The plain simulation: one cell, one step at a time. It defines each cell's simulated label, and
// model.stet says the same as a formula, for proofs.
part proofs/plain

import parallel
import ./job { Axis, Job, Millimeters, Mode, Rpm }
import ./labels { Labels }
import ./mechanics { Contact, Oscillator, Setting, Sweep }
import ./model
import ./verdict { Label, Watch }

data Vibration { axis: Axis, oscillator: Oscillator, position: F32, motion: F32 }

// `surface` has, for each contact, how far the metal has been cut back beyond where a rigid cutter
// would have left it.
pub type Simulation { vibrations: List<Vibration>, surface: List<F32> }

spec fn Vibration.as_model(self) -> model.Vibration {
  model.Vibration { oscillator: @oscillator, position: @position, motion: @motion }
}

spec fn along(axis: Axis, vibrations: [Vibration]) -> List<model.Vibration> {
  vibrations.filter(vibration => vibration.axis == axis).map(vibration => vibration.as_model())
}

spec fn Simulation.as_model(self) -> model.Cut {
  model.Cut { x: along(:x, @vibrations), y: along(:y, @vibrations), surface: @surface }
}

pub fn Simulation.new(job: Job, sweep: Sweep, setting: Setting) -> Simulation {
  claim identical(result.as_model(), model.start(job, sweep, setting))

  vibrations = job.spindle.modes.map(mode => Vibration {
    axis: mode.axis,
    oscillator: Oscillator(job, sweep, mode, setting),
    position: sweep.tap,
    motion: 0.0,
  })

  proof along_tapped(job, sweep, setting, :x, job.spindle.modes, vibrations)
  proof along_tapped(job, sweep, setting, :y, job.spindle.modes, vibrations)
  Simulation { vibrations, surface: List.filled(sweep.contacts.size, F32(0)) }
}

fn Simulation.displacement(self, axis: Axis) -> F32 {
  claim identical(result, model.displacement(along(axis, @vibrations)))

  var total = F32(-0.0)  // Adding this to a float changes nothing, so the lanes can leave it out.
  for i, vibration in @vibrations {
    // The total is that of this axis's modes so far.
    invariant identical(total, model.displacement(along(axis, @vibrations[..i])))

    proof {
      spec (done, next) = (along(axis, @vibrations[..i]), along(axis, @vibrations[..i + 1]))
      model.add_positions_reads_prefix(-0.0, done, next, done.size)
    }

    if vibration.axis == axis { total += vibration.position }
  }

  total
}

// Lets one tooth cut, adds its force to the other teeth's, and returns its chip's thickness.
fn bite(
  contact: Contact,
  reach: F32,
  edit surface: F32,
  edit force_x: F32,
  edit force_y: F32,
) -> F32 {
  spec overlap = contact.sine + (reach - old surface)
  spec is_finite = (old force_x).is_finite() and (old force_y).is_finite()

  // A tooth that has left the metal cuts nothing, exerts no force, and leaves its chip for the
  // next.
  claim if overlap <= 0.0 {
    result == 0.0 and identical(surface, old surface - contact.sine)
  }

  claim if overlap <= 0.0 and is_finite { force_x == old force_x and force_y == old force_y }

  // One that's in the metal cuts all that's in its way.
  claim if overlap > 0.0 { result == overlap and identical(surface, reach) }

  var chip = contact.sine + (reach - surface)
  if chip > 0.0 {
    surface = reach
  } else {
    chip = 0.0
    surface -= contact.sine
  }

  force_x = chip.mul_add(contact.force_x, force_x)
  force_y = chip.mul_add(contact.force_y, force_y)
  chip
}

// Whether a tooth at this contact would be clear of the metal.
spec fn Simulation.misses(self, contact: Contact, at: Int) -> Bool {
  reach = @displacement(:x).mul_add(contact.sine, @displacement(:y) * contact.cosine)
  @surface.get(at) is some(surface) and contact.sine + (reach - surface) <= 0.0
}

// Lets the teeth cut for one step, adds their chips' squared errors to `squares`, and returns the
// force along x and y.
fn Simulation.cut(edit self, sweep: Sweep, step: Int, edit squares: F32) -> (F32, F32) {
  // A cutter whose teeth have all left the metal feels no force at all.
  claim if every at, contact in sweep.contacts {
    if sweep.has_tooth_at(step, at) { (old self).misses(contact, at) }
  } {
    result == (0.0, 0.0)
  }

  spec before = (old self).as_model()
  spec no_force = model.Load { force_x: 0.0, force_y: 0.0, squares: old squares }
  spec spacing = sweep.pace.steps_per_pass
  spec at_x = model.displacement(before.x)
  spec at_y = model.displacement(before.y)
  spec teeth = model.bites(sweep.contacts, spacing, at_x, at_y, step, before.surface, no_force)
  claim identical(teeth, model.Bites {
    surface: @surface,
    load: model.Load { force_x: result.0, force_y: result.1, squares },
  })

  claim identical(@vibrations, old @vibrations)

  (x, y) = (@displacement(:x), @displacement(:y))
  var force_x = F32(0), force_y = F32(0), at = step
  while at < sweep.contacts.size {
    spec load = model.Load { force_x, force_y, squares }

    invariant sweep.has_tooth_at(step, at)
    invariant identical(teeth, model.bites(sweep.contacts, spacing, x, y, at, @surface, load))

    contact = sweep.contacts[at]
    reach = x.mul_add(contact.sine, y * contact.cosine)
    chip = bite(contact, reach, edit @surface[at], edit force_x, edit force_y)
    error = (chip - contact.sine) * contact.sine
    squares = error.mul_add(error, squares)
    at += sweep.pace.steps_per_pass
  }

  (force_x, force_y)
}

fn Vibration.step(edit self, force: F32) {
  resistance = @oscillator.pull.mul_add(@position, @oscillator.drag * @motion)
  @motion = @oscillator.push.mul_add(force, @motion - resistance)
  @position += @motion
}

fn Vibration.coast(edit self) {
  coast = @oscillator.coast
  (position, motion) = (@position, @motion)
  @position = coast.position_from_position * position + coast.position_from_motion * motion
  @motion = coast.motion_from_position * position + coast.motion_from_motion * motion
}

fn Simulation.step(edit self, force_x: F32, force_y: F32) {
  claim identical(along(:x, @vibrations), model.stepped(along(:x, old @vibrations), force_x))
  claim identical(along(:y, @vibrations), model.stepped(along(:y, old @vibrations), force_y))

  for edit vibration in @vibrations {
    vibration.step(if vibration.axis == :x { force_x } else { force_y })
  }

  proof along_stepped(:x, old @vibrations, @vibrations, force_x)
  proof along_stepped(:y, old @vibrations, @vibrations, force_y)
}

fn Simulation.coast(edit self) {
  claim identical(along(:x, @vibrations), model.coasted(along(:x, old @vibrations)))
  claim identical(along(:y, @vibrations), model.coasted(along(:y, old @vibrations)))

  for edit vibration in @vibrations { vibration.coast() }

  proof along_coasted(:x, old @vibrations, @vibrations)
  proof along_coasted(:y, old @vibrations, @vibrations)
}

// Returns the sum of the pass's squared chip errors.
fn Simulation.run_pass(edit self, sweep: Sweep) -> F32 {
  claim identical(
    model.Pass { cut: @as_model(), squares: result },
    model.after_pass(sweep, (old self).as_model()),
  )

  var squares = F32(0)
  for step in 0..sweep.busy_steps() {
    invariant identical(
      model.Pass { cut: @as_model(), squares },
      model.after_steps(sweep, (old self).as_model(), step),
    )

    (force_x, force_y) = @cut(sweep, step, edit squares)
    @step(force_x, force_y)
  }

  @coast()
  squares
}

// Returns the window's ripple.
pub fn Simulation.run_window(edit self, sweep: Sweep) -> F64 {
  spec passes = sweep.pace.passes_per_window
  spec end = model.Window { cut: (old self).as_model(), squares: 0.0 }.after_passes(sweep, passes)
  claim identical(@as_model(), end.cut) and identical(result, sweep.ripple(end.squares))

  var squares = 0.0
  for done in 0..sweep.pace.passes_per_window {
    invariant identical(
      model.Window { cut: @as_model(), squares }.after_passes(sweep, passes - done),
      end,
    )

    // No pass's sum is negative, but the prover can't see that through `mul_add`.
    squares += F64(@run_pass(sweep).abs())
  }

  sweep.ripple(squares)
}

fn label(job: Job, setting: Setting) -> Label {
  claim result == model.label(job, setting)

  sweep = Sweep(job, mechanics.pace_for(job, setting.rpm))
  var simulation = Simulation(job, sweep, setting), watch = Watch()
  loop {
    invariant watch.windows_left() > 0
    invariant model.label(job, setting) == model.label_from(
      sweep,
      model.Window { cut: simulation.as_model(), squares: 0.0 },
      sweep.pace.passes_per_window,
      watch,
    )

    if watch.observe(simulation.run_window(sweep)) is some(found) { return found }
  }
}

// Returns a label for each speed and depth, a speed at a time.
pub fn label_all(job: Job, speeds: [Rpm], depths: [Millimeters]) -> Labels {
  claim model.are_labels_of(result, job, speeds, depths)

  settings = speeds.flat_map(rpm => depths.map(depth => Setting { rpm, depth }))
  proof settings_are_in_cell_order(speeds, depths)
  Labels.of(parallel.map(settings, setting => label(job, setting)))
}
