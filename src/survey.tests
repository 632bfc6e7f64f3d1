import random
import ./samples

test "any settings get their plain labels, on any machine" (seed: u64, columns: u8, rows: u8) {
  set_time_limit(120s)
  var rng = random.new(seed)
  machine = samples.random_job(edit rng)
  speeds = List.filled_by(columns % 17, _ => samples.random_setting(edit rng).rpm).sorted()
  depths = List.filled_by(rows % 17, _ => samples.random_setting(edit rng).depth)
  expect label_all(machine, speeds, depths) == plain.label_all(machine, speeds, depths)
}

type FewDepths = List<Millimeters> where 1 <= it.size <= 3

// Most jobs take minutes to simulate. So the modes are tuned to ring for only a few teeth, and the
// cutter is kept to a few teeth. Stiffness, material, width and depth have their full ranges.
test "extreme machines get their plain labels" (any_job: Job, speed: u16, depths: FewDepths) {
  set_time_limit(120s)
  rpm = Rpm(1000 + Int(speed))
  var machine = any_job
  machine.cutter.teeth = 1 + any_job.cutter.teeth % 8
  machine.spindle.modes = any_job.spindle.modes.first_items(4).map(mode => job.Mode {
    ..mode,
    frequency_hz: F64(rpm * machine.cutter.teeth) / 60.0 * (1.0 + mode.frequency_hz % 1.0),
    damping_ratio: max(mode.damping_ratio, 0.05),
  })

  expect label_all(machine, [rpm], depths) == plain.label_all(machine, [rpm], depths)
}

test "more settings than a task holds get their plain labels" {
  set_time_limit(120s)
  speeds = List.filled_by(151, i => Rpm(16_384 + 49 * i))
  depths = List.filled_by(7, i => Millimeters(job.Thousandths.units(500 + 1000 * i)))
  expect Grid { speeds, depths }.task_bounds() == [0, 353, 705, 1057]

  labels = label_all(samples.example(), speeds, depths)
  expect labels == plain.label_all(samples.example(), speeds, depths)
  expect Label.all.all(label => labels.count(label) > 0)
}

test "tasks cover every cell, and each has one pace" (speeds: List<Rpm>, rows: u16) {
  depths = List.filled(Int(rows) % 2001, Millimeters(1))
  grid = Grid { speeds, depths }
  bounds = grid.task_bounds()
  expect bounds.first() == 0 and bounds.last() == speeds.size * depths.size
  for i in 1..bounds.size {
    expect 0 < bounds[i] - bounds[i - 1] <= max_cells_per_task
    task_speeds = speeds[bounds[i - 1] / depths.size..=(bounds[i] - 1) / depths.size]
    expect Set.of(task_speeds.map(rpm => mechanics.speed_band(rpm))).size == 1
  }
}

test "a cut that overflows leaves nothing behind in its lane" {
  slot = samples.benchmark(:down, 10)
  wild = List<Millimeters>.filled(lanes, 1000)
  gentle = List<Millimeters>.filled(lanes, 0.1)
  expect label_all(slot, [16_000], wild + gentle)
    == Labels.of(List.filled(lanes, Label.unstable) + List.filled(lanes, Label.stable))
}

test "a machine with any number of modes gets its plain labels, with several teeth cutting" {
  set_time_limit(120s)
  per_axis = each(1, 3, 4, 5)
  var rng = random.new(u64(per_axis))
  var slot = samples.solved_slot()
  slot.spindle.modes = List.filled_by(2 * per_axis, i => {
    samples.random_mode(edit rng, if i % 2 == 0 { :x } else { :y })
  })

  labels = label_all(slot, [16_000], [0.05, 3, 1000])
  expect labels == plain.label_all(slot, [16_000], [0.05, 3, 1000])
  expect labels.get(0) == :stable and labels.get(2) == :unstable
}

// One lane's cut, with a window open that sets off the lane's alarm at `ceiling`.
fn started(machine: Job, sweep: Sweep, setting: Setting, ceiling: F64) -> Batch {
  var batch = Batch(machine, sweep)
  batch.start(machine, sweep, 0, setting)
  batch.open_window(sweep, 0, ceiling)
  batch
}

test "an alarm that rounding sets off too soon doesn't stop the cut" {
  slot = samples.benchmark(:down, 10)
  sweep = Sweep(slot, mechanics.pace_for(slot, 16_000))
  var false_alarms = 0
  for units in 100..140 {
    setting = Setting { rpm: 16_000, depth: job.Thousandths.units(units) }
    var rehearsal = started(slot, sweep, setting, 100.0)
    _ = rehearsal.run_pass(sweep)
    first_ripple = sweep.ripple(rehearsal.squares[0])

    // This cut has stalled at a level that puts its ceiling just at the first pass's ripple.
    var trial = Trial { cell: 0, watch: Watch() }
    for _ in 0..4 { expect trial.watch.observe(first_ripple / 0.98) is none }
    var batch = started(slot, sweep, setting, trial.watch.ceiling())
    is_reported = batch.run_pass(sweep) & 1 == 1
    if not (is_reported and first_ripple == trial.watch.ceiling()) { continue }

    false_alarms += 1
    expect trial.judge(sweep, edit batch, 0) is none
    expect batch.passes_left[0] == sweep.pace.passes_per_window - 1

    // The next pass takes it over the ceiling.
    expect batch.run_pass(sweep) & 1 == 1
    expect trial.judge(sweep, edit batch, 0) == :unstable
  }

  expect false_alarms > 0
}

// Judges a cut after every pass, as if each had set off its alarm. Also says if it was stopped
// early.
fn judged_at_every_pass(depth: Millimeters) -> (Label, Bool) {
  slot = samples.solved_slot()
  sweep = Sweep(slot, mechanics.pace_for(slot, 18_599))
  var trial = Trial { cell: 0, watch: Watch() }
  var batch = started(slot, sweep, Setting { rpm: 18_599, depth }, 0.0)
  loop {
    _ = batch.run_pass(sweep)
    if trial.judge(sweep, edit batch, 0) is some(label) { return (label, batch.passes_left[0] > 0) }
  }
}

test "false alarms don't change a label, and true ones save part of a window" {
  set_time_limit(120s)
  expect judged_at_every_pass(0.135) == (:stable, false)
  expect judged_at_every_pass(0.147) == (:unclear, false)
  expect judged_at_every_pass(0.3) == (:unstable, true)
}
