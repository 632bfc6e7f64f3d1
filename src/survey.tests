import random
import ./samples

test "any settings get their plain labels, on any machine" (seed: u64, columns: u8, rows: u8) {
  set_time_limit(120s)
  var rng = random.new(seed)
  machine = samples.random_job(edit rng)
  speeds = List.filled_by(columns % 17, _ => samples.random_setting(edit rng).rpm).sorted()
  depths = List.filled_by(rows % 17, _ => samples.random_setting(edit rng).depth)
  expect label_all(machine, speeds, depths) == plain.label_all(machine, speeds, depths)
}

type FewDepths = List<Millimeters> where 1 <= it.size <= 3

// Most jobs take minutes to simulate. So the modes are tuned to ring for only a few teeth, and the
// cutter is kept to a few teeth. Stiffness, material, width and depth have their full ranges.
test "extreme machines get their plain labels" (any_job: Job, speed: u16, depths: FewDepths) {
  set_time_limit(120s)
  rpm = Rpm(1000 + Int(speed))
  var machine = any_job
  machine.cutter.teeth = 1 + any_job.cutter.teeth % 8
  machine.spindle.modes = any_job.spindle.modes.first_items(4).map(mode => job.Mode {
    ..mode,
    frequency_hz: F64(rpm * machine.cutter.teeth) / 60.0 * (1.0 + mode.frequency_hz % 1.0),
    damping_ratio: max(mode.damping_ratio, 0.05),
  })

  expect label_all(machine, [rpm], depths) == plain.label_all(machine, [rpm], depths)
}

test "more settings than a task holds get their plain labels" {
  set_time_limit(120s)
  speeds = List.filled_by(151, i => Rpm(16_384 + 49 * i))
  depths = List.filled_by(7, i => Millimeters(job.Thousandths.units(500 + 1000 * i)))
  expect Grid { speeds, depths }.task_bounds() == [0, 353, 705, 1057]

  labels = label_all(samples.example(), speeds, depths)
  expect labels == plain.label_all(samples.example(), speeds, depths)
  expect Label.all.all(label => labels.count(label) > 0)
}

test "tasks cover every cell, and each has one pace" (speeds: List<Rpm>, rows: u16) {
  depths = List.filled(Int(rows) % 2001, Millimeters(1))
  grid = Grid { speeds, depths }
  bounds = grid.task_bounds()
  expect bounds.first() == 0 and bounds.last() == speeds.size * depths.size
  for i in 1..bounds.size {
    expect 0 < bounds[i] - bounds[i - 1] <= max_cells_per_task
    task_speeds = speeds[bounds[i - 1] / depths.size..=(bounds[i] - 1) / depths.size]
    expect Set.of(task_speeds.map(rpm => mechanics.speed_band(rpm))).size == 1
  }
}

test "a cut that overflows leaves nothing behind in its lane" {
  slot = samples.benchmark(:down, 10)
  wild = List<Millimeters>.filled(lanes, 1000)
  gentle = List<Millimeters>.filled(lanes, 0.1)
  expect label_all(slot, [16_000], wild + gentle)
    == Labels.of(List.filled(lanes, Label.unstable) + List.filled(lanes, Label.stable))
}

test "a machine with any number of modes gets its plain labels, with several teeth cutting" {
  set_time_limit(120s)
  per_axis = each(1, 3, 4, 5)
  var rng = random.new(u64(per_axis))
  var slot = samples.benchmark(:up, 10)
  slot.cutter.teeth = 4
  slot.spindle.modes = List.filled_by(2 * per_axis, i => {
    samples.random_mode(edit rng, if i % 2 == 0 { :x } else { :y })
  })

  labels = label_all(slot, [16_000], [0.05, 3, 1000])
  expect labels == plain.label_all(slot, [16_000], [0.05, 3, 1000])
  expect labels.get(0) == :stable and labels.get(2) == :unstable
}
