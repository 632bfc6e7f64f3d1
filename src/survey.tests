import random
import ./samples

test "any settings get their plain labels, on any machine" (seed: u64, count: u8) {
  set_time_limit(120s)
  var rng = random.new(seed)
  machine = samples.random_job(edit rng)
  settings = List.filled_by(count, _ => samples.random_setting(edit rng)).sorted_by(it => it.rpm)
  expect label_all(machine, settings) == plain.label_all(machine, settings)
}

test "more settings than a task holds get their plain labels" {
  set_time_limit(120s)
  settings = List.filled_by(cells_per_task + 33, i => Setting {
    rpm: 16_384 + 7 * i,
    depth: job.Thousandths.units(500 + 1000 * (i % 7)),
  })

  labels = label_all(samples.example(), settings)
  expect labels == plain.label_all(samples.example(), settings)
  expect Label.all.all(label => labels.has(label))
}

test "a cut that overflows leaves nothing behind in its lane" {
  slot = samples.benchmark(:down, 10)
  wild = List.filled(lanes, Setting { rpm: 16_000, depth: 1000 })
  gentle = List.filled(lanes, Setting { rpm: 16_000, depth: 0.1 })
  expect label_all(slot, wild + gentle)
    == List.filled(lanes, Label.unstable) + List.filled(lanes, Label.stable)
}
