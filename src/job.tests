import ./samples { example_text }

// Returns why the example is refused once `part` of it has been replaced.
fn refusal(part: Str, replacement: Str) -> Text {
  _ = parse(example_text.replace(part, replacement)) catch e { return "{e}" }
  "accepted"
}

test "the example is read" {
  job = parse(example_text)
  expect job.spindle.modes.size == 4
  expect job.spindle.modes[2].axis == :y
  expect job.cut == Cut { milling: :down, width_mm: 10, feed_per_tooth_mm: 0.12 }
  expect job.speeds_rpm.list().size == 201
  expect job.depths_mm.list().size == 100
}

test "a range stops at the last step that isn't past its end" {
  expect Speeds { from: 1000, to: 1250, step: 100 }.list() == [1000, 1100, 1200]
  expect Speeds { from: 1000, to: 1000, step: 100 }.list() == [1000]
  expect Depths { from: 0.1, to: 0.3, step: 0.1 }.list() == [0.1, 0.2, 0.3]
}

test refusal {
  `"teeth": 3`, `"teeth": 0`             => `"cutter.teeth": must be 1 to 100`
  `0.035`, `3.5`                         => `"spindle.modes[0].damping_ratio": must be 0.001 to 0.5`
  `880`, `1e999`                         => `"spindle.modes[0].frequency_hz": is out of range`
  `"width_mm": 10`, `"width_mm": 16`     => "accepted"
  `"width_mm": 10`, `"width_mm": 16.001` => "the cut is wider than the cutter"
  `0.12`, `0.1205`                       => `"cut.feed_per_tooth_mm": must have at most 3 digits after the point`
  `"to": 24000`, `"to": 3999`            => `"speeds_rpm": starts above its end`
  `"step": 100`, `"step": 10`            => `"speeds_rpm": has more than 2000 speeds`
  `"step": 0.1`, `"step": 0`             => `"depths_mm.step": must be 0.001 to 1000`
  `"step": 0.1`, `"step": 0.001`         => `"depths_mm": has more than 2000 depths`
  `"cutter"`, `"cuter"`                  => "line 11: cuter isn't allowed here. Did you mean cutter?"
}
