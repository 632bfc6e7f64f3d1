import ./samples { example_text }

// Returns why the example is refused once `part` of it has been replaced.
fn refusal(part: Str, replacement: Str) -> Text {
  _ = parse(example_text.replace(part, replacement)) catch e { return "{e}" }
  "accepted"
}

test "the example is read" {
  job = parse(example_text)
  expect job.spindle.modes.size == 4
  expect job.spindle.modes[2].axis == :y
  expect job.cut == Cut { milling: :down, width_mm: 10, feed_per_tooth_mm: 0.12 }
  expect job.speeds_rpm.list().size == 201
  expect job.depths_mm.list().size == 100
}

test "a range stops at the last step that isn't past its end" {
  expect Speeds { from: 1000, to: 1250, step: 100 }.list() == [1000, 1100, 1200]
  expect Speeds { from: 1000, to: 1000, step: 100 }.list() == [1000]
  expect Depths { from: 0.1, to: 0.3, step: 0.1 }.list() == [0.1, 0.2, 0.3]
}

test refusal {
  `"teeth": 3`, `"teeth": 0`             => `"cutter.teeth": must be 1 to 100`
  `0.035`, `3.5`                         => `"spindle.modes[0].damping_ratio": must be 0.001 to 0.5`
  `880`, `1e999`                         => `"spindle.modes[0].frequency_hz": is out of range`
  `"width_mm": 10`, `"width_mm": 16`     => "accepted"
  `"width_mm": 10`, `"width_mm": "16"`   => "accepted"
  `"width_mm": 10`, `"width_mm": 16.001` => "the cut is wider than the cutter"
  `0.12`, `0.1205`                       => `"cut.feed_per_tooth_mm": must have at most 3 digits after the point`
  `"to": 24000`, `"to": 3999`            => `"speeds_rpm": starts above its end`
  `"step": 100`, `"step": 10`            => `"speeds_rpm": has more than 2000 speeds`
  `"step": 0.1`, `"step": 0`             => `"depths_mm.step": must be 0.001 to 1000`
  `"step": 0.1`, `"step": 0.001`         => `"depths_mm": has more than 2000 depths`
  `"cutter"`, `"cuter"`                  => "line 11: cuter isn't allowed here. Did you mean cutter?"
}

fn tolerance_refusal(tolerance: Str) -> Text {
  refusal(`"cutter"`, `"tolerance": ` + tolerance + `, "cutter"`)
}

test tolerance_refusal {
  `{"frequency_percent": 0, "material_percent": 0}` => "accepted"
  `{"frequency_percent": 20, "material_percent": 50}` => "accepted"
  `{"frequency_percent": 20.001, "material_percent": 10}` => `"tolerance.frequency_percent": must be 0 to 20`
  `{"frequency_percent": -0.001, "material_percent": 10}` => `"tolerance.frequency_percent": must be 0 to 20`
  `{"frequency_percent": 2, "material_percent": 50.001}` => `"tolerance.material_percent": must be 0 to 50`
  `{"frequency_percent": 2, "material_percent": 0.0005}` => `"tolerance.material_percent": must have at most 3 digits after the point`
  `{"frequency_percent": 2}` => `"tolerance.material_percent": is needed`
  `{"frequency_percent": "2", "material_percent": 10}` => `"tolerance.frequency_percent": must be a number`
  `{"frequency_percent": 2, "material_percent": 10, "damping_percent": 1}` => `"tolerance": line 11: the name at column 65 isn't allowed here`
  `null`                     => `"tolerance": is null`
  `[2, 10]`                  => `"tolerance": must be an object`
  `{"frequency_percent": 2, "material_percent": "10"}` => `"tolerance.material_percent": must be a number`
  `{"material_percent": "10", "frequency_percent": "2"}` => `"tolerance.frequency_percent": must be a number`
  `{"frequency_percent": "21", "material_percent": 10}` => `"tolerance.frequency_percent": must be 0 to 20`
}

// Returns why the example is refused with these ranges, at 20% in frequency and 50% in material.
fn cover_refusal(speeds: Speeds, depths: Depths) -> Text {
  text = json.encode(Job { ..samples.example(), speeds_rpm: speeds, depths_mm: depths })
  tolerance = `"tolerance": {"frequency_percent": 20, "material_percent": 50}, "cutter"`
  _ = parse(text.replace(`"cutter"`, tolerance)) catch e { return "{e}" }
  "accepted"
}

test "the spans may cover 4000 speeds, and only those within the limits count" {
  depths = Depths { from: 1, to: 1, step: 1 }
  too_many = "the tolerance's spans cover more than 4000 speeds"

  // These cover 5,000 to 8,999 rpm, and then to 9,000.
  expect cover_refusal(Speeds { from: 6000, to: 7199, step: 1 }, depths) == "accepted"
  expect cover_refusal(Speeds { from: 6000, to: 7200, step: 1 }, depths) == too_many

  // These cover 400,025 to 500,000 rpm, and then from 400,000.
  expect cover_refusal(Speeds { from: 480_050, to: 500_000, step: 25 }, depths) == "accepted"
  expect cover_refusal(Speeds { from: 480_025, to: 500_000, step: 25 }, depths) == too_many
}

test "the spans may cover 4000 depths, and only those within the limits count" {
  speeds = Speeds { from: 1000, to: 1000, step: 1 }
  too_many = "the tolerance's spans cover more than 4000 depths"

  // These cover 0.501 to 4.5 mm, and then from 0.5.
  expect cover_refusal(speeds, Depths { from: 1.002, to: 3, step: 0.001 }) == "accepted"
  expect cover_refusal(speeds, Depths { from: 1.001, to: 3, step: 0.001 }) == too_many

  // These cover 499.906 to 1,000 mm, and then 4,001 depths from 500.
  expect cover_refusal(speeds, Depths { from: 1000, to: 1000, step: 0.126 }) == "accepted"
  expect cover_refusal(speeds, Depths { from: 1000, to: 1000, step: 0.125 }) == too_many
}
