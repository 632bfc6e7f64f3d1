import ./samples

test rung_below {
  0.001 => 0.001
  0.049 => 0.049
  0.051 => 0.05
  3.327 => 3.2
  3.328 => 3.328
  1000  => 983.04
}

// The mode along y shrinks by e^6 in a pass at 4,681 rpm, and 4.5 N/µm over 1,834 N/mm² is 2.454
// mm.
test "the simulation is trusted until the tool fades between teeth, or the cut is stiffer" {
  expect trusted_depth(samples.slender(), 4680) == 0.0
  expect trusted_depth(samples.slender(), 4682).is_near(2454.0, 0.5)

  var slot = samples.slender()
  (slot.cutter.teeth, slot.cut.width_mm) = (4, 10)
  expect trusted_depth(slot, 4682).is_near(1227.0, 0.5)
}

test "only a stable label on a cut that chatters is changed" {
  simulated = each(Label.all)
  too_deep = if simulated == :stable { Label.unclear } else { simulated }
  expect vet_all(samples.slender(), [770, 780], [3.3, 3.6], Labels.of(List.filled(4, simulated)))
    == Labels.of([simulated, too_deep, simulated, too_deep])
}

test "a smooth cut stays stable above a rung that chatters" {
  narrow = samples.benchmark(:down, 0.5)
  (rpm, depth) = (Rpm(18_100), Millimeters(8.93))
  expect F64(depth.units) > trusted_depth(narrow, rpm)
  expect not linear.is_smooth(narrow, Setting { rpm, depth: rung_below(depth) })
  expect vet_all(narrow, [rpm], [depth], Labels.of([:stable])) == Labels.of([:stable])
}
