// Returns the label of a ripple that's multiplied by `factor` in each window, and when it came.
fn judged(first: F64, factor: F64) -> (Label, Int) {
  var watch = Watch(), ripple = first, windows = 1
  loop {
    if watch.observe(ripple) is some(label) { return (label, windows) }
    ripple *= factor
    windows += 1
  }
}

test judged {
  0.5, 0.1            => (:stable, 6)
  0.5, 0.8            => (:stable, 41)
  0.5, 0.9            => (:unclear, 48)
  0.5, 0.99           => (:unclear, 48)
  0.5, 1.0            => (:unstable, 5)
  0.5, 1.1            => (:unstable, 5)
  0.5, 1000.0         => (:unstable, 2)
  0.0005, 1.0         => (:unclear, 48)
  0.0005, 1.1         => (:unstable, 33)
  0.009, 1.0          => (:unclear, 48)
  0.011, 1.0          => (:unstable, 5)
  F64.infinity(), 1.0 => (:unstable, 1)
  F64.nan(), 1.0      => (:unstable, 1)
}

test "a ripple that swells for a while can still die out" {
  var watch = Watch()
  for ripple in [0.5, 0.7, 0.6, 0.55, 0.2, 0.3, 0.01, 0.00002] {
    expect watch.observe(ripple) is none
  }

  expect watch.observe(0.00001) == :stable
}

test "one quiet window isn't enough" {
  var watch = Watch()
  for ripple in [0.1, 0.00009, 0.0003, 0.00009] { expect watch.observe(ripple) is none }
}

test "the ceiling comes down to the last level in the last window that a cut may stall" {
  var watch = Watch()
  for ripple in [0.5, 0.6, 0.6, 0.6] {
    expect watch.ceiling() == 100.0
    expect watch.observe(ripple) is none
  }

  expect watch.ceiling() == 0.49
}

test "the ceiling stays above a ripple that may be noise" {
  var watch = Watch()
  for _ in 0..9 { expect watch.observe(0.0005) is none }
  expect watch.ceiling() == 0.01
}
