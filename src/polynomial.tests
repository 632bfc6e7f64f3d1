import random

test has_only_roots_outside {
  [1.0]                 => true
  [1.0, -0.99]          => true
  [1.0, -1.0]           => false
  [1.0, 0.0, 1.01]      => false
  [1.0, -1.2, 0.11]     => false
  [1.0, F64.nan(), 0.0] => false
}

test "a polynomial's values show whether it has a root inside the circle" (seed: u64) {
  var rng = random.new(seed), has_root_inside = false
  points = half_circle(1 + rng.below(3))
  var values = List.filled(points.size, Values.all(1.0))
  for _ in 0..=rng.below(3) {
    // This factor's two roots are 1 / growth from the center.
    growth = 0.05 + 0.1 * F64(rng.below(13))
    cosine = (pi * rng.float()).cos()
    if growth > 1.0 { has_root_inside = true }
    for row, z in points {
      factor = Values.all(1.0) - z * (2.0 * growth * cosine) + z * z * (growth * growth)
      values[row] = values[row] * factor
    }
  }

  fit = through(points, values)
  expect fit[0].is_near(1.0, 1e-12)
  expect has_only_roots_outside(fit) == not has_root_inside
}

test "each point gets its own determinant" {
  z = half_circle(1)[0]
  (one, two) = (Values.all(1.0), Values.all(2.0))
  found = determinant([[z, one, two], [two, z, one], [one, two, z]])
  error = found - (z * z * z - z * 6.0 + Values.all(9.0))
  expect error.real.all(it => it.abs() < 1e-12) and error.imaginary.all(it => it.abs() < 1e-12)
}
