import random
import ./complex { is_close }

test "a fit has the polynomial's values between the points that it was given" (seed: u64) {
  var rng = random.new(seed), roots = List<Polar>()
  for _ in 0..=rng.below(3) {
    (log_size, angle) = (-(0.05 + 0.1 * F64(rng.below(13))).ln(), pi * rng.float())
    roots.extend([Polar { log_size, angle }, Polar { log_size, angle: -angle }])
  }

  fit = Fit(1 + rng.below(3), z => with_roots(roots, z))
  expect fit.coefficients[0].is_near(1.0, 1e-12)
  rounding = 1e-13 * fit.coefficients.sum(term => term.abs())
  for z in half_circle(4) {
    expect fit.at(z) is some(value) and is_close(value, with_roots(roots, z), rounding)
  }
}

test "a fit gives no values near a crowd of roots, and isn't complete with too few points" {
  crowd = List.filled(12, Polar { log_size: 0.01, angle: 0.0 })
  points = half_circle(2)
  fit = Fit(1, z => with_roots(crowd, z))
  expect fit.at(points[0]) is none and fit.at(points[1]) is not none
  expect not Fit(1, z => with_roots(crowd + crowd + crowd, z)).is_complete()
}
