import random
import ./polynomial

// The coefficients have the lowest power first.
fn has_no_root_inside(coefficients: [F64]) -> Bool {
  has_only_roots_outside(max(coefficients.size, 31), [], z => {
    var value = Values.all(0.0)
    for coefficient in reverse coefficients { value = value * z + Values.all(coefficient) }
    value
  })
}

test has_no_root_inside {
  [1.0]                 => true
  [1.0, -0.99]          => true
  [1.0, -1.0]           => false
  [1.0, 0.0, 1.0]       => false
  [1.0, 0.0, 1.01]      => false
  [1.0, -1.2, 0.11]     => false
  [1.0, 0.0, 1e9]       => false
  [1.0, F64.nan(), 0.0] => false
}

test "a term that turns many times isn't missed" {
  gap = List.filled(each(0..70), 0.0)
  expect has_no_root_inside([1.0] + gap + [0.9]) and not has_no_root_inside([1.0] + gap + [1.1])
}

// The real polynomial that has these roots and their mirror images.
fn mirrored(roots: [Polar], z: Values) -> Values {
  images = roots.map(root => Polar { ..root, angle: -root.angle })
  polynomial.with_roots(roots, z) * polynomial.with_roots(images, z)
}

test "a polynomial's values show whether it has a root inside the circle" (seed: u64) {
  var rng = random.new(seed)
  roots = List.filled_by(1 + rng.below(3), _ => {
    Polar { log_size: -(0.05 + 0.1 * F64(rng.below(13))).ln(), angle: pi * rng.float() }
  })

  found = has_only_roots_outside(31, [], z => mirrored(roots, z))
  expect found == roots.all(root => root.log_size > 0.0)
}

test "roots that are barely inside are found in a crowd of others, and behind poles" (seed: u64) {
  var rng = random.new(seed)
  (middle, scale) = (pi * rng.float(), F64(10.0).pow(-1.0 - 4.0 * rng.float()))
  poles = List.filled_by(2 + rng.below(23), _ => {
    Polar { log_size: scale, angle: middle + scale * F64(rng.below(3)) }
  })

  // Those that are inside are all in one place, which may be far from their poles.
  (inside, shift) = (each(0, 1, 2), each(0.0, 100.0 * scale))
  roots = List.filled_by(poles.size, i => {
    if i < inside {
      Polar { log_size: -scale, angle: middle + shift }
    } else {
      Polar { log_size: scale * (0.01 + rng.float()), angle: middle + shift * rng.float() }
    }
  })

  found = has_only_roots_outside(2 * roots.size, poles, z => {
    var value = Values.all(1.0)
    for i, root in roots {
      value = value * mirrored([root], z) * mirrored([poles[i]], z).reciprocal()
    }

    value
  })

  expect found == (inside == 0)
}
