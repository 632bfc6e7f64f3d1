// Polynomials on the unit circle: the one that has given roots, and the one that fits given values.
import math { pi }
import ./complex { Polar, Values, points_per_row }

// A fit is complete once the top quarter of its coefficients add up to less than the first of
// these, apart from a share of the whole that's no more than rounding.
const max_tail = 1e-4
const rounding_share = 1e-11

// A fit is only used where its value is this many times its error.
const min_value_per_error = 100.0

// Returns 1 - z / root.
pub simd fn factor(root: Polar, z: Values) -> Values {
  size = (-root.log_size).exp()
  reciprocal = Values {
    real: [size * root.angle.cos(); points_per_row],
    imaginary: [-size * root.angle.sin(); points_per_row],
  }

  Values.all(1.0) - z * reciprocal
}

// The polynomial that has these roots, and is 1 at zero.
pub simd fn with_roots(roots: [Polar], z: Values) -> Values {
  var product = Values.all(1.0)
  for root in roots { product = product * factor(root, z) }
  product
}

// Points that are spread evenly over the top half of the unit circle. A real polynomial's values on
// the bottom half are the mirror image.
fn half_circle(rows: Size) -> List<Values> {
  count = rows * points_per_row
  angles = List.filled_by(count, i => pi * (F64(i) + 0.5) / F64(count))
  angles.chunks(points_per_row).map(complex.on_circle)
}

// The coefficients, lowest power first, of the real polynomial that has these values at the points
// of a `half_circle`. There are two for each point.
simd fn through(points: [Values], values: [Values]) -> List<F64> {
  count = points.size * points_per_row
  var coefficients = List.filled(2 * count, 0.0)
  for row, value in values {
    turn_back = points[row].reciprocal()
    var term = value / F64(count)
    for edit coefficient in coefficients {
      coefficient += term.real.sum()
      term = term * turn_back
    }
  }

  coefficients
}

// A cheap stand-in, on the unit circle, for a real polynomial that's slow to work out.
pub type Fit { coefficients: List<F64>, tail: F64, rounding: F64, pub readonly mean_log_size: F64 }

pub fn Fit.new(rows: Size, values_at: fn(Values) -> Values) -> Fit {
  points = half_circle(rows)
  values = points.map(values_at)
  coefficients = through(points, values)
  var log_sizes = 0.0
  for row in values {
    for k in 0..points_per_row { log_sizes += row.size_at(k).ln() }
  }

  Fit {
    tail: coefficients.last_items(coefficients.size / 4).sum(term => term.abs()),
    rounding: rounding_share * coefficients.sum(term => term.abs()),
    mean_log_size: log_sizes / F64(rows * points_per_row),
    coefficients,
  }
}

pub fn Fit.degree(self) -> Int { @coefficients.size - 1 }
pub fn Fit.is_complete(self) -> Bool { @tail < max_tail + @rounding }

// This is none if the fit's error could matter at any of the points.
pub simd fn Fit.at(self, z: Values) -> Values? {
  require @is_complete()

  var value = Values.all(0.0)
  for coefficient in reverse @coefficients { value = value * z + Values.all(coefficient) }
  for k in 0..points_per_row {
    if value.size_at(k) < min_value_per_error * (@tail + @rounding) { return none }
  }

  value
}
