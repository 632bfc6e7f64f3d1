// Complex numbers around the unit circle, and the polynomial that has given values there.
import math { pi }

pub const points_per_row = 16

// A fit is complete once the top quarter of its coefficients add up to less than the first of
// these, apart from a share of the whole that's no more than rounding.
const max_tail = 1e-4
const rounding_share = 1e-11

// A fit is only used where its value is this many times its error.
const min_value_per_error = 100.0

pub type Row = [F64; points_per_row]

// A complex number for each of a row of points.
pub data Values { real: Row, imaginary: Row }

pub Values is vector

pub inline fn Values.all(real: F64) -> Values {
  Values { real: [real; points_per_row], imaginary: [0.0; points_per_row] }
}

pub inline fn Values.times(self, other: Values) -> Values {
  var product = self
  for k in 0..points_per_row {
    product.real[k] = @real[k] * other.real[k] - @imaginary[k] * other.imaginary[k]
    product.imaginary[k] = @real[k] * other.imaginary[k] + @imaginary[k] * other.real[k]
  }

  product
}

pub inline fn Values.reciprocal(self) -> Values {
  var flipped = self
  for k in 0..points_per_row {
    square = @real[k] * @real[k] + @imaginary[k] * @imaginary[k]
    flipped.real[k] = @real[k] / square
    flipped.imaginary[k] = -@imaginary[k] / square
  }

  flipped
}

pub fn Values.size_at(self, k: Int) -> F64 { @real[k].hypot(@imaginary[k]) }

// A complex number, as the logarithm of its size and its angle.
pub data Polar { log_size: F64, angle: F64 }

// Returns 1 - z / root.
pub simd fn factor(root: Polar, z: Values) -> Values {
  size = (-root.log_size).exp()
  reciprocal = Values {
    real: [size * root.angle.cos(); points_per_row],
    imaginary: [-size * root.angle.sin(); points_per_row],
  }

  Values.all(1.0) - z * reciprocal
}

// The polynomial that has these roots, and is 1 at zero.
pub simd fn with_roots(roots: [Polar], z: Values) -> Values {
  var product = Values.all(1.0)
  for root in roots { product = product * factor(root, z) }
  product
}

// Points that are spread evenly over the top half of the unit circle. A real polynomial's values on
// the bottom half are the mirror image.
fn half_circle(rows: Size) -> List<Values> {
  List.filled_by(rows, row => {
    var points = Values.all(0.0)
    for k in 0..points_per_row {
      angle = pi * (F64(row * points_per_row + k) + 0.5) / F64(rows * points_per_row)
      (points.real[k], points.imaginary[k]) = (angle.cos(), angle.sin())
    }

    points
  })
}

// The points share each step, so there's no search for a pivot. One that's zero gives a NaN.
pub simd fn determinant(take matrix: List<List<Values>>) -> Values {
  var product = Values.all(1.0)
  for last in reverse 0..matrix.size {
    product = product * matrix[last][last]
    scale = matrix[last][last].reciprocal()
    for line in 0..last {
      share = matrix[line][last] * scale
      for i in 0..last { matrix[line][i] -= share * matrix[last][i] }
    }
  }

  product
}

// The coefficients, lowest power first, of the real polynomial that has these values at the points
// of a `half_circle`. There are two for each point.
simd fn through(points: [Values], values: [Values]) -> List<F64> {
  count = points.size * points_per_row
  var coefficients = List.filled(2 * count, 0.0)
  for row, value in values {
    turn_back = points[row].reciprocal()
    var term = value / F64(count)
    for edit coefficient in coefficients {
      coefficient += term.real.sum()
      term = term * turn_back
    }
  }

  coefficients
}

// A cheap stand-in, on the unit circle, for a real polynomial that's slow to work out.
pub type Fit { coefficients: List<F64>, tail: F64, rounding: F64, pub readonly mean_log_size: F64 }

pub fn Fit.new(rows: Size, values_at: fn(Values) -> Values) -> Fit {
  points = half_circle(rows)
  values = points.map(values_at)
  coefficients = through(points, values)
  var log_sizes = 0.0
  for row in values {
    for k in 0..points_per_row { log_sizes += row.size_at(k).ln() }
  }

  Fit {
    tail: coefficients.last_items(coefficients.size / 4).sum(term => term.abs()),
    rounding: rounding_share * coefficients.sum(term => term.abs()),
    mean_log_size: log_sizes / F64(rows * points_per_row),
    coefficients,
  }
}

pub fn Fit.degree(self) -> Int { @coefficients.size - 1 }
pub fn Fit.is_complete(self) -> Bool { @tail < max_tail + @rounding }

// This is none if the fit's error could matter at any of the points.
pub simd fn Fit.at(self, z: Values) -> Values? {
  require @is_complete()

  var value = Values.all(0.0)
  for coefficient in reverse @coefficients { value = value * z + Values.all(coefficient) }
  for k in 0..points_per_row {
    if value.size_at(k) < min_value_per_error * (@tail + @rounding) { return none }
  }

  value
}
