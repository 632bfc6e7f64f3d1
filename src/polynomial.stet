// Complex numbers around the unit circle, and what a polynomial's values there say of its roots.
import math { pi }

pub const points_per_row = 16

pub type Row = [F64; points_per_row]

// A complex number for each of a row of points.
pub data Values { real: Row, imaginary: Row }

pub Values is vector

pub inline fn Values.all(real: F64) -> Values {
  Values { real: [real; points_per_row], imaginary: [0.0; points_per_row] }
}

pub inline fn Values.times(self, other: Values) -> Values {
  var product = self
  for k in 0..points_per_row {
    product.real[k] = @real[k] * other.real[k] - @imaginary[k] * other.imaginary[k]
    product.imaginary[k] = @real[k] * other.imaginary[k] + @imaginary[k] * other.real[k]
  }

  product
}

inline fn Values.reciprocal(self) -> Values {
  var flipped = self
  for k in 0..points_per_row {
    square = @real[k] * @real[k] + @imaginary[k] * @imaginary[k]
    flipped.real[k] = @real[k] / square
    flipped.imaginary[k] = -@imaginary[k] / square
  }

  flipped
}

// Points that are spread evenly over the top half of the unit circle. A real polynomial's values on
// the bottom half are the mirror image.
pub fn half_circle(rows: Size) -> List<Values> {
  List.filled_by(rows, row => {
    var points = Values.all(0.0)
    for k in 0..points_per_row {
      angle = pi * (F64(row * points_per_row + k) + 0.5) / F64(rows * points_per_row)
      (points.real[k], points.imaginary[k]) = (angle.cos(), angle.sin())
    }

    points
  })
}

// The points share each step, so there's no search for a pivot. One that's zero gives a NaN.
pub simd fn determinant(take matrix: List<List<Values>>) -> Values {
  var product = Values.all(1.0)
  for last in reverse 0..matrix.size {
    product = product * matrix[last][last]
    scale = matrix[last][last].reciprocal()
    for line in 0..last {
      share = matrix[line][last] * scale
      for i in 0..last { matrix[line][i] -= share * matrix[last][i] }
    }
  }

  product
}

// The coefficients, lowest power first, of the real polynomial that has these values at the points
// of a `half_circle`. There are two for each point.
pub simd fn through(points: [Values], values: [Values]) -> List<F64> {
  count = points.size * points_per_row
  var coefficients = List.filled(2 * count, 0.0)
  for row, value in values {
    turn_back = points[row].reciprocal()
    var term = value / F64(count)
    for edit coefficient in coefficients {
      coefficient += term.real.sum()
      term = term * turn_back
    }
  }

  coefficients
}

// Whether every root is outside the unit circle, by the Schur-Cohn test. It's false if any
// coefficient is a NaN.
pub fn has_only_roots_outside(take coefficients: List<F64>) -> Bool {
  for degree in reverse 1..coefficients.size {
    share = coefficients[degree] / coefficients[0]
    if not (share.abs() < 1.0) { return false }
    coefficients = List.filled_by(degree, i => coefficients[i] - share * coefficients[degree - i])
  }

  true
}
