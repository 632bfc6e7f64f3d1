// Complex numbers. They come a row at a time, so that their arithmetic runs in SIMD lanes.

pub const points_per_row = 16

pub type Row = [F64; points_per_row]

// A complex number for each of a row of points.
pub data Values { real: Row, imaginary: Row }

pub Values is vector

pub inline fn Values.all(real: F64) -> Values {
  Values { real: [real; points_per_row], imaginary: [0.0; points_per_row] }
}

pub inline fn Values.times(self, other: Values) -> Values {
  var product = self
  for k in 0..points_per_row {
    product.real[k] = @real[k] * other.real[k] - @imaginary[k] * other.imaginary[k]
    product.imaginary[k] = @real[k] * other.imaginary[k] + @imaginary[k] * other.real[k]
  }

  product
}

pub inline fn Values.reciprocal(self) -> Values {
  var flipped = self
  for k in 0..points_per_row {
    square = @real[k] * @real[k] + @imaginary[k] * @imaginary[k]
    flipped.real[k] = @real[k] / square
    flipped.imaginary[k] = -@imaginary[k] / square
  }

  flipped
}

pub fn Values.size_at(self, k: Int) -> F64 { @real[k].hypot(@imaginary[k]) }

// A complex number, as the logarithm of its size and its angle.
pub data Polar { log_size: F64, angle: F64 }

// The points of the unit circle at these angles. If there are too few for a row, the rest are at 1.
pub fn on_circle(angles: [F64]) -> Values {
  var points = Values.all(1.0)
  for k, angle in angles {
    (points.real[k], points.imaginary[k]) = (angle.cos(), angle.sin())
  }

  points
}
