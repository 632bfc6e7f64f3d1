// The determinant of a complex matrix, for each of a row of points.
import ./complex { Values }

// The points share each step, so there's no search for a pivot. One that's zero gives a NaN.
pub simd fn determinant(take matrix: List<List<Values>>) -> Values {
  var product = Values.all(1.0)
  for last in reverse 0..matrix.size {
    product = product * matrix[last][last]
    scale = matrix[last][last].reciprocal()
    for line in 0..last {
      share = matrix[line][last] * scale
      for i in 0..last { matrix[line][i] -= share * matrix[last][i] }
    }
  }

  product
}
