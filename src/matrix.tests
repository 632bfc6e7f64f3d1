import math { pi }
import ./complex { is_close }

test "each point gets its own determinant" {
  z = complex.on_circle(List.filled_by(16, k => pi * (F64(k) + 0.5) / 16.0))
  (one, two) = (Values.all(1.0), Values.all(2.0))
  found = determinant([[z, one, two], [two, z, one], [one, two, z]])
  expect is_close(found, z * z * z - z * 6.0 + Values.all(9.0))
}
