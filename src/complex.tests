pub fn is_close(a: Values, b: Values, limit: F64 = 1e-12) -> Bool {
  error = a - b
  error.real.all(it => it.abs() < limit) and error.imaginary.all(it => it.abs() < limit)
}
