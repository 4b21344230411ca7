// Arithmetic on whole lists of floats.

pub simd fn multiply(a: [F64], b: [F64]) -> List<F64> {
  require a.size == b.size

  List.filled_by(a.size, i => a[i] * b[i])
}

// Subtracts amount × shape from values.
pub simd fn subtract(edit values: [F64], amount: F64, shape: [F64]) {
  require values.size == shape.size

  for i, edit value in values { value -= amount * shape[i] }
}
