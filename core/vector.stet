// Arithmetic on lists that have a number for each step.
import math

// Has 1 for each step of the path, and 0 for the others.
pub fn indicator(step_count: Size, path: [Size]) -> List<F64> {
  var values = List.filled(step_count, 0.0)
  for step in path { values[step] = 1.0 }
  values
}

pub simd fn add_multiple(edit values: [F64], factor: F64, other: [F64]) {
  require values.size == other.size

  for i in 0..values.size { values[i] += factor * other[i] }
}

// Replaces a and b with two mixes of them. If cos² + sin² is 1, no sum of squares changes.
pub simd fn rotate(edit a: [F64], edit b: [F64], cos: F64, sin: F64) {
  require a.size == b.size

  for i in 0..a.size {
    (a[i], b[i]) = (cos * a[i] + sin * b[i], cos * b[i] - sin * a[i])
  }
}

// The part of `values` that's at right angles to an orthonormal basis, scaled to a length of 1.
// There has to be such a part.
pub fn orthonormal_to(basis: [List<F64>], take values: List<F64>) -> List<F64> {
  // The second pass removes what rounding left behind in the first.
  for _ in 0..2 {
    for direction in basis {
      add_multiple(edit values, -math.dot(direction, values), direction)
    }
  }

  length = math.dot(values, values).sqrt()
  values.map(x => x / length)
}
