// Arithmetic on lists that have a number for each step.
import math

// Has 1 for each step of the path, and 0 for the others.
pub fn indicator(step_count: Size, path: [Size]) -> List<F64> {
  var values = List.filled(step_count, 0.0)
  for step in path { values[step] = 1.0 }
  values
}

pub simd fn add_multiple(edit values: [F64], factor: F64, other: [F64]) {
  require values.size == other.size

  for i in 0..values.size { values[i] += factor * other[i] }
}

// Replaces two numbers with two mixes of them that have the same sum of squares. `shrink` is
// 1 - cos, with all of its digits even if the angle is tiny.
pub type Rotation { cos: F64, sin: F64, shrink: F64 }

// The smallest rotation that takes b to 0. They can't both be 0.
pub fn Rotation.clearing(a: F64, b: F64) -> Rotation {
  length = a.hypot(b).copysign(a)
  cos = a / length
  sin = b / length
  Rotation { cos, sin, shrink: sin * sin / (1.0 + cos) }
}

// `a` may be rotated billions of times, a little each time, and its rounding mustn't add up. So as
// in Kahan's summation, `carry` keeps the part of each change that was rounded off, for the next.
pub inline fn Rotation.apply(self, edit a: F64, edit carry: F64, edit b: F64) {
  before = a
  change = @sin * b - @shrink * before + carry
  a = before + change
  carry = change - (a - before)
  b = @cos * b - @sin * before
}

pub simd fn Rotation.apply_to_all(self, edit a: [F64], edit carries: [F64], edit b: [F64]) {
  require a.size == carries.size, a.size == b.size

  for i in 0..a.size { @apply(edit a[i], edit carries[i], edit b[i]) }
}

// The part of `values` that's at right angles to an orthonormal basis, scaled to a length of 1.
// There has to be such a part.
pub fn orthonormal_to(basis: [List<F64>], take values: List<F64>) -> List<F64> {
  // The second pass removes what rounding left behind in the first.
  for _ in 0..2 {
    for direction in basis {
      add_multiple(edit values, -math.dot(direction, values), direction)
    }
  }

  length = math.dot(values, values).sqrt()
  values.map(x => x / length)
}
