// Arithmetic on vectors, and on matrices that are kept as lists of rows.

import math

pub type Vector = List<F64>

pub fn largest_magnitude(vector: [F64]) -> F64 {
  var largest = 0.0
  for x in vector { largest = max(largest, x.abs()) }
  largest
}

// The Euclidean length, even if the squares of the coordinates would overflow or underflow.
pub fn length(vector: [F64]) -> F64 {
  squared = math.dot(vector, vector)
  if squared.is_nan() or 1e-280 < squared < 1e280 { return squared.sqrt() }

  largest = largest_magnitude(vector)
  if largest == 0.0 or not largest.is_finite() { return largest }
  largest * math.sum_of(vector, x => (x / largest) * (x / largest)).sqrt()
}

pub fn difference(a: [F64], b: [F64]) -> Vector {
  require a.size == b.size

  List.filled_by(a.size, i => a[i] - b[i])
}

pub fn distance(a: [F64], b: [F64]) -> F64 { length(difference(a, b)) }

// The length of all the rows laid end to end, which is the Frobenius norm.
pub fn total_length(rows: [Vector]) -> F64 { length(rows.map(row => length(row))) }

// How far each row of `a` is from the same row of `b`.
pub fn distances(a: [Vector], b: [Vector]) -> List<F64> {
  require a.size == b.size

  List.filled_by(a.size, i => distance(a[i], b[i]))
}

pub fn total_distance(a: [Vector], b: [Vector]) -> F64 { length(distances(a, b)) }

pub fn scaled(vector: [F64], factor: F64) -> Vector { vector.map(x => x * factor) }

// The unit vector that points the same way. A zero vector stays zero.
pub fn direction(vector: [F64]) -> Vector {
  size = length(vector)
  vector.map(x => if size == 0.0 { 0.0 } else { x / size })
}

pub fn directions(rows: [Vector]) -> List<Vector> { rows.map(row => direction(row)) }

// The squared distance from `a` to `factor * b`. Expanding it into dot products would lose half of
// the digits of a small distance.
pub fn squared_gap(a: [F64], b: [F64], factor: F64) -> F64 {
  require a.size == b.size

  math.sum_of_pairs(a, b, (x, y) => (x - factor * y) * (x - factor * y))
}

// The dot product of two lists of rows, each laid end to end.
pub fn total_dot(a: [Vector], b: [Vector]) -> F64 {
  require a.size == b.size

  math.sum_of_pairs(a, b, (x, y) => math.dot(x, y))
}

pub fn add_multiple(edit total: [F64], vector: [F64], factor: F64) {
  require total.size == vector.size

  for i in 0..total.size { total[i] += factor * vector[i] }
}

// The sum of the rows, each multiplied by its weight.
fn combination(rows: [Vector], weights: [F64]) -> Vector {
  require rows.size == weights.size, rows.size > 0

  var total = List.filled(rows[0].size, 0.0)
  for at, row in rows { add_multiple(edit total, row, weights[at]) }
  total
}

pub fn product(a: [Vector], b: [Vector]) -> List<Vector> {
  a.map(weights => combination(b, weights))
}

pub fn axis(dimension: Size, at: Int) -> Vector {
  List.filled_by(dimension, i => if i == at { 1.0 } else { 0.0 })
}

pub fn identity(dimension: Size) -> List<Vector> {
  List.filled_by(dimension, at => axis(dimension, at))
}

pub fn width(rows: [Vector]) -> Size {
  if rows.is_empty() { 0 } else { rows[0].size }
}

pub fn transposed(rows: [Vector]) -> List<Vector> {
  List.filled_by(width(rows), column => rows.map(row => row[column]))
}
