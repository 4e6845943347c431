// Arithmetic on vectors, and on matrices that are kept as lists of rows. A `Vector` is real.

import math
import ./scalar { Scalar }

pub type Vector = List<F64>

pub fn largest_magnitude<T: Scalar>(vector: [T]) -> F64 {
  var largest = 0.0
  for x in vector { largest = max(largest, x.magnitude()) }
  largest
}

// The sum of the products of `a`'s coordinates and the conjugates of `b`'s. If `b` has length 1,
// that's how much of it there is in `a`.
pub fn inner<T: Scalar>(a: [T], b: [T]) -> T {
  require a.size == b.size

  math.sum_of_pairs(a, b, (x, y) => x * y.conj())
}

// The Euclidean length, even if the squares of the coordinates would overflow or underflow.
pub fn length<T: Scalar>(vector: [T]) -> F64 {
  squared = math.sum_of(vector, x => squared_magnitude(x))
  if squared.is_nan() or 1e-280 < squared < 1e280 { return squared.sqrt() }

  largest = largest_magnitude(vector)
  if largest == 0.0 or not largest.is_finite() { return largest }
  largest * math.sum_of(vector, x => squared_magnitude(x / largest)).sqrt()
}

fn squared_magnitude<T: Scalar>(x: T) -> F64 { (x * x.conj()).real() }

pub fn sum<T: Scalar>(a: [T], b: [T]) -> List<T> {
  require a.size == b.size

  List.filled_by(a.size, i => a[i] + b[i])
}

pub fn difference<T: Scalar>(a: [T], b: [T]) -> List<T> {
  require a.size == b.size

  List.filled_by(a.size, i => a[i] - b[i])
}

pub fn distance<T: Scalar>(a: [T], b: [T]) -> F64 { length(difference(a, b)) }

// The length of all the rows laid end to end, which is the Frobenius norm.
pub fn total_length<T: Scalar>(rows: [List<T>]) -> F64 { length(rows.map(row => length(row))) }

// How far each row of `a` is from the same row of `b`.
pub fn distances<T: Scalar>(a: [List<T>], b: [List<T>]) -> List<F64> {
  require a.size == b.size

  List.filled_by(a.size, i => distance(a[i], b[i]))
}

pub fn total_distance<T: Scalar>(a: [List<T>], b: [List<T>]) -> F64 { length(distances(a, b)) }

pub fn scaled<T: Scalar>(vector: [T], factor: F64) -> List<T> { vector.map(x => x * factor) }

pub fn conjugated<T: Scalar>(vector: [T]) -> List<T> { vector.map(x => x.conj()) }

// The unit vector that points the same way. A zero vector stays zero.
pub fn direction<T: Scalar>(vector: [T]) -> List<T> {
  size = length(vector)
  vector.map(x => if size == 0.0 { T(0) } else { x / size })
}

pub fn directions<T: Scalar>(rows: [List<T>]) -> List<List<T>> { rows.map(row => direction(row)) }

// The squared distance from `a` to `factor * b`. Expanding it into dot products would lose half of
// the digits of a small distance.
pub fn squared_gap(a: [F64], b: [F64], factor: F64) -> F64 {
  require a.size == b.size

  math.sum_of_pairs(a, b, (x, y) => (x - factor * y) * (x - factor * y))
}

// The dot product of two lists of rows, each laid end to end.
pub fn total_dot(a: [Vector], b: [Vector]) -> F64 {
  require a.size == b.size

  math.sum_of_pairs(a, b, (x, y) => math.dot(x, y))
}

pub fn add_multiple<T: Scalar>(edit total: [T], vector: [T], factor: T) {
  require total.size == vector.size

  for i in 0..total.size { total[i] += factor * vector[i] }
}

// The sum of the rows, each multiplied by its weight.
fn combination<T: Scalar>(rows: [List<T>], weights: [T]) -> List<T> {
  require rows.size == weights.size, rows.size > 0

  var total = List.filled(rows[0].size, T(0))
  for at, row in rows { add_multiple(edit total, row, weights[at]) }
  total
}

pub fn product<T: Scalar>(a: [List<T>], b: [List<T>]) -> List<List<T>> {
  a.map(weights => combination(b, weights))
}

pub fn axis<T: Scalar>(dimension: Size, at: Int) -> List<T> {
  List.filled_by(dimension, i => if i == at { T(1) } else { T(0) })
}

// The rows of the identity matrix.
pub fn axes<T: Scalar>(dimension: Size) -> List<List<T>> {
  List.filled_by(dimension, at => axis<T>(dimension, at))
}

pub fn width<T: Scalar>(rows: [List<T>]) -> Size {
  if rows.is_empty() { 0 } else { rows[0].size }
}

pub fn transposed<T: Scalar>(rows: [List<T>]) -> List<List<T>> {
  List.filled_by(width(rows), column => rows.map(row => row[column]))
}
