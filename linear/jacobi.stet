// Singular values and eigenvalues by Jacobi's methods. They aren't the fastest, but they keep small
// values accurate beside large ones, which matters for a shape that's nearly flat.

import ./scalar { Scalar }
import ./vector { Vector }

// Convergence is quadratic, and takes about ten sweeps. This only stops rounding from cycling.
const max_sweeps = 60

// One term of a singular value decomposition. The vectors have length 1, unless `size` is 0.
pub data Term<T: Scalar = F64> { size: F64, left: List<T>, right: List<T> }

// The matrix as a sum of terms `size * left * right^T`, largest first. There's one for each row or
// for each column, whichever are fewer. A complex `right` isn't conjugated in that sum.
pub fn singular_terms<T: Scalar>(rows: [List<T>]) -> List<Term<T>> {
  if rows.size <= vector.width(rows) { return terms_of_wide(rows) }
  terms_of_wide(vector.transposed(rows))
    .map(term => Term { size: term.size, left: term.right, right: term.left })
}

fn terms_of_wide<T: Scalar>(matrix: [List<T>]) -> List<Term<T>> {
  unit = max(vector.total_length(matrix), F64.smallest_normal())
  var rows = matrix.map(row => vector.scaled(row, 1.0 / unit))
  var weights = vector.axes<T>(rows.size)
  for _ in 0..max_sweeps {
    if not orthogonalize_pairs(edit rows, edit weights) { break }
  }

  terms = List.filled_by(rows.size, at => Term {
    size: vector.length(rows[at]) * unit,
    left: vector.conjugated(weights[at]),
    right: vector.direction(rows[at]),
  })

  terms.sorted_by(term => -term.size)
}

// Makes each pair of rows perpendicular in turn. Returns false if they all were already.
fn orthogonalize_pairs<T: Scalar>(edit rows: [List<T>], edit weights: [List<T>]) -> Bool {
  precision = F64.epsilon() * F64(vector.width(rows)).sqrt()
  var lengths = rows.map(row => vector.length(row)), changed = false
  for p in 0..rows.size {
    for q in p + 1..rows.size {
      // A row that the others span shrinks forever, and never becomes perpendicular to them.
      if min(lengths[p], lengths[q]) < 1e-60 { continue }
      coupling = vector.inner(rows[p], rows[q])
      if coupling.magnitude() <= precision * lengths[p] * lengths[q] { continue }

      angle = Angle.that_decouples(lengths[p] * lengths[p], lengths[q] * lengths[q], coupling)
      angle.rotate_rows(edit rows, p, q)
      angle.rotate_rows(edit weights, p, q)
      (lengths[p], lengths[q]) = (vector.length(rows[p]), vector.length(rows[q]))
      changed = true
    }
  }

  changed
}

pub data Eigenpair { value: F64, direction: Vector }

// The eigenpairs of a symmetric matrix, from the lowest value to the highest.
pub fn eigenpairs(take matrix: List<Vector>) -> List<Eigenpair> {
  var directions = vector.axes<F64>(matrix.size)
  for _ in 0..max_sweeps {
    if not diagonalize_pairs(edit matrix, edit directions) { break }
  }

  pairs = List.filled_by(matrix.size, at => Eigenpair {
    value: matrix[at][at],
    direction: directions[at],
  })

  pairs.sorted_by(pair => pair.value)
}

// Zeroes each entry off the diagonal in turn. Returns false if they were all negligible already.
fn diagonalize_pairs(edit matrix: [Vector], edit directions: [Vector]) -> Bool {
  var changed = false
  for p in 0..matrix.size {
    for q in p + 1..matrix.size {
      coupling = matrix[p][q]
      if coupling.abs() <= F64.epsilon() * (matrix[p][p] * matrix[q][q]).abs().sqrt() { continue }

      angle = Angle.that_decouples(matrix[p][p], matrix[q][q], coupling)
      angle.rotate_rows(edit directions, p, q)
      angle.rotate_rows(edit matrix, p, q)
      for edit row in matrix { (row[p], row[q]) = angle.rotate(row[p], row[q]) }
      (matrix[p][q], matrix[q][p]) = (0.0, 0.0)
      changed = true
    }
  }

  changed
}

// A complex `sin` carries a phase as well.
type Angle<T: Scalar> { cos: F64, sin: T }

// The smallest angle that diagonalizes [[first, coupling], [coupling.conj(), second]].
fn Angle.that_decouples(first: F64, second: F64, coupling: T) -> Angle<T> {
  strength = coupling.magnitude()
  ratio = (second - first) / (2.0 * strength)
  tan = F64(1).copysign(ratio) / (ratio.abs() + ratio.hypot(1.0))
  cos = 1.0 / (1.0 + tan * tan).sqrt()
  Angle { cos, sin: coupling / strength * (cos * tan) }
}

fn Angle.rotate(self, x: T, y: T) -> (T, T) { (x * @cos - @sin * y, @sin.conj() * x + y * @cos) }

fn Angle.rotate_rows(self, edit rows: [List<T>], p: Int, q: Int) {
  rows.edit_two(p, q, (edit a, edit b) => @rotate_all(edit a, edit b))
}

simd fn Angle.rotate_all(self, edit xs: [T], edit ys: [T]) {
  require xs.size == ys.size

  for i in 0..xs.size { (xs[i], ys[i]) = @rotate(xs[i], ys[i]) }
}
