// Plain arithmetic on complex vectors. It shares nothing with the package but the number type.

import math { tau }
import random { Rng }
import symmetry { Complex }
import ./helpers

pub type Rows = List<List<Complex>>

pub const zero = Complex(0.0, 0.0)
pub const one = Complex(1.0, 0.0)
pub const i = Complex(0.0, 1.0)

pub fn c(re: F64, im: F64 = 0.0) -> Complex { Complex(re, im) }

pub fn random_rows(edit rng: Rng, count: Size, dimension: Size) -> Rows {
  List.filled_by(count, _ => List.filled_by(dimension, _ => Complex(rng.normal(), rng.normal())))
}

pub fn phase_at(angle: F64) -> Complex { Complex(angle.cos(), angle.sin()) }

pub fn random_phase(edit rng: Rng) -> Complex { phase_at(tau * rng.float()) }

pub fn times(row: [Complex], factor: Complex) -> List<Complex> { row.map(z => z * factor) }

pub fn conjugated(rows: Rows) -> Rows { rows.map(row => row.map(z => Complex(z.re, -z.im))) }

// Each row as a real one that's twice as long.
pub fn flattened(rows: Rows) -> helpers.Rows {
  rows.map(row => row.map(z => z.re) + row.map(z => z.im))
}

pub fn distance(a: Rows, b: Rows) -> F64 { helpers.distance(flattened(a), flattened(b)) }

pub fn size_of(rows: Rows) -> F64 { helpers.size_of(flattened(rows)) }

pub fn gap(a: Complex, b: Complex) -> F64 { (a.re - b.re).hypot(a.im - b.im) }

pub fn product(a: Rows, b: Rows) -> Rows {
  a.map(row => List.filled_by(b[0].size, column => {
    var total = zero
    for at, weight in row { total += weight * b[at][column] }
    total
  }))
}

pub fn identity(size: Size) -> Rows {
  List.filled_by(size, p => List.filled_by(size, q => if p == q { one } else { zero }))
}

// A random phase for each row, and then a random rotation in each plane of two rows.
pub fn random_unitary(edit rng: Rng, size: Size) -> Rows {
  var rows = identity(size).map(row => times(row, random_phase(edit rng)))
  for p in 0..size {
    for q in 0..p {
      angle = tau * rng.float()
      (cos, sin) = (one * angle.cos(), random_phase(edit rng) * angle.sin())
      turned = product([[cos, -sin], [sin.conj(), cos]], [rows[p], rows[q]])
      (rows[p], rows[q]) = (turned[0], turned[1])
    }
  }

  rows
}

// The rows and i times the rows, which span the same subspace with real weights.
fn with_quarter_turns(rows: Rows) -> helpers.Rows {
  flattened(rows + rows.map(row => times(row, i)))
}

pub fn is_orthonormal(rows: Rows) -> Bool { helpers.is_orthonormal(with_quarter_turns(rows)) }

// The singular values, largest first. The real rows have each of them twice.
pub fn extents(rows: Rows) -> List<F64> {
  doubled = helpers.extents(with_quarter_turns(rows))
  List.filled_by(rows.size, at => doubled[2 * at])
}

// Labels each value with the first position that a chain of ties leads to.
pub fn tie_labels(values: [Complex], limit: F64) -> List<Int> {
  var labels = List<Int>.filled_by(values.size, at => at)
  for _ in values {
    for p, a in values {
      for q, b in values {
        if gap(a, b) <= limit { labels[p] = min(labels[p], labels[q]) }
      }
    }
  }

  labels
}
