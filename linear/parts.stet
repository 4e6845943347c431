// Complex vectors as real ones. With its real parts and its imaginary parts laid side by side, a
// vector has the same length, and the same distance from another.

import math
import ./scalar { Complex }
import ./vector { Vector }

pub fn real(rows: [List<Complex>]) -> List<Vector> { rows.map(row => row.map(z => z.re)) }

pub fn imaginary(rows: [List<Complex>]) -> List<Vector> { rows.map(row => row.map(z => z.im)) }

pub fn widened(rows: [Vector]) -> List<List<Complex>> {
  rows.map(row => row.map(x => Complex(x, 0.0)))
}

pub fn joined(re: [Vector], im: [Vector]) -> List<List<Complex>> {
  require re.size == im.size

  List.filled_by(re.size, at => joined_row(re[at], im[at]))
}

fn joined_row(re: [F64], im: [F64]) -> List<Complex> {
  require re.size == im.size

  List.filled_by(re.size, i => Complex(re[i], im[i]))
}

pub fn side_by_side(rows: [List<Complex>]) -> List<Vector> {
  rows.map(row => row.map(z => z.re) + row.map(z => z.im))
}

pub fn from_side_by_side(rows: [Vector]) -> List<List<Complex>> {
  rows.map(row => joined_row(row[..row.size / 2], row[row.size / 2..]))
}

// Side-by-side rows, each multiplied by i.
pub fn times_i(rows: [Vector]) -> List<Vector> {
  rows.map(row => vector.scaled(row[row.size / 2..], -1.0) + row[..row.size / 2])
}

// The conjugate of a side-by-side row.
pub fn conjugated(row: [F64]) -> Vector {
  row[..row.size / 2] + vector.scaled(row[row.size / 2..], -1.0)
}

// The inner product of two side-by-side rows. It's exactly real if they're equal.
pub fn inner(a: [F64], b: [F64]) -> Complex {
  half = a.size / 2
  Complex(math.dot(a, b), math.dot(a[half..], b[..half]) - math.dot(a[..half], b[half..]))
}

// The squared distance from `a` to `factor * b`, for two side-by-side rows.
pub fn squared_gap(a: [F64], b: [F64], factor: Complex) -> F64 {
  require a.size == b.size

  half = a.size / 2
  var total = 0.0
  for i in 0..half {
    gap = Complex(a[i], a[half + i]) - factor * Complex(b[i], b[half + i])
    total += gap.re * gap.re + gap.im * gap.im
  }

  total
}
