// Plain arithmetic for making and checking cases. It shares no code with the package.

import random { Rng }

pub type Rows = List<List<F64>>

pub fn random_rows(edit rng: Rng, count: Size, dimension: Size) -> Rows {
  List.filled_by(count, _ => List.filled_by(dimension, _ => rng.normal()))
}

pub fn times(row: [F64], factor: F64) -> List<F64> { row.map(x => x * factor) }

pub fn distance(a: Rows, b: Rows) -> F64 {
  var total = 0.0
  for i, row in a {
    for j, x in row { total = total.hypot(x - b[i][j]) }
  }

  total
}

pub fn is_close(a: F64, b: F64) -> Bool { (a - b).abs() <= 1e-11 }

pub fn permutations(count: Size) -> List<List<Int>> {
  var all: List<List<Int>> = [[]]
  for next in 0..count {
    all = all.flat_map(shorter => List.filled_by(next + 1, at => {
      var longer = copy shorter
      longer.insert(at, next)
      longer
    }))
  }

  all
}

// The rows in every order, with every choice of signs.
pub fn signed_permutations(rows: Rows) -> List<Rows> {
  permutations(rows.size).flat_map(order => List.filled_by(1 << rows.size, signs => {
    order.map(at => times(rows[at], if ((signs >> at) & 1) == 1 { -1.0 } else { 1.0 }))
  }))
}

pub fn dot(a: [F64], b: [F64]) -> F64 {
  var total = 0.0
  for i, x in a { total += x * b[i] }
  total
}

pub fn product(a: Rows, b: Rows) -> Rows {
  a.map(row => List.filled_by(b[0].size, column => dot(row, b.map(other => other[column]))))
}

pub fn is_orthonormal(rows: Rows) -> Bool {
  for i, a in rows {
    for j, b in rows {
      if not is_close(dot(a, b), if i == j { 1.0 } else { 0.0 }) { return false }
    }
  }

  true
}
