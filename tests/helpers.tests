// Plain arithmetic for making and checking cases. It shares no code with the package.

import random { Rng }

pub type Rows = List<List<F64>>

pub fn random_rows(edit rng: Rng, count: Size, dimension: Size) -> Rows {
  List.filled_by(count, _ => List.filled_by(dimension, _ => rng.normal()))
}

pub fn times(row: [F64], factor: F64) -> List<F64> { row.map(x => x * factor) }

pub fn distance(a: Rows, b: Rows) -> F64 {
  var total = 0.0
  for i, row in a {
    for j, x in row { total = total.hypot(x - b[i][j]) }
  }

  total
}

pub fn size_of(rows: Rows) -> F64 { distance(rows, rows.map(row => times(row, 0.0))) }

pub fn is_close(a: F64, b: F64) -> Bool { (a - b).abs() <= 1e-11 }

// Whether they agree to about three digits.
pub fn is_about(found: F64, wanted: F64) -> Bool { (found / wanted - 1.0).abs() < 0.005 }

pub fn permutations(count: Size) -> List<List<Int>> {
  var all: List<List<Int>> = [[]]
  for next in 0..count {
    all = all.flat_map(shorter => List.filled_by(next + 1, at => {
      var longer = copy shorter
      longer.insert(at, next)
      longer
    }))
  }

  all
}

// The rows in every order, with every choice of signs.
pub fn signed_permutations(rows: Rows) -> List<Rows> {
  permutations(rows.size).flat_map(order => List.filled_by(1 << rows.size, signs => {
    order.map(at => times(rows[at], if ((signs >> at) & 1) == 1 { -1.0 } else { 1.0 }))
  }))
}

pub fn dot(a: [F64], b: [F64]) -> F64 {
  var total = 0.0
  for i, x in a { total += x * b[i] }
  total
}

pub fn product(a: Rows, b: Rows) -> Rows {
  a.map(row => List.filled_by(b[0].size, column => dot(row, b.map(other => other[column]))))
}

pub fn is_orthonormal(rows: Rows) -> Bool {
  for i, a in rows {
    for j, b in rows {
      if not is_close(dot(a, b), if i == j { 1.0 } else { 0.0 }) { return false }
    }
  }

  true
}

// The rows after a random rotation in each plane of two axes.
pub fn rotated(edit rng: Rng, take rows: Rows) -> Rows {
  for p in 0..rows[0].size {
    for q in 0..p {
      angle = rng.float() * 6.283
      (cos, sin) = (angle.cos(), angle.sin())
      for edit row in rows {
        (row[p], row[q]) = (cos * row[p] - sin * row[q], sin * row[p] + cos * row[q])
      }
    }
  }

  rows
}

// The rows as seen in one random mirror.
pub fn mirrored(edit rng: Rng, rows: Rows) -> Rows {
  normal = List.filled_by(rows[0].size, _ => rng.normal())
  rows.map(row => {
    depth = dot(row, normal) / dot(normal, normal)
    List.filled_by(row.size, i => row[i] - 2.0 * depth * normal[i])
  })
}

pub fn determinant(rows: Rows) -> F64 {
  var total = 0.0
  for order in permutations(rows.size) {
    var term = 1.0
    for i, j in order {
      term *= rows[i][j] * F64(-1).powi(order[..i].count(earlier => earlier > j))
    }

    total += term
  }

  total
}

// How far the rows reach along each of their principal axes, furthest first. These are the singular
// values, found by turning each pair of rows until they're perpendicular.
pub fn extents(take rows: Rows) -> List<F64> {
  for _ in 0..12 {
    for p in 0..rows.size {
      for q in 0..p {
        (a, b) = (copy rows[p], copy rows[q])
        if dot(a, b) == 0.0 { continue }
        angle = (2.0 * dot(a, b) / (dot(a, a) - dot(b, b))).atan() / 2.0
        (cos, sin) = (angle.cos(), angle.sin())
        for i, x in a {
          (rows[p][i], rows[q][i]) = (cos * x + sin * b[i], cos * b[i] - sin * x)
        }
      }
    }
  }

  rows.map(row => size_of([row])).sorted_by(extent => -extent)
}

pub fn cube(dimension: Size) -> Rows {
  List.filled_by(
    1 << dimension,
    corner => List.filled_by(dimension, i => F64(2 * ((corner >> i) & 1) - 1)),
  )
}
