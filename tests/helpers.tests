// Plain arithmetic for making and checking cases. It shares no code with the package.

import random { Rng }

pub type Rows = List<List<F64>>

pub fn random_rows(edit rng: Rng, count: Size, dimension: Size) -> Rows {
  List.filled_by(count, _ => List.filled_by(dimension, _ => rng.normal()))
}

pub fn times(row: [F64], factor: F64) -> List<F64> { row.map(x => x * factor) }

pub fn distance(a: Rows, b: Rows) -> F64 {
  var total = 0.0
  for i, row in a {
    for j, x in row { total = total.hypot(x - b[i][j]) }
  }

  total
}

pub fn is_close(a: F64, b: F64) -> Bool { (a - b).abs() <= 1e-11 }
