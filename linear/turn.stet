// Rotations and reflections about the origin.

import math
import ./vector { Vector }

// A map that keeps all lengths and angles, as reflections in one mirror after another. Each mirror
// is given by its unit normal. An even number of them makes a rotation, so handedness never rests
// on a rounded determinant, and a few long vectors can be turned without a huge matrix.
pub data Turn { mirrors: List<Vector> = [] }

// Whether it takes a shape to a mirror image.
pub fn Turn.reflects(self) -> Bool { @mirrors.size % 2 == 1 }

pub fn Turn.apply(self, point: [F64]) -> Vector {
  var image = copy point
  for normal in @mirrors { reflect(edit image, normal) }
  image
}

pub fn Turn.apply_to_all(self, points: [Vector]) -> List<Vector> {
  points.map(point => @apply(point))
}

pub fn Turn.inverse(self) -> Turn { Turn { mirrors: @mirrors.reversed() } }

// This turn, followed by `next`.
pub fn Turn.then(self, next: Turn) -> Turn { Turn { mirrors: @mirrors + next.mirrors } }

// The rows of the matrix M for which `apply(x)` is M times the column x.
pub fn Turn.matrix(self, dimension: Size) -> List<Vector> {
  vector.transposed(@apply_to_all(vector.identity(dimension)))
}

fn reflect(edit point: [F64], normal: [F64]) {
  vector.add_multiple(edit point, normal, -2.0 * math.dot(point, normal))
}

// Takes perpendicular rows to the positive axes, in order. It's a true turn even if some rows are
// zero or only noise, which is how it completes a basis.
pub fn onto_axes(rows: [Vector]) -> Turn {
  var found = Turn {}
  for at, row in rows {
    if mirror_onto_axis(found.apply(row), at) is some(normal) { found.mirrors.push(normal) }
  }

  found
}

// Some rows after `turn`, without the coordinates that it made zero in all of them.
pub data Compressed { turn: Turn, rows: List<Vector> }

// Turns n rows into the first n coordinates, with their widest extent first. This is Householder's
// QR decomposition, with pivoting.
pub fn compress(take rows: List<Vector>) -> Compressed {
  kept = min(rows.size, vector.width(rows))
  var found = Turn {}
  for at in 0..kept {
    longest = rows.find_max_by(row => vector.length(row[at..])) else panic("there are no rows")
    normal = mirror_onto_axis(rows[longest], at) else continue
    for edit row in rows { reflect(edit row, normal) }
    found.mirrors.push(normal)
  }

  Compressed { turn: found, rows: rows.map(row => copy row[..kept]) }
}

// The mirror that gathers the coordinates from `at` on into a positive one at `at`, and leaves the
// earlier ones alone. Returns none if the point is there already.
fn mirror_onto_axis(point: [F64], at: Int) -> Vector? {
  tail = vector.direction(point[at..])
  rest = vector.length(tail[1..])
  if rest < F64.smallest_normal() and tail[0] >= 0.0 { return none }

  var normal = List.filled(at, 0.0) + tail

  // Both are tail[0] - 1, but the first doesn't cancel.
  normal[at] = if tail[0] > 0.0 { -rest * rest / (tail[0] + 1.0) } else { tail[0] - 1.0 }
  vector.direction(normal)
}
