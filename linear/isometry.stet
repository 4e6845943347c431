// Maps that keep all lengths and inner products: orthogonal ones for real vectors, and unitary ones
// for complex vectors.

import ./scalar { Scalar }
import ./vector

// Removes `depth` times a point's part along the unit normal. A real mirror's depth is always 2,
// which negates that part. A complex one may multiply it by any phase, which is 1 - depth.
pub data Mirror<T: Scalar> { normal: List<T>, depth: T }

pub fn reflect<T: Scalar>(edit point: [T], normal: [T], depth: T) {
  vector.add_multiple(edit point, normal, -depth * vector.inner(point, normal))
}

// One mirror after another.
pub data Isometry<T: Scalar> { mirrors: List<Mirror<T>> = [] }

pub fn Isometry.apply(self, point: [T]) -> List<T> {
  var image = copy point
  for mirror in @mirrors { reflect(edit image, mirror.normal, mirror.depth) }
  image
}

pub fn Isometry.apply_to_all(self, points: [List<T>]) -> List<List<T>> {
  points.map(point => @apply(point))
}

pub fn Isometry.inverse(self) -> Isometry<T> {
  var mirrors = @mirrors.reversed()
  for edit mirror in mirrors { mirror.depth = mirror.depth.conj() }
  Isometry { mirrors }
}

// This map, followed by `next`.
pub fn Isometry.then(self, next: Isometry<T>) -> Isometry<T> {
  Isometry { mirrors: @mirrors + next.mirrors }
}

// The rows of the matrix M for which `apply(x)` is M times the column x.
pub fn Isometry.matrix(self, dimension: Size) -> List<List<T>> {
  vector.transposed(@apply_to_all(vector.axes<T>(dimension)))
}

// Takes perpendicular rows to the positive axes, in order. It's a true isometry even if some rows
// are zero or only noise, which is how it completes a basis.
pub fn onto_axes<T: Scalar>(rows: [List<T>]) -> Isometry<T> {
  var found = Isometry<T> {}
  for at, row in rows {
    if mirror_onto_axis(found.apply(row), at) is some(mirror) { found.mirrors.push(mirror) }
  }

  found
}

// Some rows after `turn`, without the coordinates that it made zero in all of them.
pub data Compressed<T: Scalar> { turn: Isometry<T>, rows: List<List<T>> }

// Turns n rows into the first n coordinates, with their widest extent first. This is Householder's
// QR decomposition, with pivoting.
pub fn compress<T: Scalar>(take rows: List<List<T>>) -> Compressed<T> {
  kept = min(rows.size, vector.width(rows))
  var found = Isometry<T> {}
  for at in 0..kept {
    longest = rows.find_max_by(row => vector.length(row[at..])) else panic("there are no rows")
    mirror = mirror_onto_axis(rows[longest], at) else continue
    for edit row in rows { reflect(edit row, mirror.normal, mirror.depth) }
    found.mirrors.push(mirror)
  }

  Compressed { turn: found, rows: rows.map(row => copy row[..kept]) }
}

// The mirror that gathers the coordinates from `at` on into a positive one at `at`, and leaves the
// earlier ones alone. Returns none if the point is there already.
fn mirror_onto_axis<T: Scalar>(point: [T], at: Int) -> Mirror<T>? {
  var tail = vector.direction(point[at..])
  along = tail[0].real()
  tail[0] -= along
  rest = vector.length(tail[1..]).hypot(tail[0].magnitude())
  if rest < F64.smallest_normal() and along >= 0.0 { return none }

  // Both are along - 1, but the first doesn't cancel.
  tail[0] += if along > 0.0 { -rest * rest / (along + 1.0) } else { along - 1.0 }
  size = tail[0].magnitude()
  phase = if size < F64.smallest_normal() { T(1) } else { tail[0] / size }
  Mirror {
    normal: vector.direction(List.filled(at, T(0)) + tail),
    depth: phase.conj() * (2.0 * phase.real()),
  }
}
