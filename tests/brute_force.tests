// Brute force in two dimensions, where a turn is just an angle. It shares no code with the package.

import math { tau }
import symmetry { Freedom }
import ./helpers { Rows, distance, dot, permutations, product, size_of, times }

const angle_count = 180

// The error of the best alignment that it tries. Every one of them is allowed, so the answers agree
// at any limit above this. Two vectors may be paired or tied only if they have the same label, and
// no more than two may be tied.
pub fn least_error(expected: Rows, actual: Rows, labels: [F64], allowed: [Freedom]) -> F64 {
  orders = permutations(actual.size).filter(order => {
    if allowed.has(:order) { order.map(at => labels[at]) == labels } else { order.is_sorted() }
  })

  var least = F64.infinity()
  for matrix in turns(allowed) {
    turned = product(actual, matrix)
    for order in orders {
      least = min(least, error_in_place(expected, order.map(at => turned[at]), labels, allowed))
    }
  }

  least
}

fn turns(allowed: [Freedom]) -> List<Rows> {
  var all: List<Rows> = [[[1.0, 0.0], [0.0, 1.0]]]
  for step in 0..angle_count {
    angle = tau * F64(step) / F64(angle_count)
    if allowed.has(:rotation) { all.push(rotation(angle)) }
    if allowed.has(:reflection) { all.push(mirror(angle)) }
  }

  all
}

fn rotation(angle: F64) -> Rows { [[angle.cos(), -angle.sin()], [angle.sin(), angle.cos()]] }

fn mirror(angle: F64) -> Rows { [[angle.cos(), angle.sin()], [angle.sin(), -angle.cos()]] }

// The error that signs, bases, lengths and a scale leave, with no turn or reordering.
fn error_in_place(expected: Rows, take rows: Rows, labels: [F64], allowed: [Freedom]) -> F64 {
  evening = if min(size_of(expected), size_of(rows)) == 0.0 {
    1.0
  } else {
    size_of(expected) / size_of(rows)
  }

  for at in 0..rows.size {
    members = List<Int>.filled_by(rows.size, i => i).filter(i => labels[i] == labels[at])
    targets = members.map(i => expected[i])
    if allowed.has(:basis) and members.size == 2 {
      if at != members[0] { continue }
      mixed = best_mixed(targets, members.map(i => rows[i]), allowed.has(:length), evening)
      for i, member in members { rows[member] = mixed[i] }
      continue
    }

    if allowed.has(:sign) and dot(expected[at], rows[at]) < 0.0 { rows[at] = times(rows[at], -1.0) }
    if allowed.has(:length) { rows[at] = resized([expected[at]], [rows[at]], evening)[0] }
  }

  if allowed.has(:scale) and not allowed.has(:length) { rows = resized(expected, rows, evening) }
  distance(expected, rows)
}

fn best_mixed(targets: Rows, sources: Rows, may_resize: Bool, evening: F64) -> Rows {
  if may_resize and area(targets) > 1e-6 and area(sources) > 1e-6 { return targets }

  (a, b) = (dot(targets[0], sources[0]), dot(targets[0], sources[1]))
  (c, d) = (dot(targets[1], sources[0]), dot(targets[1], sources[1]))
  turned = product(rotation((c - b).atan2(a + d)), sources)
  flipped = product(mirror((b + c).atan2(a - d)), sources)
  nearer = if distance(targets, turned) < distance(targets, flipped) { turned } else { flipped }
  if may_resize { nearer.map(row => times(row, evening)) } else { nearer }
}

fn area(rows: Rows) -> F64 { (rows[0][0] * rows[1][1] - rows[0][1] * rows[1][0]).abs() }

// The sources times the best factor that doesn't wipe them out.
fn resized(targets: Rows, sources: Rows, evening: F64) -> Rows {
  (wanted, given) = (size_of(targets), size_of(sources))
  if min(wanted, given) == 0.0 { return sources.map(row => times(row, evening)) }

  var along = 0.0
  for at, row in sources { along += dot(row, targets[at]) }
  sources.map(row => times(row, max(along / given, wanted / 2.0) / given))
}
