// Complex values. They have no order that keeps near ones together, so they're sorted along one
// line, and a value's neighbors are looked for among those that lie near it there.

part plane_pairing

import ../linear/scalar { Complex }
import ../linear/vector
import ../model/rules

// Spectra lie along the axes and in conjugate pairs, so the line is slanted. Its length is under a
// half, so that no place overflows.
const line = Complex(0.27, 0.41)

fn place_of(value: Complex) -> F64 { value.re * line.re + value.im * line.im }

// The positions of the values, in the order of their places.
fn lined_up(values: [Complex]) -> List<Int> {
  List<Int>.filled_by(values.size, at => at).sorted_by(at => place_of(values[at]))
}

// The start and the end of the part of a lineup that may be within `reach` of `center`.
fn stretch_near(lineup: [Int], values: [Complex], center: Complex, reach: F64) -> (Int, Int) {
  place = place_of(center)
  margin = reach / 2.0 + 4.0 * F64.epsilon() * center.magnitude() + F64.smallest_normal()
  first = lineup.partition_point(at => place_of(values[at]) < place - margin)
  (first, first + lineup[first..].partition_point(at => place_of(values[at]) <= place + margin))
}

pub fn are_within(a: Complex, b: Complex, reach: F64) -> Bool { (a - b).magnitude() <= reach }

// The sets of two or more values that are joined by steps of no more than `limit`.
pub fn tied_groups(values: [Complex], limit: F64) -> List<List<Int>> {
  claim rules.are_tied_in_plane(result, values, limit)

  var left = lined_up(values), groups = List<List<Int>>()
  while left.pop() is some(first) {
    var members: List<Int> = [first], next = 0
    while next < members.size {
      members.append(remove_near(edit left, values, values[members[next]], limit))
      next += 1
    }

    if members.size > 1 { groups.push(members.sorted()) }
  }

  groups
}

// Removing them keeps a large cluster from being looked through again for each of its members.
fn remove_near(
  edit lineup: List<Int>,
  values: [Complex],
  center: Complex,
  limit: F64,
) -> List<Int> {
  (first, end) = stretch_near(lineup, values, center, limit)
  near = lineup[first..end].filter(at => are_within(values[at], center, limit))
  if near.is_empty() { return near }

  far = lineup[first..end].filter(at => not are_within(values[at], center, limit))
  after = lineup.split_off(end)
  lineup.truncate(first)
  lineup.append(far + after)
  near
}
