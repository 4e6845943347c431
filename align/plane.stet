// Complex values. They have no order that keeps near ones together, so they're sorted along one
// line, and a value's neighbors are looked for among those that lie near it there.

part plane_pairing, proofs/plane

import ../linear/scalar { Complex }
import ../linear/vector
import ../model/rules

// Spectra lie along the axes and in conjugate pairs, so the line is slanted. Its length is under a
// half, so that no place overflows.
const line = Complex(0.27, 0.41)

fn place_of(value: Complex) -> F64 { value.re * line.re + value.im * line.im }

// The positions of the values, in the order of their places.
fn lined_up(values: [Complex]) -> List<Int> {
  claim are_positions(result, values.size)

  List<Int>.filled_by(values.size, at => at).sorted_by(at => place_of(values[at]))
}

// The start and the end of the part of a lineup that may be within `reach` of `center`.
fn stretch_near(lineup: [Int], values: [Complex], center: Complex, reach: F64) -> (Int, Int) {
  claim 0 <= result.0 <= result.1 <= lineup.size

  place = place_of(center)
  margin = reach / 2.0 + 4.0 * F64.epsilon() * center.magnitude() + F64.smallest_normal()
  first = lineup.partition_point(at => place_of(values[at]) < place - margin)
  (first, first + lineup[first..].partition_point(at => place_of(values[at]) <= place + margin))
}

pub fn are_within(a: Complex, b: Complex, reach: F64) -> Bool {
  claim result == (rules.gap_between(a, b) <= reach)

  (a - b).magnitude() <= reach
}

// The sets of two or more values that are joined by steps of no more than `limit`.
pub fn tied_groups(values: [Complex], limit: F64) -> List<List<Int>> {
  claim rules.are_tied_in_plane(result, values, limit)

  var left = lined_up(values), groups = List<List<Int>>()
  while left.pop() is some(first) {
    invariant are_positions(left, values.size)
    invariant every members in groups {
      every at in members { not left.has(at) }
    }

    chain = remove_chain(edit left, first, values, limit)
    if chain.size == 1 { continue }
    members = chain.sorted()
    groups.push(members)
  }

  groups
}

// Returns `first` and all that it's joined to, in the order that they're found.
fn remove_chain(edit lineup: List<Int>, first: Int, values: [Complex], limit: F64) -> List<Int> {
  proved require are_positions(lineup, values.size), 0 <= first < values.size, not lineup.has(first)
  claim result.size >= 1 and rules.grows_by_ties(result, values, limit)
  claim are_positions(lineup, values.size) and is_split(old lineup + [first], result, lineup)

  var chain: List<Int> = [first], next = 0
  while next < chain.size {
    // Each newcomer is tied with the member that it was found from.
    invariant chain.size >= 1 and rules.grows_by_ties(chain, values, limit)
    invariant are_positions(lineup, values.size) and is_split(old lineup + [first], chain, lineup)

    near = remove_near(edit lineup, values, values[chain[next]], limit)
    chain.append(near)
    next += 1
  }

  chain
}

// Removing them keeps a large cluster from being looked through again for each of its members.
fn remove_near(
  edit lineup: List<Int>,
  values: [Complex],
  center: Complex,
  limit: F64,
) -> List<Int> {
  proved require are_positions(lineup, values.size)
  claim are_positions(lineup, values.size) and are_positions(result, values.size)
  claim is_split(old lineup, result, lineup)
  claim every at in result { rules.gap_between(values[at], center) <= limit }

  (first, end) = stretch_near(lineup, values, center, limit)
  near = lineup[first..end].filter(at => are_within(values[at], center, limit))
  if near.is_empty() { return near }

  far = lineup[first..end].filter(at => not are_within(values[at], center, limit))
  after = lineup.split_off(end)
  lineup.truncate(first)
  lineup.append(far + after)
  near
}
