// What the values say about which vectors belong together.

import ../model/freedom { Allowed }
import ../model/options { Limits }

pub type Values {
  expected: List<F64>,
  actual: List<F64>,
  partners: List<Int>,
  // Two vectors may be paired if their values are this close. It's the tolerance, or if no pairing
  // meets that, the least that some pairing does.
  pub readonly reach: F64,
  // The groups of two or more expected vectors that are compared as subspaces.
  pub readonly ties: List<List<Int>>,
  tied: List<Bool>,
}

pub fn Values.new(expected: [F64], actual: [F64], allowed: Allowed, limits: Limits) -> Values {
  partners = if allowed.order { partners_by_rank(expected, actual) } else { positions(expected) }
  reach = max(limits.value_error, largest_difference(expected, actual, partners))
  ties: List<List<Int>> = if allowed.basis { tied_groups(expected, limits.tie) } else { [] }
  var tied = List.filled(expected.size, false)
  for group in ties {
    for at in group { tied[at] = true }
  }

  Values { expected, actual, partners, reach, ties, tied }
}

// The actual vector that expected vector `at` is paired with, if only the values are looked at.
pub fn Values.partner(self, at: Int) -> Int {
  if @partners.is_empty() { at } else { @partners[at] }
}

pub fn Values.is_tied(self, at: Int) -> Bool { not @ties.is_empty() and @tied[at] }

pub fn Values.may_pair(self, at: Int, source: Int) -> Bool {
  // A change of basis can reorder its members, so one pairing of them is as good as another.
  if @is_tied(at) { return source == @partners[at] }
  @expected.is_empty() or (@expected[at] - @actual[source]).abs() <= @reach
}

// The runs of sorted values in which each is within `limit` of the next.
fn tied_groups(values: [F64], limit: F64) -> List<List<Int>> {
  order = ranked(values)
  var groups = List<List<Int>>(), start = 0
  for end in 1..=order.size {
    if end < order.size and values[order[end]] - values[order[end - 1]] <= limit { continue }
    if end - start > 1 { groups.push(order[start..end].sorted()) }
    start = end
  }

  groups
}

// The most that an expected value differs from its source's.
pub fn largest_difference(expected: [F64], actual: [F64], sources: [Int]) -> F64 {
  var largest = 0.0
  for at, value in expected { largest = max(largest, (value - actual[sources[at]]).abs()) }
  largest
}

// Pairs the values in sorted order, which makes the largest difference as small as it can be.
fn partners_by_rank(expected: [F64], actual: [F64]) -> List<Int> {
  sources = ranked(actual)
  var partners = List.filled(expected.size, 0)
  for rank, at in ranked(expected) { partners[at] = sources[rank] }
  partners
}

// The positions of the values, from the smallest value to the largest.
fn ranked(values: [F64]) -> List<Int> { positions(values).sorted_by(at => values[at]) }

fn positions(values: [F64]) -> List<Int> { List.filled_by(values.size, at => at) }
