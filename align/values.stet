// What the values say about which vectors belong together.

import ../model/pairing { Pairing }

pub type Values {
  expected: List<F64>,
  actual: List<F64>,
  // Two vectors may be paired if their values are this close. It's the tolerance, or if no pairing
  // meets that, the least that some pairing does.
  reach: F64,
}

pub fn Values.new(expected: [F64], actual: [F64], may_reorder: Bool, limit: F64) -> Values {
  partners = if may_reorder {
    partners_by_rank(expected, actual)
  } else {
    Pairing.in_order(expected.size).sources
  }

  Values { expected, actual, reach: max(limit, largest_difference(expected, actual, partners)) }
}

pub fn Values.may_pair(self, at: Int, source: Int) -> Bool {
  @expected.is_empty() or (@expected[at] - @actual[source]).abs() <= @reach
}

// The most that an expected value differs from its source's.
pub fn largest_difference(expected: [F64], actual: [F64], sources: [Int]) -> F64 {
  var largest = 0.0
  for at, value in expected { largest = max(largest, (value - actual[sources[at]]).abs()) }
  largest
}

// Pairs the values in sorted order, which makes the largest difference as small as it can be.
fn partners_by_rank(expected: [F64], actual: [F64]) -> List<Int> {
  sources = ranked(actual)
  var partners = List.filled(expected.size, 0)
  for rank, at in ranked(expected) { partners[at] = sources[rank] }
  partners
}

// The positions of the values, from the smallest value to the largest.
fn ranked(values: [F64]) -> List<Int> {
  List<Int>.filled_by(values.size, at => at).sorted_by(at => values[at])
}
