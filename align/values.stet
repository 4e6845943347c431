// What the values say about which vectors belong together.

part proofs/values

import ../linear/scalar { Complex }
import ../model/answer { Answer }
import ../model/freedom { Allowed }
import ../model/options { Limits }
import ../model/pairing { is_one_to_one }
import ../model/rules
import ./plane

pub type Values {
  expected: List<F64>,
  actual: List<F64>,
  // If either answer's values are complex, those above are only their real parts.
  complex: ComplexValues?,
  partners: List<Int>,
  // Two vectors may be paired if their values are this close. It's the tolerance, or if no pairing
  // meets that, the least that some pairing does.
  pub readonly reach: F64,
  // The groups of two or more expected vectors that are compared as subspaces.
  pub readonly ties: List<List<Int>>,
  // For each expected vector, which of `ties` it's in.
  groups: List<Int?>,
}

type ComplexValues { expected: List<Complex>, actual: List<Complex> }

pub fn Values.new(expected: Answer, actual: Answer, allowed: Allowed, limits: Limits) -> Values {
  claim if rules.are_finite(expected.values) {
    rules.are_ties_of(result.ties, expected, limits.tie)
  }

  (wanted, given) = (expected.complex_values(), actual.complex_values())
  is_complex = expected.has_complex_values() or actual.has_complex_values()
  partners = if not allowed.order {
    positions(expected.values)
  } else if is_complex {
    plane.closest_partners(wanted, given, limits.value_error)
  } else {
    partners_by_rank(expected.values, actual.values)
  }

  reach = max(limits.value_error, largest_difference(wanted, given, partners))
  ties: List<List<Int>> = if not allowed.basis {
    []
  } else if expected.has_complex_values() {
    plane.tied_groups(wanted, limits.tie)
  } else {
    tied_groups(expected.values, limits.tie)
  }

  var groups = List<Int?>.filled(wanted.size, none)
  for number, members in ties {
    for at in members { groups[at] = number }
  }

  complex = if is_complex { some(ComplexValues { expected: wanted, actual: given }) } else { none }
  Values {
    expected: expected.values,
    actual: actual.values,
    complex,
    partners,
    reach,
    ties,
    groups,
  }
}

// The actual vector that expected vector `at` is paired with, if only the values are looked at.
pub fn Values.partner(self, at: Int) -> Int {
  if @partners.is_empty() { at } else { @partners[at] }
}

pub fn Values.is_tied(self, at: Int) -> Bool { not @ties.is_empty() and @groups[at] is not none }

// This is in the innermost loop, so it only looks at the real parts of complex values. Those have
// to pass `are_close_in_plane` too.
pub fn Values.may_pair(self, at: Int, source: Int) -> Bool {
  // A change of basis can reorder its members, so one pairing of them is as good as another.
  if @is_tied(at) { return source == @partners[at] }
  @expected.is_empty() or @are_close_on_line(at, source)
}

pub fn Values.are_close(self, at: Int, source: Int) -> Bool {
  @are_close_on_line(at, source) and @are_close_in_plane(at, source)
}

fn Values.are_close_on_line(self, at: Int, source: Int) -> Bool {
  (@expected[at] - @actual[source]).abs() <= @reach
}

// It's true of any pair if the values are real.
pub fn Values.are_close_in_plane(self, at: Int, source: Int) -> Bool {
  whole = @complex else return true
  plane.are_within(whole.expected[at], whole.actual[source], @reach)
}

// The first source from `first` on whose value is close on the line, or else `end`. It skips the
// others many at a time.
pub inline fn Values.next_close(self, at: Int, first: Int, end: Int) -> Int {
  if first == end or @expected.is_empty() or @are_close_on_line(at, first) { return first }
  first + count_far(@actual[first..end], @expected[at], @reach)
}

// How many values there are before the first that's within `reach` of `center`.
simd fn count_far(values: [F64], center: F64, reach: F64) -> Int {
  values.find_where(value => (center - value).abs() <= reach) else values.size
}

pub fn Values.set_partners(edit self, take partners: List<Int>) { @partners = partners }

// Noise may have moved an actual value past its neighbor, so that pairing by rank gives a tied
// group the wrong vector. These are the partners for each other way to fill the groups, with the
// fewest exchanges first. It stops once it has more than `most`.
pub fn Values.other_groupings(self, most: Size) -> List<List<Int>> {
  if @complex is some(whole) {
    return plane.other_groupings(whole.expected, whole.actual, @groups, @partners, @reach, most)
  }

  // Each lists the expected vectors in the order of their partners' values.
  var lineups: List<List<Int>> = [ranked(@expected)]
  var seen = Set.of(lineups), next = 0
  sources = ranked(@actual)
  while next < lineups.size {
    for rank in 1..sources.size {
      if lineups.size - 1 > most { break }
      (lower, upper) = (lineups[next][rank - 1], lineups[next][rank])
      if @groups[lower] == @groups[upper] { continue }
      if not (@are_close(lower, sources[rank]) and @are_close(upper, sources[rank - 1])) {
        continue
      }

      var lineup = copy lineups[next]
      lineup.swap(rank - 1, rank)
      if seen.add(lineup) { lineups.push(lineup) }
    }

    next += 1
  }

  lineups[1..].map(lineup => paired_off(lineup, sources))
}

// The untied vectors, in sets that the values may not tell apart if the order is free.
pub fn Values.untied_lookalikes(self) -> List<List<Int>> {
  chains(@expected, 2.0 * @reach)
    .map(chain => chain.filter(at => not @is_tied(at)))
    .filter(chain => not chain.is_empty())
    .sorted_by(chain => chain[0])
}

fn tied_groups(values: [F64], limit: F64) -> List<List<Int>> {
  claim if rules.are_finite(values) { rules.are_tied_groups(result, values, limit) }

  chains(values, limit).filter(chain => chain.size > 1)
}

// The runs of sorted values in which each is within `limit` of the next.
fn chains(values: [F64], limit: F64) -> List<List<Int>> {
  claim if rules.are_finite(values) {
    every chain in result { rules.is_chain(chain, values, limit) }
  }

  claim rules.are_disjoint(result)

  order = ranked(values)
  var groups = List<List<Int>>(), start = 0
  for end in 1..order.size + 1 {
    invariant rules.are_disjoint(groups)
    invariant every chain in groups {
      every rank in start..order.size { not chain.has(order[rank]) }
    }

    if end < order.size and values[order[end]] - values[order[end - 1]] <= limit { continue }
    run = order[start..end]
    members = run.sorted()

    prove if rules.are_finite(values) { rules.is_chain(members, values, limit) } by {
      run_is_chain(run, values, limit)
      chain_in_any_order(members, run, values, limit)
    }

    groups.push(members)
    start = end
  }

  groups
}

// The most that an expected value differs from its source's.
pub fn largest_difference(expected: [Complex], actual: [Complex], sources: [Int]) -> F64 {
  claim result.is_nan() or rules.is_largest_gap(result, expected, actual, sources)

  var largest = 0.0
  for at, value in expected {
    largest = max(largest, (value - actual[sources[at]]).magnitude())
  }

  largest
}

// Pairs the values in sorted order, which makes the largest difference as small as it can be.
fn partners_by_rank(expected: [F64], actual: [F64]) -> List<Int> {
  paired_off(ranked(expected), ranked(actual))
}

// The partners, if each expected vector in `lineup` gets the source that's beside it.
fn paired_off(lineup: [Int], sources: [Int]) -> List<Int> {
  var partners = List.filled(lineup.size, 0)
  for rank, at in lineup { partners[at] = sources[rank] }
  partners
}

// The positions of the values, from the smallest value to the largest.
fn ranked(values: [F64]) -> List<Int> {
  claim result.size == values.size and is_one_to_one(result)
  claim if rules.are_finite(values) {
    every i in 0..result.size {
      every j in 0..=i { values[result[j]] <= values[result[i]] }
    }
  }

  positions(values).sorted_by(at => values[at])
}

fn positions(values: [F64]) -> List<Int> { List.filled_by(values.size, at => at) }
