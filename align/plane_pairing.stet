// Pairs complex values, which can't simply be paired by rank, by augmenting paths.

part of plane

// Whether the values can be paired so that none differ by more than `limit`.
pub fn can_pair(expected: [Complex], actual: [Complex], limit: F64) -> Bool {
  var matching = Matching.by_rank(expected, actual, limit)
  matching.complete(limit)
}

// A source for each expected value, such that none differ by more than `limit`, or if that can't be
// done, such that the largest difference is as small as it can be.
pub fn closest_partners(expected: [Complex], actual: [Complex], limit: F64) -> List<Int> {
  var matching = Matching.by_rank(expected, actual, limit)
  if matching.complete(limit) { return matching.partners() }

  // This bisects the floats. The pairs that were made within too short a reach are kept.
  var too_short = limit.ordered_bits(), enough = F64.infinity().ordered_bits()
  while enough - too_short > 1 {
    middle = too_short + (enough - too_short) / 2
    var trial = copy matching
    if trial.complete(F64.from_ordered_bits(middle)) {
      enough = trial.largest_gap().ordered_bits()
    } else {
      (matching, too_short) = (trial, middle)
    }
  }

  _ = matching.complete(F64.from_ordered_bits(enough))
  matching.partners()
}

// The partners for each other way to fill the tied groups with values that are within `reach`.
// `groups` says which group each expected value is in. It stops once it has more than `most`.
pub fn other_groupings(
  expected: [Complex],
  actual: [Complex],
  groups: [Int?],
  partners: [Int],
  reach: F64,
  most: Size,
) -> List<List<Int>> {
  // Each comes with how many sources have to stay in their groups in those that are made from it,
  // so that no grouping is made twice.
  var found: List<(List<Int>, Int)> = [(partners, 0)], next = 0
  var matching = Matching.by_rank(expected, actual, reach)
  while next < found.size {
    (start, settled) = copy found[next]
    var homes = List.filled(start.size, 0)
    for at, source in start { homes[source] = at }

    for source in settled..start.size {
      for group in matching.groups_near(source, groups, reach) {
        if found.size - 1 > most { return found[1..].map(grouping => grouping.0) }
        if group == groups[homes[source]] { continue }

        matching.restart(start, homes[source])
        is_filled = matching.add(source, reach, (at, mover) => {
          mover > source
            or groups[at] == (if mover == source { group } else { groups[homes[mover]] })
        })

        if is_filled { found.push((matching.partners(), source + 1)) }
      }
    }

    next += 1
  }

  found[1..].map(grouping => grouping.0)
}

type Matching {
  expected: [Complex],
  actual: [Complex],
  // The expected values, lined up.
  lineup: List<Int>,
  // For each expected value, the actual one that it's paired with so far.
  sources: List<Int?>,
  // How each expected value was last reached. Only those of the present round count.
  visits: List<Visit>,
  round: Int = 1,
}

// `through` is the expected value whose source would move to this one.
type Visit { round: Int = 0, through: Int? = none }

// Pairs the values that have the same rank along the line, if they're close enough.
fn Matching.by_rank(expected: [Complex], actual: [Complex], reach: F64) -> Matching {
  lineup = lined_up(expected)
  var sources = List<Int?>.filled(expected.size, none)
  for rank, source in lined_up(actual) {
    at = lineup[rank]
    if are_within(expected[at], actual[source], reach) { sources[at] = source }
  }

  Matching { expected, actual, lineup, sources, visits: List.filled(expected.size, Visit {}) }
}

fn Matching.partners(self) -> List<Int> {
  @sources.map(source => source else panic("the matching isn't complete"))
}

fn Matching.largest_gap(self) -> F64 {
  vector.largest_magnitude(vector.difference(@expected, @partners().map(source => @actual[source])))
}

// The groups that an actual value could join. None stands for the untied values.
fn Matching.groups_near(self, source: Int, groups: [Int?], reach: F64) -> List<Int?> {
  (first, end) = stretch_near(@lineup, @expected, @actual[source], reach)
  near = @lineup[first..end].filter(at => are_within(@expected[at], @actual[source], reach))
  Set.of(near.map(at => groups[at])).keys()
}

// Starts from these partners, without that of expected value `freed`.
fn Matching.restart(edit self, partners: [Int], freed: Int) {
  @sources = partners.map(source => some(source))
  @sources[freed] = none
  @round += 1
}

// Pairs as many more values as it can, and returns whether that was all of them.
fn Matching.complete(edit self, reach: F64) -> Bool {
  var is_paired = List.filled(@actual.size, false)
  for source in @sources.filter_map(source => source) { is_paired[source] = true }

  @round += 1
  for source, was_paired in is_paired {
    if not was_paired { _ = @add(source, reach, (_, _) => true) }
  }

  not @sources.has(none)
}

// Finds a partner for an actual value, and moves others if it has to. `may_pair` takes an expected
// value's position and a source. What a failure visited is a dead end until something has moved, so
// only a success starts a new round.
fn Matching.add(edit self, source: Int, reach: F64, may_pair: fn(Int, Int) -> Bool) -> Bool {
  // Each is a source that could move, and the expected value that it would leave.
  var movers: List<(Int, Int?)> = [(source, none)], next = 0
  while next < movers.size {
    (mover, home) = movers[next]
    (first, end) = stretch_near(@lineup, @expected, @actual[mover], reach)
    for rank in first..end {
      at = @lineup[rank]
      if @visits[at].round == @round or not may_pair(at, mover) { continue }
      if not are_within(@expected[at], @actual[mover], reach) { continue }
      @visits[at] = Visit { round: @round, through: home }
      displaced = @sources[at] else {
        @shift_toward(at, source)
        return true
      }

      movers.push((displaced, at))
    }

    next += 1
  }

  false
}

// Moves each source one step along the path that reached `free`, and puts `source` at its start.
fn Matching.shift_toward(edit self, free: Int, source: Int) {
  var at = free
  while @visits[at].through is some(previous) {
    @sources[at] = @sources[previous]
    at = previous
  }

  @sources[at] = source
  @round += 1
}
