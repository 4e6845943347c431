// What has to be true of the remedies that a failure suggests.

import symmetry { Answer, Comparison, Freedom, Options, compare }

// A comparison that can be made again with further freedoms.
pub data Retry { expected: read Answer, actual: read Answer, allowed: [Freedom], options: Options }

pub fn Retry.agrees_with(self, more: [Freedom]) -> Bool {
  compare(@expected, @actual, @allowed + more, Options { ..@options, finds_remedies: false })
    .agrees()
}

// Each remedy adds only new freedoms, works, and has none to spare.
pub fn Retry.expect_just_enough(self, remedies: [List<Freedom>]) {
  for remedy in remedies {
    expect not remedy.any(needed => @allowed.has(needed))
    expect @agrees_with(remedy)
    for dropped in remedy {
      expect not @agrees_with(remedy.filter(kept => kept != dropped))
    }
  }
}

// If one of these sets of further freedoms works, it includes a remedy.
pub fn Retry.expect_none_missed(self, found: Comparison, sets: [List<Freedom>]) {
  for more in sets {
    if @agrees_with(more) { expect suggests_some_of(found, more) }
  }
}

pub fn suggests_some_of(found: Comparison, freedoms: [Freedom]) -> Bool {
  found.remedies.any(remedy => remedy.all(needed => freedoms.has(needed)))
}
