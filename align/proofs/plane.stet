// Why the values that are reached from one, by steps within the limit, are a tied group.

part of plane

spec fn are_positions(positions: [Int], count: Int) -> Bool {
  (every at in positions { 0 <= at < count }) and positions.all_distinct(at => at)
}

// Both parts come from the whole, and have nothing in common.
spec fn is_split(whole: [Int], removed: [Int], left: [Int]) -> Bool {
  (every at in removed { whole.has(at) and not left.has(at) })
    and every at in left { whole.has(at) }
}

proof fn chain_grows(chain: [Int], near: [Int], from: Int, values: [Complex], limit: F64) {
  require rules.grows_by_ties(chain, values, limit), 0 <= from < chain.size
  require are_positions(near, values.size)
  require every at in near {
    not chain.has(at) and rules.gap_between(values[at], values[chain[from]]) <= limit
  }

  claim rules.grows_by_ties(chain + near, values, limit)
}

proof fn chain_is_connected(members: [Int], chain: List<Int>, values: [Complex], limit: F64) {
  require is_permutation(members, chain), rules.grows_by_ties(chain, values, limit)
  claim rules.is_connected(members, values, limit)
}
