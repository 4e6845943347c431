// The terms in which the search for ties keeps each value in just one place.

part of plane

spec fn are_positions(positions: [Int], count: Int) -> Bool {
  (every at in positions { 0 <= at < count }) and positions.all_distinct(at => at)
}

// Both parts come from the whole, and have nothing in common.
spec fn is_split(whole: [Int], removed: [Int], left: [Int]) -> Bool {
  (every at in removed { whole.has(at) and not left.has(at) })
    and every at in left { whole.has(at) }
}
