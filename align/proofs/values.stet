// Why a run of sorted values is a chain of ties.

part of values

// Sorted values form a chain if each is tied with the next.
proof fn run_is_chain(run: [Int], values: [F64], limit: F64) {
  require rules.are_finite(values), every at in run { 0 <= at < values.size }
  require every i in 0..run.size {
    every j in 0..i { run[j] != run[i] and values[run[j]] <= values[run[i]] }
  }

  require every i in 1..run.size { values[run[i]] - values[run[i - 1]] <= limit }
  claim rules.is_chain(run, values, limit)

  prove every i in 0..run.size { rules.is_linked(values[run[i]], run, values, limit) } by {
    item_is_linked(i, run, values, limit)
  }
}

proof fn item_is_linked(i: Int, run: [Int], values: [F64], limit: F64) {
  require rules.are_finite(values), every at in run { 0 <= at < values.size }, 0 <= i < run.size
  require every k in 0..run.size {
    every j in 0..k { values[run[j]] <= values[run[k]] }
  }

  require every k in 1..run.size { values[run[k]] - values[run[k - 1]] <= limit }
  claim rules.is_linked(values[run[i]], run, values, limit)
  decreases run.size - i

  if i + 1 < run.size {
    item_is_linked(i + 1, run, values, limit)
    prove if values[run[i]] == values[run[i + 1]] {
      every at in run {
        (values[at] - values[run[i]] <= limit) == (values[at] - values[run[i + 1]] <= limit)
      }
    }
  }
}

proof fn chain_in_any_order(members: [Int], run: [Int], values: [F64], limit: F64) {
  require is_permutation(members, run), rules.is_chain(run, values, limit)
  claim rules.is_chain(members, values, limit)

  permutation_distinct(members, run, at => at)
}
