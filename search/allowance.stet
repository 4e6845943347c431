// Limits the work that the caller didn't ask for: the searches for an agreement that the remedies
// and the second look make. One allowance pays for many searches, since there may be nearly a
// hundred sets of freedoms to try as remedies, and in a narrow failure few are ruled out.

import ../align/budget { Budget }
import ../align/problem { Problem }
import ../linear/vector
import ./cost

// Pairing, mixing and turning take quadratic time or worse, which a caller with a large answer may
// never have asked for. So a unit of effort pays for only this much of one search beyond their own
// freedoms.
const unasked_steps = 1e6

// It pays for this much of all the searches together, and for this share of a round with the
// caller's own freedoms. That's a few seconds at the default effort.
const shared_steps = 6e6
const shared_rounds = 0.05

// A step's overhead takes about as long as this many coordinates do.
const coordinates_per_step = 50.0

// A step on complex vectors takes about this many times as long as one on as many real numbers.
const complex_slowness = 3.0

pub type Allowance {
  max_round_steps: F64,
  // A problem whose first round would take more than this isn't tried.
  pub readonly max_start_steps: F64,
  pub readonly total_steps: F64,
  steps_left: F64,
}

pub fn Allowance.new(asked: Problem, effort: Size) -> Allowance {
  units = F64(max(effort, 1))
  round = cost.steps_per_round(asked)
  var slowness = 1.0 + F64(vector.width(asked.expected.rows)) / coordinates_per_step
  if asked.is_complex { slowness *= complex_slowness }
  total_steps = units * (shared_steps / slowness + shared_rounds * round)
  Allowance {
    max_round_steps: round + unasked_steps,
    max_start_steps: units * (round + unasked_steps),
    total_steps,
    steps_left: total_steps,
  }
}

// Work that can't be stopped partway only begins if this is so.
pub fn Allowance.covers(self, steps: F64) -> Bool { steps <= @steps_left }

// For one stage of the work, which has to be charged afterward.
pub fn Allowance.budget_for(self, problem: Problem, effort: Size) -> Budget {
  steps = min(cost.budget_for(problem, effort, @max_round_steps).steps, @steps_left)
  Budget { steps, overdraft: @steps_left - steps }
}

// Leaves at least this share of the total to spend.
pub fn Allowance.top_up(edit self, share: F64) {
  @steps_left = max(@steps_left, share * @total_steps)
}

pub fn Allowance.charge(edit self, steps: F64) { @steps_left -= steps }
