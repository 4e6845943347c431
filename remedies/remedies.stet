// Works out which further freedoms would make two answers agree. failure.stet chooses the sets of
// them that are worth trying, and trial.stet tries one.

import ../align/plane
import ../model/answer { Answer }
import ../model/freedom { Freedom }
import ../model/options { Limits, Options }
import ../search/allowance { Allowance }
import ./failure { Failure }

// Sets with `translation` get this share of the allowance if less is left.
const least_translation_share = 0.25

pub data Remedies {
  // Each set of freedoms that's enough and has none to spare, with the smallest sets first.
  found: List<List<Freedom>> = [],
  // Whether another set was skipped or given up on because of its cost.
  is_cut_short: Bool = false,
}

pub fn find_remedies(
  expected: Answer,
  actual: Answer,
  allowed: [Freedom],
  limits: Limits,
  options: Options,
) -> Remedies {
  claim succeeds

  if has_hopeless_values(expected, actual, limits) { return Remedies {} }

  failed = Failure(expected, actual, allowed, limits, options)
  sets = failed.candidates()
  queue = failed.cheapest_first(sets)
  var remedies = Remedies {}, allowance = failed.allowance()

  // The sets that move a shape go last, so that they can't use up what the others need.
  remedies.try_each(failed, queue.filter(set => not set.has(:translation)), edit allowance)
  allowance.top_up(least_translation_share)
  remedies.try_each(failed, queue.filter(set => set.has(:translation)), edit allowance)

  Remedies { ..remedies, found: sets.filter(set => remedies.found.has(set)) }
}

// No freedom helps complex values that can't be paired, and their closest pairing is slow to find.
fn has_hopeless_values(expected: Answer, actual: Answer, limits: Limits) -> Bool {
  (expected.has_complex_values() or actual.has_complex_values())
    and not plane.can_pair(expected.complex_values(), actual.complex_values(), limits.value_error)
}

// A set has to come after its subsets.
fn Remedies.try_each(edit self, failed: Failure, sets: [List<Freedom>], edit allowance: Allowance) {
  claim succeeds

  for extra in sets {
    if @has_freedom_to_spare(extra) { continue }
    trial = failed.trial_with(extra) else continue
    match trial.run(edit allowance) {
      :works => @found.push(extra)
      :fails_too => {}
      :cut_short => @is_cut_short = true
    }
  }
}

fn Remedies.has_freedom_to_spare(self, extra: [Freedom]) -> Bool {
  @found.any(smaller => smaller.all(needed => extra.has(needed)))
}
