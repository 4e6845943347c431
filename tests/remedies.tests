// The freedoms that are suggested when answers don't agree.

import random
import symmetry { Answer, Freedom, Options, compare }
import ./disguises { FreedomBits, disguised, freedoms_in, random_answer }

const modes = Answer([[1.0, 0.0, 0.0], [0.0, 2.0, 0.0], [0.0, 0.0, 3.0], [1.0, 2.0, 4.0]])
const quiet = Options { finds_remedies: false }

test "a mirror image is told that it needs reflection" {
  image = Answer(modes.vectors.map(row => [row[0], row[1], -row[2]]))
  expect compare(modes, image, [:rotation]).remedies.has([:reflection])
  expect compare(modes, image, [:rotation], quiet).remedies.is_empty()
  expect compare(modes, image, [:reflection]).remedies.is_empty()
}

test "two freedoms are named together if neither is enough" {
  actual = Answer([[0.0, -2.0, 0.0], [1.0, 0.0, 0.0], [0.0, 0.0, 3.0], [1.0, 2.0, 4.0]])
  expect compare(modes, actual).remedies == [[:sign, :order]]
  expect compare(modes, actual, [:sign]).remedies == [[:order]]
}

test "a wrong vector or a wrong value has no remedy" {
  var wrong = copy modes
  wrong.vectors[0][1] = 0.1
  expect compare(modes, wrong).remedies.is_empty()
  expect compare(Answer([[1.0]], [1.0]), Answer([[-1.0]], [2.0])).remedies.is_empty()
}

test "a freedom is no remedy if its factor would overflow" {
  expect compare(Answer([[1e200]]), Answer([[1e-200]])).remedies.is_empty()
}

test "more freedoms help exactly when they include a remedy, and no remedy has one to spare" (
  seed: u32,
  used: FreedomBits,
  given: FreedomBits,
  more: FreedomBits,
) {
  set_time_limit(120s)
  var rng = random.new(seed)
  expected = random_answer(edit rng, :scattered, 4, 3, [:basis])
  actual = disguised(edit rng, expected, freedoms_in(used))
  allowed = freedoms_in(given)
  found = compare(expected, actual, allowed)
  agrees_with_more = compare(expected, actual, allowed + freedoms_in(more), quiet).agrees()
  includes_remedy =
    found.remedies.any(remedy => remedy.all(needed => freedoms_in(more).has(needed)))
  expect agrees_with_more == (found.agrees() or includes_remedy)

  for remedy in found.remedies {
    expect compare(expected, actual, allowed + remedy, quiet).agrees()
    for dropped in remedy {
      fewer = remedy.filter(kept => kept != dropped)
      expect not compare(expected, actual, allowed + fewer, quiet).agrees()
    }
  }
}

test "a mirror that leaves a tied subspace in place is suggested" {
  var rng = random.new(9)
  expected = random_answer(edit rng, :scattered, 4, 3, [:basis])
  actual = disguised(edit rng, expected, [:sign])
  expect compare(expected, actual, [:order, :length]).remedies.has([:reflection, :basis])
}

test "a comparison prints as a line for a test's report" {
  one = Answer([[3.0, 4.0]], [1.0])
  expect "{compare(one, one)}" == "agree: error 0 (limit 5e-8)"
  expect "{compare(one, Answer([[1.0, 4.0 / 3.0]], [1.0]))}"
    == "differ: error 3.33 (limit 5e-8), worst at expected vector 0; would agree with scale, or with length"
  expect "{compare(one, Answer(one.vectors, [3.0]))}"
    == "differ: error 0 (limit 5e-8); values differ by 2 (limit 1e-8)"
}
