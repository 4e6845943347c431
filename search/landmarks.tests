import random
import ../model/answer { Answer }
import ../model/freedom { Allowed, Freedom }
import ../model/options { Options, limits_for }
import ../tests/disguises { Count, Dimension, Shape, disguised, random_answer }
import ../tests/freedom_sets { FreedomBits, all_subsets, real_freedoms, subset }
import ../tests/helpers { dot }

fn problem_of(expected: Answer, actual: Answer, freedoms: [Freedom]) -> Problem {
  Problem(expected, actual, Allowed.of(freedoms), limits_for(expected, actual, Options {}))
}

test "answers that agree are never ruled out" (
  seed: u32,
  shape: Shape,
  count: Count,
  dimension: Dimension,
  bits: FreedomBits,
) {
  var rng = random.new(seed)
  freedoms = subset(real_freedoms, bits)
  expected = random_answer(edit rng, shape, count, dimension, freedoms)
  problem = problem_of(expected, disguised(edit rng, expected, freedoms), freedoms)
  expect not Landmarks(problem).rule_out_agreement(problem)
}

test "a different length or a different angle is ruled out" {
  actual = Answer([[1.0, 0.0], each([0.0, 2.0], [0.6, 0.8])])
  problem = problem_of(Answer([[1.0, 0.0], [0.0, 1.0]]), actual, [:rotation, :order])
  expect Landmarks(problem).rule_out_agreement(problem)
}

test "the angles between landmarks depend on neither the basis nor the turn" (seed: u32) {
  var rng = random.new(seed)
  freedoms = [Freedom.basis, :rotation, each(Freedom.sign, :length)]
  vectors = random_answer(edit rng, :scattered, 6, 5, []).vectors
  expected = Answer(vectors, [1.0, 1.0, 2.0, 3.0, 3.0, 3.0])
  marks = Landmarks(problem_of(expected, disguised(edit rng, expected, freedoms), freedoms))
  for i in 0..6 {
    for j in 0..6 {
      wanted = dot(marks.expected[i], marks.expected[j]).abs()
      expect (wanted - dot(marks.actual[i], marks.actual[j]).abs()).abs() < 1e-8
    }
  }
}

test "noise in place of a tied zero doesn't move the group's landmark" {
  expected = Answer.subspace([[1.0, 0.0], [0.0, 0.0]])
  actual = Answer.subspace([[1.0, 0.0], [1e-12, 1e-12]])
  marks = Landmarks(problem_of(expected, actual, [:basis, :length, :rotation]))
  expect marks.actual[0][1].abs() < 1e-12
}

test "near landmarks can be confused only if the order, and for opposites the sign, is free" {
  side = each(1.0, -1.0)
  points = Answer([[1.0, 0.0], [side, 1e-3], [1.0, 0.0], [0.0, 0.0]])
  freedoms = each(all_subsets([:sign, :order]))
  problem = problem_of(points, points, freedoms)
  can_confuse = freedoms.has(:order) and (side == 1.0 or freedoms.has(:sign))
  expect Landmarks(problem).are_distinct(problem, 1e-3) == not can_confuse
  expect Landmarks(problem).are_distinct(problem, 1e-4)
}

test "a group with more members than dimensions gets the same landmarks in any basis" (seed: u32) {
  var rng = random.new(seed)
  vectors = random_answer(edit rng, :scattered, 6, 3, []).vectors
  expected = Answer(vectors, [1.0, 1.0, 1.0, 1.0, 1.0, 2.0])
  marks = Landmarks(problem_of(expected, disguised(edit rng, expected, [:basis]), [:basis]))
  for at, point in marks.expected {
    expect (dot(point, point) - dot(point, marks.actual[at]).abs()).abs() < 1e-8
  }
}
