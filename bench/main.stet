// The benchmark. It times comparisons of large answers: one that's right, one with noise, and one
// with a wrong vector. It sets no limits, unlike the tests in timed/.

import random { Rng }
import symmetry { Answer, Freedom, compare }
import ../timed/shapes { cloud, random_rotation }

fn main() {
  var rng = random.new(1)
  time_cases(edit rng, "100,000 points", cloud(edit rng, 100_000, 3), [:rotation, :scale])
  time_cases(edit rng, "2,000 points", cloud(edit rng, 2_000, 3), [:rotation, :order])
  time_cases(edit rng, "10 vectors of 20,000", cloud(edit rng, 10, 20_000), [:sign, :order])

  frame = random_rotation(edit rng, 100, 200).matrix(200)
  time_cases(edit rng, "200 eigenvectors", Answer(frame, List.filled_by(200, at => F64(at / 2))), [
    :sign,
    :order,
    :basis,
  ])
}

fn time_cases(edit rng: Rng, title: Str, expected: Answer, allowed: [Freedom]) {
  noisy = Answer(
    expected.vectors.map(row => row.map(x => x * (1.0 + 1e-6 * rng.normal()))),
    expected.values,
  )
  var wrong = copy expected
  wrong.vectors[1][0] += 0.5

  Console.print("{title}, with {allowed}")
  for source in [expected, noisy, wrong] {
    actual = disguised(edit rng, source, allowed)
    start = Clock.monotonic()
    found = compare(expected, actual, allowed)
    Console.print("  {(Clock.monotonic() - start).float_seconds().to_fixed(2)} s  {found}")
    _ = Stdout.flush()
  }
}

fn disguised(edit rng: Rng, take answer: Answer, allowed: [Freedom]) -> Answer {
  if allowed.has(:rotation) {
    answer.vectors = random_rotation(edit rng, 1, answer.dimension()).apply_to_all(answer.vectors)
  }

  var order = List<Int>.filled_by(answer.vectors.size, at => at)
  if allowed.has(:order) { rng.shuffle(edit order) }
  Answer(order.map(at => answer.vectors[at]), order.filter_map(at => answer.values.get(at)))
}
