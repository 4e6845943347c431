// A large comparison that fails has to come back, with its remedies, in about the time that the
// caller's own freedoms take. Each of these needs a few seconds at most.

import random { Rng }
import symmetry { Answer, Freedom, Turn, compare }
import ./shapes { cloud, with_noise }
import ./timing { compare_within }

type Fault = one_negated | shuffled | noisy

// All the cases together take over a minute, so a run compares only those with the fault that it's
// given. It still draws the others, so that each case is the same in any run.
fn main() -> u8 {
  [name] = Env.args() else panic("name one fault")
  chosen = Fault.from_name(name) else panic("there's no such fault")
  var rng = random.new(1)
  for fault in Fault.all {
    for dimension in [1, 3] {
      // How many different values there are, from none to one for each pair of points.
      for kinds in [0, 1, 3, 50_000] {
        points = labeled(cloud(edit rng, 100_000, dimension), kinds)
        allowed: List<Freedom> = if rng.chance(0.5) { [] } else { [:rotation] }
        actual = with_fault(edit rng, points, fault)
        if fault == chosen and not fails_promptly(points, actual, allowed) { return 1 }
      }
    }
  }

  for count in [30_000, 100_000] {
    points = cloud(edit rng, count, 3)
    actual = with_fault(edit rng, points, :shuffled)
    if chosen is :shuffled and not is_told_of_order(points, actual) { return 1 }
  }

  modes = eigenvectors(edit rng, 1000)
  noisy = with_fault(edit rng, modes, :noisy)
  if chosen is :noisy and not fails_promptly(modes, noisy, [:sign, :order, :basis]) { 1 } else { 0 }
}

fn fails_promptly(expected: Answer, actual: Answer, allowed: [Freedom]) -> Bool {
  not compare_within(40s, expected, actual, allowed).found.agrees()
}

fn is_told_of_order(expected: Answer, actual: Answer) -> Bool {
  found = compare(expected, actual)
  Console.print("{expected.vectors.size} shuffled points: {found}")
  found.verdict == :differ and found.remedies.has([:order])
}

fn with_fault(edit rng: Rng, take answer: Answer, fault: Fault) -> Answer {
  match fault {
    :one_negated => answer.vectors[1] = answer.vectors[1].map(x => -x)
    :shuffled => rng.shuffle(edit answer.vectors)
    :noisy => answer = with_noise(edit rng, answer, 1e-7)
  }

  answer
}

fn labeled(take points: Answer, kinds: Size) -> Answer {
  if kinds > 0 {
    points.values = List.filled_by(points.vectors.size, at => F64(at % kinds))
  }

  points
}

// An orthonormal frame, whose values are tied in pairs.
fn eigenvectors(edit rng: Rng, count: Size) -> Answer {
  normal =
    List.filled_by(count, _ => (if rng.chance(0.5) { 1.0 } else { -1.0 }) / F64(count).sqrt())
  Answer(Turn { mirrors: [normal] }.matrix(count), List.filled_by(count, at => F64(at / 2)))
}
