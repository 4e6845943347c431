// A large comparison that fails has to come back, with its remedies, in about the time that the
// caller's own freedoms take. Each of these needs a few seconds at most.

import random { Rng }
import symmetry { Answer, Freedom, Turn, compare }
import ./shapes { cloud, with_noise }
import ./timing { compare_within }

type Fault = one_negated | shuffled | noisy

fn main() -> u8 {
  var rng = random.new(1)
  for fault in Fault.all {
    for dimension in [1, 3] {
      // How many different values there are, from none to one for each pair of points.
      for kinds in [0, 1, 3, 50_000] {
        points = labeled(cloud(edit rng, 100_000, dimension), kinds)
        allowed: List<Freedom> = if rng.chance(0.5) { [] } else { [:rotation] }
        if not fails_promptly(edit rng, points, fault, allowed) { return 1 }
      }
    }
  }

  for count in [30_000, 100_000] {
    if not is_told_of_order(edit rng, cloud(edit rng, count, 3)) { return 1 }
  }

  modes = eigenvectors(edit rng, 1000)
  if fails_promptly(edit rng, modes, :noisy, [:sign, :order, :basis]) { 0 } else { 1 }
}

fn fails_promptly(edit rng: Rng, expected: Answer, fault: Fault, allowed: [Freedom]) -> Bool {
  actual = with_fault(edit rng, expected, fault)
  Console.print("With the fault {fault.name}")
  not compare_within(40s, expected, actual, allowed).found.agrees()
}

fn is_told_of_order(edit rng: Rng, expected: Answer) -> Bool {
  found = compare(expected, with_fault(edit rng, expected, :shuffled))
  is_told = found.verdict == :differ and found.remedies.has([:order])
  if not is_told {
    Console.print("{expected.vectors.size} shuffled points: {found}")
  }

  is_told
}

fn with_fault(edit rng: Rng, take answer: Answer, fault: Fault) -> Answer {
  match fault {
    :one_negated => answer.vectors[1] = answer.vectors[1].map(x => -x)
    :shuffled => rng.shuffle(edit answer.vectors)
    :noisy => answer = with_noise(edit rng, answer, 1e-7)
  }

  answer
}

fn labeled(take points: Answer, kinds: Size) -> Answer {
  if kinds > 0 {
    points.values = List.filled_by(points.vectors.size, at => F64(at % kinds))
  }

  points
}

// An orthonormal frame, whose values are tied in pairs.
fn eigenvectors(edit rng: Rng, count: Size) -> Answer {
  normal =
    List.filled_by(count, _ => (if rng.chance(0.5) { 1.0 } else { -1.0 }) / F64(count).sqrt())
  Answer(Turn { mirrors: [normal] }.matrix(count), List.filled_by(count, at => F64(at / 2)))
}
