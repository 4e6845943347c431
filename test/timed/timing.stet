// The programs in this folder are tests of time and memory. Each is built with optimization and run
// by the script of its name in test/.

import random { Rng }
import symmetry { Answer, Comparison, Freedom, Options, compare }
import tasks

pub data Timed { found: Comparison, time: Duration }

// Fails if the comparison takes more than this much processor time or memory.
pub fn compare_within(
  time: Duration,
  expected: Answer,
  actual: Answer,
  allowed: [Freedom],
  options: Options = Options {},
  memory: Int = 1 << 30,
) -> Timed {
  start = Clock.monotonic()
  limits = tasks.Limits { cpu: :total(time), memory }
  found = tasks.isolated(limits: limits, () => compare(expected, actual, allowed, options))
  taken = Clock.monotonic() - start
  Console.print("  {taken.float_seconds().to_fixed(2)} s  {allowed}  {found}")
  Timed { found, time: taken }
}

// The most that may be taken by something that should take about as long. Unlike a fixed limit, it
// holds on a slow machine too.
pub fn Timed.about_as_long(self) -> Duration { @time * 3 + 500ms }

pub fn cloud(edit rng: Rng, count: Size, dimension: Size) -> Answer {
  Answer(List.filled_by(count, _ => List.filled_by(dimension, _ => rng.normal())))
}

pub fn shuffled(edit rng: Rng, take shape: Answer) -> Answer {
  rng.shuffle(edit shape.vectors)
  shape
}

pub fn turned(take shape: Answer) -> Answer {
  for edit row in shape.vectors {
    (row[0], row[1]) = (0.6 * row[0] - 0.8 * row[1], 0.8 * row[0] + 0.6 * row[1])
  }

  shape
}

pub fn with_noise(edit rng: Rng, shape: Answer, deviation: F64) -> Answer {
  Answer(shape.vectors.map(row => row.map(x => x + deviation * rng.normal())))
}
