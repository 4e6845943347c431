// The programs in this folder are tests of time and memory. Each is built with optimization and run
// by a script in test/ that is named after it.

import symmetry { Answer, Comparison, Freedom, Options, compare }
import tasks

pub data Timed { found: Comparison, time: Duration }

// Fails if the comparison takes more than this much processor time or memory.
pub fn compare_within(
  time: Duration,
  expected: Answer,
  actual: Answer,
  allowed: [Freedom],
  options: Options = Options {},
  memory: Int = 1 << 30,
) -> Timed {
  Console.print("{expected.vectors.size} by {expected.dimension()}, with {allowed}")
  start = Clock.monotonic()
  limits = tasks.Limits { cpu: :total(time), memory }
  found = tasks.isolated(limits: limits, () => compare(expected, actual, allowed, options))
  taken = Clock.monotonic() - start
  Console.print("  {taken.float_seconds().to_fixed(2)} s  {found}")
  Timed { found, time: taken }
}

// The most that may be taken by something that should take about as long. Unlike a fixed limit, it
// holds on a slow machine too.
pub fn Timed.about_as_long(self) -> Duration { @time * 3 + 500ms }
