// 200 complex eigenvectors in 200 dimensions have to pass within a second, and fail within about
// ten, even narrowly. The limits for the hardest cases leave room for a slower machine.

import math { tau }
import random { Rng }
import symmetry { Answer, Complex, Freedom }
import ./timing { compare_within }

type Rows = List<List<Complex>>

const count = 200

fn main() -> u8 {
  var rng = random.new(1)
  if ring_is_quick(edit rng) and ties_are_quick(edit rng) and clouds_are_quick(edit rng) {
    0
  } else {
    1
  }
}

fn ring_is_quick(edit rng: Rng) -> Bool {
  allowed: List<Freedom> = [:phase, :order, :basis]
  waves = List.filled_by(count, k => List.filled_by(count, j => wave(k, j) / F64(count).sqrt()))
  expected = Answer.complex(waves, List.filled_by(count, k => ring_value(k)))
  if not compare_within(1s, expected, real_modes(edit rng), allowed).found.agrees() { return false }

  noisy = Answer.complex(with_noise(edit rng, waves, 1e-9), expected.values)
  found = compare_within(10s, expected, noisy, allowed).found
  found.verdict == :differ
    and 2.75e-7 < found.error < 2.85e-7
    and 1.41e-7 < found.error_limit < 1.42e-7
    and compare_within(10s, expected, noisy, []).found.verdict == :differ
}

fn wave(k: Int, j: Int) -> Complex {
  angle = tau * F64(k * j) / F64(count)
  Complex(angle.cos(), angle.sin())
}

fn ring_value(k: Int) -> F64 { 2.0 - 2.0 * wave(k, 1).re }

// The cosines and the sines, shuffled.
fn real_modes(edit rng: Rng) -> Answer {
  var order = List<Int>.filled_by(count, at => at), modes = Answer([])
  rng.shuffle(edit order)
  for at in order {
    k = if at <= count / 2 { at } else { at - count / 2 }
    row = List.filled_by(count, j => if at <= count / 2 { wave(k, j).re } else { wave(k, j).im })
    length = math.dot(row, row).sqrt()
    modes.vectors.push(row.map(x => x / length))
    modes.values.push(ring_value(k))
  }

  modes
}

// Large groups of skewed vectors are the slowest to mix.
fn ties_are_quick(edit rng: Rng) -> Bool {
  rows = scattered(edit rng, count, count)
  for group_size in [1, 50, 150, 199] {
    values = List.filled_by(count, at => wave(at / group_size, 1))
    expected = Answer.with_complex_values(rows, values)
    conjugates = rows.map(row => row.map(z => z.conj() * Complex(3.0, 4.0)))
    right = Answer.with_complex_values(conjugates.reversed(), values.reversed())
    allowed: List<Freedom> = [:phase, :order, :basis, :length, :conjugation]
    if not compare_within(2s, expected, right, allowed).found.agrees() { return false }

    noisy = Answer.with_complex_values(with_noise(edit rng, rows, 1.9e-8), values)
    if compare_within(15s, expected, noisy, [:basis]).found.verdict != :differ { return false }
  }

  true
}

// Complex values can't be sorted, yet their remedies mustn't compare every pair.
fn clouds_are_quick(edit rng: Rng) -> Bool {
  rows = scattered(edit rng, 100_000, 3)
  values = List.filled_by(rows.size, at => wave(at % 3, 1))
  expected = Answer.with_complex_values(rows, values)
  turned = rows.map(row => row.map(z => z * Complex(0.6, 0.8)))
  shuffled = Answer.with_complex_values(turned.reversed(), values.reversed())
  mislabeled = Answer.with_complex_values(rows, scattered(edit rng, 1, rows.size)[0])
  compare_within(40s, expected, shuffled, []).found.remedies.has([:order, :phase])
    and compare_within(40s, expected, mislabeled, []).found.verdict == :differ
}

fn scattered(edit rng: Rng, height: Size, width: Size) -> Rows {
  with_noise(edit rng, List.filled(height, List.filled(width, Complex(0.0, 0.0))), 1.0)
}

fn with_noise(edit rng: Rng, rows: Rows, deviation: F64) -> Rows {
  rows.map(row => row.map(z => z + Complex(rng.normal(), rng.normal()) * deviation))
}
