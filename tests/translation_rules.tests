// The rules for `:translation`, on drawn shapes with each set of the freedoms that go with it.

import random { Rng }
import symmetry { Answer, Freedom, Options, Tolerance, compare }
import ./brute_force
import ./cases { exactly, noisy_case, quiet }
import ./disguises { Count, Dimension, Shape, disguised, random_answer }
import ./extremes { rows_of_sizes }
import ./freedom_sets {
  ShapeBits, in_both, random_subset, real_without_basis, shape_freedoms, small_subset, subset,
}
import ./helpers { Rows, distance, dot, is_close, random_rows, size_of, times }
import ./remedy_checks { Retry }

fn shifted(rows: Rows, shift: [F64]) -> Rows {
  rows.map(row => List.filled_by(row.size, i => row[i] + shift[i]))
}

fn moved(edit rng: Rng, answer: Answer, reach: F64) -> Answer {
  shift = List.filled_by(answer.dimension(), _ => reach * rng.normal())
  Answer(shifted(answer.vectors, shift), answer.values)
}

fn centered(rows: Rows) -> Rows {
  var back = times(rows[0], 0.0)
  for row in rows {
    for i, x in row { back[i] -= x / F64(rows.size) }
  }

  shifted(rows, back)
}

test "a moved copy agrees at a limit just above its noise" (
  seed: u32,
  shape: Shape,
  count: Count,
  dimension: Dimension,
  bits: ShapeBits,
) {
  var rng = random.new(seed)
  used = subset(shape_freedoms, bits)
  case = noisy_case(edit rng, shape, count, dimension, used, [0.0, 1e-7, 1e-3][rng.below(3)])
  options = Options { ..case.options, tolerance: exactly(1.0001 * case.noise + 1e-10) }
  (expected, actual) = (moved(edit rng, case.expected, 100.0), moved(edit rng, case.actual, 100.0))
  found = compare(expected, actual, used + [:translation], options)

  // Nothing is shrunk to fit points that coincide, even to undo a scale.
  if used.has(:scale) and expected.vectors.all(point => point == expected.vectors[0]) {
    expect is_close(found.error, size_of(centered(actual.vectors)))
  } else {
    expect found.agrees()
  }
}

// Copies of one point, at any distance from the origin. Each coordinate may be off by one float.
fn coinciding(edit rng: Rng, count: Size, dimension: Size) -> Answer {
  reach = F64(10).pow(F64(rng.between(-200, 200)) * [0.01, 1.0][rng.below(2)])
  point = List.filled_by(dimension, _ => reach * rng.normal())
  is_blurred = rng.chance(0.7)
  Answer(List.filled_by(count, _ => point.map(x => {
    if is_blurred and rng.chance(0.5) { x.nextafter(0.0) } else { x }
  })))
}

test "points that coincide agree wherever each set sits, at any tolerance" (
  seed: u32,
  count: Count,
  dimension: Dimension,
  bits: ShapeBits,
) {
  var rng = random.new(seed)
  (expected, actual) =
    (coinciding(edit rng, count, dimension), coinciding(edit rng, count, dimension))
  options = Options { tolerance: each(Tolerance {}, exactly(0.0)) }
  expect compare(expected, actual, subset(shape_freedoms, bits) + [:translation], options).agrees()

  // A scale between sets that are this far apart might not fit in a float.
  unmoved =
    compare(expected, actual, subset(shape_freedoms, bits).filter(kept => kept != :scale), options)
  expect unmoved.agrees() or unmoved.remedies.has([:translation])
}

test "a shape never passes for points that coincide, and all of its size is error" (
  seed: u32,
  count: Count,
  dimension: Dimension,
  bits: ShapeBits,
) {
  var rng = random.new(seed)
  expected = coinciding(edit rng, count + 1, dimension)
  spread = size_of(expected.vectors) * [1e-6, 1.0, 1e6][rng.below(3)]
  shape = random_rows(edit rng, count + 1, dimension).map(row => times(row, spread))
  found = compare(expected, Answer(shape), subset(shape_freedoms, bits) + [:translation])
  expect found.verdict == :differ and found.remedies.is_empty()
  expect (found.error / size_of(centered(shape)) - 1.0).abs() < 1e-5
}

test "every point gets the one shift, which leaves the reported error and no mean gap" (
  seed: u32,
  count: Count,
  dimension: Dimension,
  bits: ShapeBits,
) {
  var rng = random.new(seed)
  expected = moved(edit rng, Answer(random_rows(edit rng, count, dimension)), 10.0)
  actual = moved(edit rng, Answer(random_rows(edit rng, count, dimension)), 10.0)
  tolerance = Tolerance { relative: rng.float(), absolute: rng.float() }
  options = Options { ..quiet, tolerance }
  found = compare(expected, actual, subset(shape_freedoms, bits) + [:translation], options)

  steps = found.transformation
  matrix = steps.turn.matrix(dimension)
  turned = steps.pairing.sources.map(
    source => matrix.map(line => steps.scale * dot(line, actual.vectors[source]))
  )

  aligned = shifted(turned, steps.shift)
  expect steps.shift.size == dimension and distance(aligned, steps.apply(actual.vectors)) < 1e-9
  expect (distance(expected.vectors, aligned) - found.error).abs() < 1e-9
  expect (distance(centered(expected.vectors), centered(aligned)) - found.error).abs() < 1e-9

  size = size_of(centered(expected.vectors))
  expect is_close(found.error_limit, tolerance.absolute + tolerance.relative * size)
}

test "moving either shape changes neither the error nor its limit" (
  seed: u32,
  count: Count,
  dimension: Dimension,
  bits: ShapeBits,
) {
  var rng = random.new(seed)
  allowed = subset(shape_freedoms, bits) + [:translation]
  expected = Answer(random_rows(edit rng, count, dimension))
  actual = Answer(random_rows(edit rng, count, dimension))
  options = Options { ..quiet, tolerance: Tolerance { relative: 0.1 } }
  before = compare(expected, actual, allowed, options)
  reaches = each((1e3, 0.0), (0.0, 1e3))
  (there, other) = (moved(edit rng, expected, reaches.0), moved(edit rng, actual, reaches.1))
  after = compare(there, other, allowed, options)
  expect (after.error - before.error).abs() < 1e-8

  // One point's limit is nothing but rounding.
  rounding = 1e-14 * (size_of(there.vectors) + size_of(other.vectors))
  expect is_close(after.error_limit, if count == 1 { rounding } else { before.error_limit })
}

test "shapes in the plane that brute force can align never differ" (seed: u32, bits: ShapeBits) {
  set_time_limit(120s)
  var rng = random.new(seed)
  count = rng.between(2, 4)
  (wanted, given) = (random_rows(edit rng, count, 2), random_rows(edit rng, count, 2))
  labels = List.filled(count, 0.0)
  least =
    brute_force.least_error(centered(wanted), centered(given), labels, subset(shape_freedoms, bits))
  options = Options { ..quiet, tolerance: exactly(1.0001 * least + 1e-9) }
  actual = moved(edit rng, Answer(given), 10.0)
  found = compare(Answer(wanted), actual, subset(shape_freedoms, bits) + [:translation], options)
  expect found.verdict != :differ
}

test "a moved mirror image never passes by rotating, scaling or reordering" (
  seed: u32,
  dimension: Dimension,
) {
  var rng = random.new(seed)
  expected = Answer(random_rows(edit rng, 7, dimension))
  image = moved(edit rng, disguised(edit rng, expected, shape_freedoms), 10.0)
  expect not compare(expected, image, [:order, :scale, :rotation, :translation], quiet).agrees()
}

test "a shape agrees with itself at no tolerance, however far away it is" (
  seed: u32,
  shape: Shape,
  count: Count,
  dimension: Dimension,
  bits: ShapeBits,
) {
  var rng = random.new(seed)
  far = moved(edit rng, random_answer(edit rng, shape, count, dimension, []), each(1.0, 1e15))
  options = Options { tolerance: exactly(0.0) }
  found = compare(far, far, subset(shape_freedoms, bits) + [:translation], options)
  expect found.agrees() and not found.transformation.moves()
}

test "a copy passes a million times its spread from the origin, and rounding fails one far beyond" (
  seed: u32,
  bits: ShapeBits,
) {
  var rng = random.new(seed)
  expected = Answer(random_rows(edit rng, 7, 3))
  actual = disguised(edit rng, expected, subset(shape_freedoms, bits))
  spread = size_of(centered(actual.vectors)) / F64(7).sqrt()
  allowed = subset(shape_freedoms, bits) + [:translation]
  reach = each(1e6, 1e11)
  far = Answer(shifted(actual.vectors, times([0.48, -0.6, 0.64], reach * spread)))
  expect compare(expected, far, allowed, quiet).agrees() == (reach == 1e6)
}

test "each remedy for a moved shape works, and none is missed or has a freedom to spare" (
  seed: u32,
  shape: Shape,
  count: Count,
  dimension: Dimension,
  bits: ShapeBits,
) {
  set_time_limit(120s)
  var rng = random.new(seed)
  used = subset(shape_freedoms, bits)
  case = noisy_case(edit rng, shape, count, dimension, used, [0.0, 1e-6][rng.below(2)])
  (expected, actual) = (moved(edit rng, case.expected, 100.0), moved(edit rng, case.actual, 100.0))
  tolerance = Tolerance { relative: [1e-8, 1e-4][rng.below(2)], absolute: 1e-10 }
  options = Options { ..case.options, tolerance }
  allowed = small_subset(edit rng, shape_freedoms + [:translation])
  found = compare(expected, actual, allowed, Options { ..options, finds_remedies: true })
  if found.agrees() { return }

  retry = Retry { expected, actual, allowed, options }
  other = random_subset(edit rng, shape_freedoms + [:translation])
  retry.expect_none_missed(found, [used + [:translation], other])
  retry.expect_just_enough(found.remedies.filter(remedy => (allowed + remedy).has(:translation)))
}

test "extreme shapes cause no panic, and those from 1e-50 to 1e50 are never out of range" (
  seed: u32,
  count: Dimension,
  dimension: Dimension,
  bits: ShapeBits,
) {
  var rng = random.new(seed)
  is_extreme = each(false, true)

  // With 8e307, the distance between two points can overflow.
  sizes: List<F64> = if is_extreme {
    [0.0, 5e-324, 1e-300, 1.0, 1e160, 1e300, 8e307]
  } else {
    [0.0, 1e-50, 1e-17, 1.0, 1e17, 1e50]
  }

  shapes = List.filled_by(2, _ => {
    Answer(rows_of_sizes(edit rng, count, dimension, rng.sample(sizes, 2), :by_coordinate))
  })

  allowed = subset(shape_freedoms, bits) + [:translation]
  _ = compare(shapes[0], shapes[1], allowed, Options { search_effort: 1 }) catch :out_of_range {
    expect is_extreme
    return
  }
}

// A long run of generated cases found these.
test "a remedy isn't suggested because one turn happened to round well far from the origin" {
  var rng = random.new(each(155, 170, 192, 524, 1060))
  expected =
    random_answer(edit rng, Shape.all[rng.below(3)], rng.between(1, 7), rng.between(1, 3), [])
  used = in_both(random_subset(edit rng, real_without_basis), shape_freedoms)
  copied = disguised(edit rng, expected, used)
  actual = moved(edit rng, copied, F64(10).pow([0.0, 7.0, 7.5, 8.0, 8.5, 12.0][rng.below(6)]))
  allowed = in_both(small_subset(edit rng, real_without_basis), shape_freedoms)
  remedies = compare(expected, actual, allowed).remedies
  expect remedies.all(remedy => compare(expected, actual, allowed + remedy, quiet).agrees())
}
