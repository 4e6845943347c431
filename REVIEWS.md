# Reviews

## 2027-01-09, of 7f88fa3

Tried about 250,000 comparisons through a throwaway caller: disguised and noisy copies with drawn freedoms, real and complex; molecules, lattices and degenerate eigenspaces; remedies against every set of freedoms; moved pairs of unrelated shapes; empty and extreme input; and up to 100,000 points. Nothing panicked, and outside the rule for faint vectors and degenerate groups, no disguised copy was said to differ. Options are the defaults unless they're given.

### Bugs, worst first

**1. Moving a shape changes the error, and can change the verdict, with as few as 4 points.** Allow `[:order, :rotation, :reflection, :translation]`, and let actual be `[[0, 1], [1, 1], [2, 1], [2, 0], [3, 2]]`.

| Expected | Error | With an absolute tolerance of 2.2 |
|-|-|-|
| `[[1, 0], [2, 3], [3, 0], [0, 3], [3, 3]]` | 2.105 | `:agree` |
| the same, moved: `[[1.3, 0.7], [2.3, 3.7], [3.3, 0.7], [0.3, 3.7], [3.3, 3.7]]` | 2.310 | `:undecided`, even at a `search_effort` of 1,000,000 |

Both should give 2.105, which is the least by brute force, since the ticket says that moving either shape doesn't change the error. Likewise, against the square `[[2, 3], [1, 2], [1, 3], [2, 2]]`, actual `[[3, 0], [2, 1], [0, 0], [2, 2]]` gives 1.782, and moved by `[0.1, 0.3]` it gives 1.871, at that effort too. README.md and NOTES.md only excuse a search that runs out of effort, and say that it was seen from 16 points, by up to 7%, and that more effort removed it. It's rare, and was only seen between unlike shapes: 10 of 60,000 pairs of 3 to 6 grid points, by up to 15%.

**2. A moved cloud takes minutes to fail if `:translation` is forgotten.** Expected is 5,000 normal points in 3 dimensions, and actual is the same, shuffled and moved by `[100, -200, 300]`. With `[:order]`, it took 125 s to say "would agree with translation". With `[:order, :rotation]`, I stopped it at 200 s. Seconds would do: `[:order, :translation]` returns the very same pairing in 0.12 s, and allowing nothing names the remedy in 0.05 s. README.md does warn of cubic time at worst, but this is the ticket's own everyday mistake. An unmoved cloud that's only at the wrong scale took 108 s with `[:order]`.

**3. A remedy that's listed may not work.** Take a slightly uneven 4 by 4 by 4 lattice, and a noisy, turned and shuffled copy. For i from 0 to 63 and j from 0 to 2, with whole-number division:

    k = (3 i + j)^2
    expected[i][j] = [i / 16, i / 4 % 4, i % 4][j] - 1.5 + 2e-8 sin(k)
    noisy[i][j] = expected[i][j] + 8e-9 cos(30 k)
    actual[i] = [0.6 x - 0.8 y, 0.8 x + 0.6 y, z], where [x, y, z] = noisy[(5 i + 3) % 64]

With `[:sign, :rotation]`, it says `differ: … would agree with order`. Adding `:order`, with the same options, gives `undecided: error 2.4e-7 (limit 1.55e-7)`. It should agree, since README.md says that a listed remedy works even if the budget ran out. It does at a `search_effort` of 200, with an error of 7.8e-8. The same was seen with a C60 cage, and with a cube in 5 dimensions and `[:rotation, :translation]`.

### Known gaps that could hurt, for the owner to decide

- **With `:scale`, a wrong shape can be shrunk to fit rounding.** With `[:scale, :translation]`, the triangle `[[0, 0], [6, 0], [0, 3]]` agrees with `[[0.3, 1], [0.1 + 0.2, 1], [0.3, 1]]`, with an error of 0, though it differs from three exactly equal points. With an absolute tolerance of 1e-9, which is README.md's advice for points that coincide, all of 1,000 random triangles agreed. With `:scale` alone and that tolerance, `[[5, 1], [3, 2]]` passes for `[[1e-17, 0], [0, 1e-17]]`, but not for zeros.
- **Loosening the vectors' tolerance loosens the values' too.** At a relative tolerance of 0.05, atoms with the values `[26, 7, 7]` pass for `[26, 6, 8]`. At 0.01, the eigenvalues 1 to 200 form one chain of ties, so with `:basis` a random orthonormal basis passes for their eigenvectors.
- **One large value hides the small ones.** With `[:sign, :basis]`, the values `[5, 9, 1e9]` pass for `[1, 2, 1e9]`, even with the first two vectors mixed.
- **A short vector may point the wrong way.** With `:length`, at a relative tolerance of 0.02, `[[100, 0], [0, -50]]` passes for `[[100, 0], [0, 1]]`, as README.md says.
- **Far from the origin, rounding can hide an error.** With `:translation`, `[[0, 0], [6.00005, 0], [0, 3]]` agrees, with an error of 0, with the triangle above moved by `[1e12, 1e12]`. Unmoved, it's about 750 times over the limit.
- **A single moved point may not pass.** With `:translation`, `[[0.7]]` against `[[0.1]]` is `:undecided`. That's the open question in NOTES.md.
- **Following a remedy can be slow.** An exact shuffled copy of 100,000 points is told of `:order` in 1 s, and then takes 48 s to pass with it.

## 2027-01-09, of 86eb5b9

Looked where the review above didn't, in nearly 200,000 comparisons through a throwaway caller: loose tolerances on large shapes; the same input with a looser tolerance or one more freedom; repeated vectors; spheres, tori, grids and helices of 2,000 points, rounded to F32 or to 4 decimals; up to 1,000 dimensions; remedies for up to 250 vectors; close complex values; and README.md's examples after `stet add`. Nothing panicked, equal answers always agreed, and no disguised copy was said to differ. Options are the defaults unless they're given.

### Bugs, worst first

**1. Loosening the tolerance fails an exact copy, and loosening it further passes it with the wrong pairing.** Allow `[:order, :rotation]`. For i from 0 to 999:

    expected[i] = [sqrt(i) cos(i^2), sqrt(i) sin(i^2)]
    actual[i] = [0.6 x - 0.8 y, 0.8 x + 0.6 y], where [x, y] = expected[(7 i + 3) % 1000]

| Relative tolerance | Verdict | Error | Points paired rightly |
|-|-|-:|-:|
| 1e-8, 0.01 or 0.02 | `:agree`, in under 0.05 s | 1e-13 | 1,000 |
| 0.03 or 0.05 | `:undecided` | 64.2 | 0 |
| 0.1 | `:agree`, with no warning | 64.2 | 0 |

Every row should be like the first. The answers differ only in allowed ways, so by rule 5 of NOTES.md they pass with the best alignment, and what's within a tight limit is within a looser one. README.md does allow `:undecided` when the effort runs out or near a loose limit, but this copy has no error at all, and a worse alignment is only excused "if the answers are far apart". At 0.05 the user is also misled by "would agree with length", and it still fails at a `search_effort` of 1,000, though not at 3,000.

It isn't rare, and larger shapes meet it sooner. The ticket's case 7 was `:undecided` at 0.1 in all of 20 draws, and at 0.2 all 20 passed with an error of about 14 in place of 0. A turned and shuffled copy of 10,000 normal points in the plane passes in 2 s by default, but at 0.02 it took over 2 minutes to be `:undecided`, in all of 3 draws.

**2. With `:order`, rounding noise on repeated vectors makes a pass take minutes, or gigabytes.** Allow `[:order]`, and let actual be expected with noise and not even shuffled: `actual[i][j] = expected[i][j] + 1e-12 sin((d i + j)^2)`, in d dimensions.

| Expected | Without the noise | With it |
|-|-|-|
| 6,000 labels, `[0, 1]` and `[1, 0]` by turns | 0.2 s | 102 s |
| The 38,400 corners of a mesh's triangles | 7 s and 33 MB | 23 s and 9.4 GB |

The mesh has, for each x and y from 0 to 79, the corners `[x + p, y + q, 0]` for (p, q) = (0, 0), (1, 0), (0, 1), (1, 0), (1, 1) and (0, 1). Both verdicts are right, but they should cost about what they do without the noise, which is thousands of times under the limit. The labels pass in under 0.01 s if nothing is allowed. Likewise, 4,000 shuffled rows of which 3,900 are zeros took 59 s with noise of 1e-16. Unlike those in the first review's bug 2, these are right answers with the right freedoms. README.md warns of cubic time at worst, but says nothing of memory, which grows with the square of the count: 21,600 corners took 3 GB, so 100,000 would take about 60 GB.

### Known gaps that could hurt, for the owner to decide

- **With `:length`, `:order` and a turn, one short vector can fail an exact copy.** NOTES.md allows it, but a cloud with a point near the origin meets it at ordinary tolerances. Take bug 1's shapes with 300 points in place of 1,000, and multiply `actual[i]` by `1 + i % 3`. With `[:order, :rotation, :length]` they agree by default, and are `:undecided` at 0.01.
- **One wrong value lets the other vectors pair across their values.** With `[:order]`, expected `[[1, 0], [0, 1], [1, 1]]` with the values `[1, 2, 100]`, and actual `[[0, 1], [1, 0], [1, 1]]` with `[1, 2, 50]`, the error is 0, and only the values are blamed. Mend the 50, and the error is 2. Both fail, but the first hides that two vectors have each other's values.
- **Complex values that are all off are slow to fail.** With `[:order, :phase]`, 4,000 vectors in 4 dimensions pass in 0.05 s, and take 40 s to fail if 1 is added to each of their normally drawn values.
