# Notes

## Rules that must always hold
1. The transformation uses only the freedoms that the caller allowed. Nothing is reflected, conjugated or moved unless that's allowed, and a conjugation is never hidden in a change of basis. A conjugation applies to all of the vectors, and all of them get the same shift.
2. Each vector is paired with exactly one of the other answer's.
3. Applying the transformation gives the error that was reported.
4. Answers pass only if they're within the tolerance, and never by a transformation that wipes out a vector or a direction. They never pass because a wrong vector or direction was shrunk to fit a faint one, or a wrong shape to fit one point.
5. Answers that differ only in allowed ways pass, and get the best alignment. That holds however short some of their vectors are, and with `:translation` it holds for points that coincide, wherever each set sits. An exact copy that agrees at the default tolerance does so at every looser one.
6. When answers fail, the caller is told which further freedoms would make them agree, and each suggestion works with the options that were given. If the search for them was cut short for its cost, the caller is told so.
7. With `:translation`, moving either shape changes neither the error nor its limit, beyond rounding.

They all hold for complex answers as they do for real ones, except that a complex answer is never moved. They have these limits:
- Rule 5 and the finding of remedies in rule 6 hold as far as the search reaches. It's bounded by `search_effort`, and its third verdict, `:undecided`, doesn't pass.
- In a large answer, vectors that differ only by rounding noise needn't get the best pairing, so long as the verdict is the same.
- Rounding in coordinates that are far from the origin counts as error, even under rule 5.
- With `:order` and a turn, the search may miss the best alignment of two unlike shapes, at any effort and with as few as 4 points. Moving one of them may then change the error, despite rule 7.

## Other rules that a user would notice

### Freedoms
- A mirror image or a conjugate passes if the other freedoms reach it. They reach a mirror image by negating every vector in three dimensions, reordering a symmetric shape, or choosing a basis of the other handedness for a tied subspace. They reach a conjugate if its vectors are real but for their phases, or if a tied subspace is its own conjugate, as a ring's pairs of modes are.
- Without a turn, or with only a turn, `:scale` and `:translation`, the best alignment is worked out directly.
- With `:length`, `scale` is 1, and the stretches and the weights hold the whole factor.
- Fitting stops at about 1e-13 of the answers' size, so a tighter tolerance may fail on rounding alone. Equal answers agree at any tolerance.
- A factor, a shift, a length, a value's magnitude or an error that doesn't fit in an F64 is refused as `:out_of_range`. With `:translation`, the distance between two of a shape's points may be too.

### Values and ties
- Values are never transformed, even by `:scale`. Both answers have them, or neither does.
- With `:order`, vectors are only paired if their values agree. If no pairing manages that, the values are paired as closely as they can be.
- Ties are read from the expected values, and form chains: if a is tied with b and b with c, all three are one group.
- `:basis` doesn't free the sign or the phase of an untied vector. A tied vector's sign, phase and stretch are part of its group's weights.
- With `:order` and `:basis`, close values may leave it open which vectors fill a tied group. Each choice is then tried, until the effort runs out.
- A tied group that's nearly or wholly degenerate gets the best of a few mixings, which needn't be the best there is. With `:length`, it may then differ though it passes without `:basis`.

### Complex answers
- An answer that's given as complex counts as complex even if its imaginary parts are all zero. Beside it, a real one has zero imaginary parts.
- Lengths, and the differences between values, are taken by magnitude. `:sign` is still only 1 or -1, and `:scale` and `:length` are positive real factors. `:basis` mixes by a unitary matrix, or with `:length` by any invertible one.
- Between two real answers, `:phase` is `:sign`, `:conjugation` does nothing, and neither is suggested. `:phase` is still refused with `:translation`.
- A vector keeps the phase 1 if the cosine of its angle with its partner is under 1e-13 in magnitude.
- Conjugation is only used if it lowers the error by more than 1e-13 of the answers' size, even at a tighter tolerance. If a skewed basis magnifies the rounding, it has to beat that too, unless it turns a failure into a pass.

### Moved shapes
- With `:translation`, all of these rules measure each point from its shape's centroid, which is the plain mean of its points.
- The expected shape is *one point* if its size about its centroid is at most 1e-15 of its size about the origin. The other shape is then neither scaled nor turned, and at any tolerance the limit gains 1e-14 of the sum of their sizes about the origin. `[[0, 0], [1e-17, 0], [0, 1e-17]]` isn't one point, and with `:scale` any triangle like it passes.
- Each point may be off by a few times 1e-16 of its distance from the origin. A shape's *spread* is the root mean square of its points' distances from its centroid. By default a right shape may fail from about ten million spreads away, and a tighter tolerance shortens that in proportion. Further out, a fine difference may be rounded away, and `:translation` may not be suggested though it would pass.

### Zeros, faint vectors and wiping out
- An expected vector is *faint* if it's no longer than the error limit, and under a thousandth of the longest. With `:length` it's treated as a zero, unless its partner can end up within a hundredth of the faint vector's own length of it. So against `[[1, 0], [0, 1e-17]]`, the second vector may be `[0, 1]` or `[3e-17, -2e-17]`, but not `[0.1, 1]`. With `:basis` too, a tied group is judged by its principal directions, and not by its single vectors.
- A wrong partner for a faint vector passes if it happens to point the right way, or if the allowed freedoms can make it. That's likely in one dimension, with a turn that the other vectors don't fix, and in a tied group that spans the whole space.
- Nothing is shrunk to fit an expected zero, or an expected subspace of fewer dimensions, and what's left over counts as error. With `:length`, the partner of a zero, or of a tied group that's faint all through, is scaled as the whole answer is, up as well as down. So `[[0.001, 0], [1e-10, 0]]` differs from `[[1, 0], [0, 0]]`.
- A direction that a group's vectors, each at length 1, span by under 1e-13 is always taken for a zero.
- A vector is *wiped out* if it's shrunk by more than it takes to even out the sizes of the two answers, or of its tied group, and ends up under half of its partner's length, or not within a hundredth of a faint partner. The same goes for each principal direction of a tied group. Such an alignment isn't allowed, even if it would give the least error.
- A vector that points away from its partner, and may be stretched but not negated, gets a tiny positive stretch if its partner is over twice as long as the error limit, since it fails either way. Otherwise it's shrunk no further than to half of its partner's length.

### The search
- A failure is `:undecided` if the search ran out of effort, had to guess at a tied group's axes or a tiny vector's partner, came near a limit that's loose enough to confuse the vectors with each other, or met lengths so far apart that they underflow. So is one in which only the rounding far from the origin fails shapes that match about their centroids.
- With `:length` and a turn, right answers may be `:undecided` if vectors are parallel to within about 1e-6, if a tied group is that close to degenerate, or if the order is free, the answers are noisy, and an expected vector is shorter than the error limit or not much longer than its noise, or has a partner that's only noise. A wrong partner for a faint vector may also be `:undecided`.
- A copy with slight noise gets the same alignment at a loose tolerance as at a tight one, in about the same time. It may not if it has so many near symmetries that the effort runs out, or if it has `:length` and some very short vectors.
- Among more than about 60 vectors, repeats that differ only by noise may be paired among themselves in any way that leaves the verdict alone. Noise here is a few times a vector's share of the error limit, and no more than a few millionths of a typical vector's length. It adds little to the time of a pass, or with a turn makes it a few times slower.
- A copy that's been moved or rescaled, when that isn't allowed, fails more quickly than an unrelated answer does. A pass takes about as long with `:translation` as without it.
- With `:length`, a tied group of 200 complex vectors that are linearly dependent takes about 3 s to pass, and twice that with `:conjugation`.

### Remedies
- Nothing is suggested that would be refused.
- The remedies share one budget, which by default is a few seconds' work, plus a few times what one alignment with the caller's own freedoms takes. The cheapest sets are tried first, and a shuffled copy is recognized without comparing every pair.
- Sets with `:translation` are tried last, so that they never crowd out another, and get at least a quarter as much work as the others may take. Such a remedy has to meet the limit that it would bring, which may be much tighter than the failure's own.
- A remedy that's listed may have a freedom to spare if a smaller set wasn't tried, or was missed. One may be missed with heavy noise, nearly parallel tied vectors, or ties in a large answer.
- By default, some remedies are too costly to try even in a clear failure: `:order` for over about 10,000 vectors, if it takes a turn too or the noise is near the vectors' spacing; `:basis` for over about 1,400 vectors in a group or 15,000 in small groups; and a turn for over about 750 vectors in as many dimensions (550 with `:sign`, `:length` or `:basis`, and 450 with `:order`). A narrow failure can use up the budget at about 50 vectors in as many dimensions, or a few thousand points. Complex answers use it up sooner, even in a clear failure with 200 vectors in tied groups of 50 or more.
