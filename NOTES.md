# Notes

## Rules that must always hold
1. The transformation uses only the freedoms that the caller allowed. Nothing is reflected, conjugated or moved unless that's allowed, and a conjugation is never hidden in a change of basis. A conjugation applies to all of the vectors, and all of them get the same shift.
2. Each vector is paired with exactly one of the other answer's.
3. Applying the transformation gives the error that was reported.
4. Answers pass only if they're within the tolerance, and never by a transformation that wipes out a vector or a direction. They never pass because a wrong vector or direction was shrunk to fit a faint one, or a wrong shape to fit one point.
5. Answers that differ only in allowed ways pass, and get the best alignment. That holds however short some of their vectors are, and with `:translation` it holds for points that coincide, wherever each set sits. An exact copy that agrees at the default tolerance does so at every looser one.
6. When answers fail, the caller is told which further freedoms would make them agree, and each suggestion works with the options that were given. If the search for them was cut short for its cost, the caller is told so.
7. With `:translation`, moving either shape changes neither the error nor its limit, beyond rounding.

They all hold for complex answers as they do for real ones, except that a complex answer is never moved. They have these limits:
- Rule 5 and the finding of remedies in rule 6 hold as far as the search reaches. It's bounded by `search_effort`, and its third verdict, `:undecided`, doesn't pass.
- In a large answer, vectors that differ only by rounding noise needn't get the best pairing, so long as the verdict is the same.
- Rounding in coordinates that are far from the origin counts as error, even under rule 5.
- With `:order` and a turn, the search may miss the best alignment of two unlike shapes, at any effort and with as few as 4 points. Moving one of them may then change the error, despite rule 7.

## Other rules that a user would notice
- A mirror image passes if the allowed freedoms reach it without a reflection: by negating every vector in three dimensions, reordering a symmetric shape, or choosing a basis of the other handedness for a tied subspace.
- Likewise, a conjugated answer passes without `:conjugation` if the other freedoms reach it: if its vectors are real but for their phases, or if a tied subspace is its own conjugate, as a ring's pairs of modes are.
- Conjugation has to lower the error by more than 1e-13 of the answers' size, even at a tighter tolerance. If a skewed basis magnifies the rounding, it has to beat that too, unless it turns a failure into a pass.
- A vector keeps the phase 1 if the cosine of its angle with its partner is under 1e-13 in magnitude.
- With `:translation`, the rules below measure each point from its shape's centroid. Against one point, a shape is neither scaled nor turned.
- `:translation` is refused with `:phase` even between real answers, and for a complex answer even if its imaginary parts are all zero. It's never suggested where it would be refused.
- A remedy with `:translation` has to meet the limit that it would bring, which may be much tighter than the failure's own. Such remedies are looked for last, so that they never crowd out another, and get at least a quarter as much work as the others may take.
- A vector is wiped out if it's shrunk to under half of its partner's length, and by more than it takes to even out the sizes of the two answers, or of its tied group. It's also wiped out if it's shrunk by more than that for a faint partner, and doesn't end up within a hundredth of it. The same goes for each principal direction of a tied group. That never passes, even if it would give the least error.
- With `:length`, the partner of an expected zero is scaled as the whole answer is, up as well as down, so that the verdict doesn't depend on the answer's units. So `[[0.001, 0], [1e-10, 0]]` differs from `[[1, 0], [0, 0]]`. A tied group that's faint all through is scaled in the same way.
- Values are never transformed, even by `:scale`. Both answers have them, or neither does.
- With `:order`, vectors are only paired if their values agree. If no pairing manages that, the values are paired as closely as they can be.
- Ties are read from the expected values, and form chains: if a is tied with b and b with c, all three are one group.
- `:basis` doesn't free the sign or the phase of an untied vector, and is refused for answers that have no values.
- A tied vector's sign, phase and stretch are part of its group's weights. With `:length`, `scale` is 1, and the stretches and the weights hold the whole factor.
- Nothing is shrunk to fit an expected zero, or an expected subspace of fewer dimensions. What's left over counts as error, though shrinking it would give less.
- With `:length` and a rotation or a reflection, right answers may be `:undecided` if vectors are parallel to within about 1e-6, if a tied group is that close to degenerate, or if the order is free, the answers are noisy, and an expected vector is shorter than the error limit or not much longer than its noise, or has a partner that's only noise. A wrong partner for a faint vector may also be `:undecided`.
- A vector that points away from its partner, and may be stretched but not negated, gets a tiny positive stretch if its partner is over twice as long as the error limit, since it fails either way. Otherwise it's shrunk no further than to half of its partner's length.
- A factor, a shift, a length, a value's magnitude or an error that doesn't fit in an F64 is refused as `:out_of_range`. With `:translation`, the distance between two of a shape's points may be too.
- Fitting stops at about 1e-13 of the answers' size, so a tighter tolerance may fail on rounding alone. Likewise, a direction that tied vectors span by less than that isn't used. Equal answers agree at any tolerance.
- With heavy noise, nearly parallel tied vectors, or ties in a large answer, the quicker search for remedies may miss one, and so suggest a set that has a freedom to spare.
- By default, some remedies are too costly to try even in a clear failure: `:order` for over about 10,000 vectors, if it takes a turn too or the noise is near the vectors' spacing; `:basis` for over about 1,400 vectors in a group or 15,000 in small groups; and a rotation or a reflection for over about 750 vectors in as many dimensions (550 with `:sign`, `:length` or `:basis`, and 450 with `:order`). A narrow failure can use up the budget at about 50 vectors in as many dimensions, or a few thousand points.
- Complex answers use up the budget for remedies sooner. With 200 vectors in tied groups of 50 or more, even a clear failure may be told that not every remedy was tried.
