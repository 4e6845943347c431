# Notes

## Open questions about the spec
- **Is "scale" one factor, or one for each vector?** Shapes need the first and eigenvectors the second, so they are two freedoms, `:scale` and `:length`.
- **May a mirror image pass by another freedom?** The spec says that it never passes *by reflection*. We let it pass if the allowed freedoms reach it anyway: negating every vector in three dimensions, reordering a symmetric shape, or choosing a basis of the other handedness for a tied subspace.
- **May a shape be moved as well as turned?** The spec doesn't list translation, so no. Rotations and mirrors go through the origin.
- **When is a vector wiped out?** Rule 4 gives no measure, and a factor of 1e-16 is positive. We say that it's wiped out if it's shrunk to under half of its partner's length, and by more than it takes to even out the sizes of the two answers, or of its tied group. The same goes for each principal direction of a tied group. That never passes, even if it would give the least error.
- **With `:length`, should a tiny expected vector count as zero?** It doesn't, so any vector passes for it, shrunk to about its length: `[[1, 0], [5, 3]]` passes for `[[1, 0], [1e-17, 0]]`. With `:basis` too, so does any direction for one that's within the tolerance and over about 1e-13 of its group. Counting them as zeros would catch those, but would fail a right answer that was normalized.
- **With `:length`, may the partner of an expected zero keep its own size?** We scale it as the whole answer is scaled, up as well as down, so that the verdict doesn't depend on the answer's units. So `[[0.001, 0], [1e-10, 0]]` differs from `[[1, 0], [0, 0]]`, though stretching only the first vector would pass. The alternative would also pass `[[1e-9, 0], [0, 1e-9]]`.
- **With `:basis` and `:length`, is a good fit enough for a degenerate group?** An expected group that's nearly or wholly degenerate gets the best of a few mixings, which needn't be the best there is. Such answers may be said to differ at a tolerance of up to about 10 times their noise, even if they pass with `:length` alone. The alternative is to call every failure of such a group `:undecided`.
- **What if the best alignment can't be found in reasonable time?** A free rotation together with a free order is as hard as graph isomorphism. The search is bounded by `search_effort`, and has a third verdict, `:undecided`, which doesn't pass. Rules 5 and 6 hold as far as that search reaches.

## Rules that must always hold
1. The transformation uses only the freedoms that I allowed. A mirror image never passes by reflection unless I allowed reflection.
2. Each of my vectors is paired with exactly one of the other answer's.
3. If I apply the transformation, I get the error that was reported.
4. Answers pass only if they're within my tolerance, and never by a transformation that wipes out a vector or a direction.
5. Answers that differ only in ways that I allowed pass, and I get the best alignment.
6. When answers fail, I'm told which further freedoms would make them agree, and each suggestion works.

## Other rules that a user would notice
- Values are never transformed, even by `:scale`. Both answers have them, or neither does.
- With `:order`, vectors are only paired if their values agree. If no pairing manages that, the values are paired as closely as they can be.
- Ties are read from the expected values, and form chains: if a is tied with b and b with c, all three are one group.
- `:basis` doesn't free the sign of an untied vector, and is refused for answers that have no values.
- A tied vector's sign and stretch are part of its group's weights. With `:length`, `scale` is 1, and the stretches and the weights hold the whole factor.
- Nothing is shrunk to fit an expected zero, or an expected subspace of fewer dimensions. What's left over counts as error, though shrinking it would give less.
- With `:length` and a rotation or a reflection, right answers may be `:undecided` if vectors are parallel to within about 1e-6, if a tied group is that close to degenerate, or if the order is free and an expected vector is shorter than the error limit.
- A vector that points away from its partner, and may be stretched but not negated, gets a tiny positive stretch if its partner is over twice as long as the error limit, since it fails either way. Otherwise it's shrunk no further than to half of its partner's length.
- A factor, a length or an error that doesn't fit in an F64 is refused as `:out_of_range`.
- Fitting stops at about 1e-13 of the answers' size, so a tighter tolerance may fail on rounding alone. Likewise, a direction that tied vectors span by less than that isn't used. Equal answers agree at any tolerance.
- With heavy noise, nearly parallel tied vectors, or ties in a large answer, the quicker search for remedies may miss one, and so suggest a set that has a freedom to spare.
- A remedy that would cost far more than the comparison itself is only looked for at a higher `search_effort`. By default, that's `:order` for over about 10,000 vectors, `:basis` for over about 1,400 vectors in a group or 15,000 in small groups, and a rotation or a reflection for over about 700 vectors in as many dimensions (1,400 without `:order`).
