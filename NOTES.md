# Notes

## Open questions about the spec
- **Is "scale" one factor, or one for each vector?** Shapes need the first and eigenvectors the second, so they are two freedoms, `:scale` and `:length`.
- **May a mirror image pass by another freedom?** The spec says that it never passes *by reflection*. We let it pass if the allowed freedoms reach it anyway: negating every vector in three dimensions, reordering a symmetric shape, or choosing a basis of the other handedness for a tied subspace.
- **May a shape be moved as well as turned?** The spec doesn't list translation, so no. Rotations and mirrors go through the origin.

## Rules that must always hold
1. The transformation uses only the freedoms that I allowed. A mirror image never passes by reflection unless I allowed reflection.
2. Each of my vectors is paired with exactly one of the other answer's.
3. If I apply the transformation, I get the error that was reported.
4. Answers pass only if they're within my tolerance, and never because a vector or a direction was scaled to nothing.
5. Answers that differ only in ways that I allowed pass, and I get the best alignment.
6. When answers fail, I'm told which further freedoms would make them agree, and each suggestion works.
