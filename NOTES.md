# Notes

## Open questions
- Should a trimmed drawing follow a cage that turns or changes size? Today it's exact at rest and under a shift, but a quarter turn can flip most of its triangles. We could first move every point by the turn and stretch that best fit the whole cage, and use the trimmed weights only for what's left. But then dragging one handle would move every point inside a little, and trimmed weights alone would no longer say where a point goes.
- Is a point that misses an edge only by rounding outside? The midpoint of a slanted edge seldom lies exactly on it in floats. We take a point within 1e-14 times the cage's largest coordinate of an edge to be on that edge, from either side. That's too fine for a drawing that was saved in 32-bit floats: about 40% of its points along a slanted edge are reported as outside. The caller could be given a margin to set.
- What should moving the cage do to a point that's unbound? We leave it where it was, so that the caller's indexes still hold. It gets no blended value.
- Which weights should trimming keep? We keep the largest positive ones, and lower each by the largest that was dropped before rescaling them. Rescaling alone tore a bent drawing apart. This still tears it where more corners tie than may be kept, as at the center of a square.

## Rules that must always hold
1. If I don't move the cage, my drawing doesn't move.
2. A point's untrimmed weights are its mean value coordinates. They add up to 1, and mixing the corners by them gives the point, up to rounding.
3. A point on a corner has exactly one weight, and one on an edge has at most two.
4. Every point outside the cage is reported and left alone, and every other point is bound.
5. Trimming leaves no point with more weights than I asked for, and none with no weights.
6. I'm told of every triangle that flipped over, and of no other. One that's flat up to rounding, before or after, hasn't flipped.
7. A cage that isn't a simple polygon, or input that doesn't fit the binding, is refused with the reason.

## Other rules
- A cage that comes within that same rounding distance of touching itself is refused, as one that touches is.
- If a point's largest weights all tie, trimming shares it equally among the lowest-numbered of those corners. They have to tie exactly, so at the center of a round cage, rounding usually picks the corners.
- A triangle with an unbound point is judged as it's drawn, with that point unmoved.
