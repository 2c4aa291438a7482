# Notes

## Open questions
None.

## Rules that must always hold
1. If I don't move the cage, my drawing doesn't move at all. If I shift, turn, stretch, shear or mirror the whole cage, every bound point does the same up to rounding. Both hold whatever the limit on weights, the floor and the margin.
2. The untrimmed weights of a point in the cage or on its outline are its mean value coordinates. By line of sight, those of a point inside are the ones of the part of the cage that it sees, passed on to the ends of the edges, and only those above 0 are listed. Either way, they add up to 1, and mixing the corners by them gives the point, up to rounding.
3. A point on a corner has exactly one weight, and one on an edge has at most two.
4. A point is reported and left alone exactly when it's outside by more than my margin, up to rounding. Every other point is bound.
5. Trimming leaves no point with more weights than I asked for, and none with no weights. The floor never costs a point a corner whose untrimmed weight is above it.
6. I'm told of every triangle that flipped over, and of no other. One that's flat up to rounding, before or after, hasn't flipped, wherever its unbound points are. The one exception is that a squashed drawing can have false flips if the moved corners are hundreds of times further from the origin than both it and the cage at rest.
7. A cage that isn't a simple polygon, a limit on weights that's below 1, a margin that's negative or not finite, a floor that's negative, 1 or more or not finite, or input that doesn't fit the binding, is refused with the reason, and never stops my program.
8. However I move the corners, the drawing doesn't tear inside the cage, by either weighting and with any limit on weights and any floor. That holds even where weights tie or cross the floor, and where an edge comes into sight.
9. By line of sight, a handle has no effect at all on an untrimmed point in the cage from which both of its edges are hidden.
10. By line of sight, no weight is negative, so a blended value never leaves the range of the corners' values, up to rounding.
11. The limit on weights and the floor never change a blended value, up to rounding.

## Other rules
- A cage that comes within rounding (1e-14 times its largest coordinate) of touching itself is refused, as one that touches is.
- If several of a binding's inputs are bad, the refusal names the limit first, then the margin, then the floor, and then the first bad point.
- If a point's largest weights all tie, trimming shares it equally among the lowest-numbered of those corners, provided that they're above the floor. They have to tie exactly, so at the center of a round cage, rounding usually picks the corners.
- A triangle with an unbound point is judged as it's drawn, with that point unmoved.
- Cages are equal if they have the same corners in the same order. Bindings with different margins or weightings aren't equal, even if their weights are, since blending uses both settings. A limit or a floor that trims no point makes no difference.
- With a margin, distances that differ only by rounding count as equal: against the margin, between two edges, and between a corner and the nearest place on its edge.
- A sliver that's in sight only by rounding may give a weight of about 1e-16, which counts toward the limit on weights like any other. A floor drops it, and so trims the point.
