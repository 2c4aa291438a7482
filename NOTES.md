# Notes

## Open questions
None.

## Rules that must always hold
1. If I don't move the cage, my drawing doesn't move.
2. The untrimmed weights of a point in the cage or on its outline are its mean value coordinates. By line of sight, those of a point inside are the ones of the part of the cage that it sees, passed on to the ends of the edges, and only those above 0 are listed. Either way, they add up to 1, and mixing the corners by them gives the point, up to rounding.
3. A point on a corner has exactly one weight, and one on an edge has at most two.
4. A point is reported and left alone exactly when it's outside by more than my margin, up to rounding. Every other point is bound.
5. Trimming leaves no point with more weights than I asked for, and none with no weights, whatever the floor.
6. I'm told of every triangle that flipped over, and of no other. One that's flat up to rounding, before or after, hasn't flipped, wherever its unbound points are. The one exception is that a squashed drawing can have false flips if the moved corners are hundreds of times further from the origin than both it and the cage at rest.
7. A cage that isn't a simple polygon, a limit on weights that's below 1, a margin that's negative or not finite, a floor that's negative, 1 or more or not finite, or input that doesn't fit the binding, is refused with the reason, and never stops my program.
8. If I shift, turn, stretch, shear or mirror the whole cage, every bound point does the same up to rounding, whatever the limit on weights, the floor and the margin.
9. However I move the corners, trimming doesn't tear the drawing inside the cage, even where weights tie or cross the floor.
10. By line of sight, a handle has no effect at all on an untrimmed point in the cage from which both of its edges are hidden.
11. By line of sight, no weight is negative, so a blended value never leaves the range of the corners' values, up to rounding.
12. By line of sight, however I move the corners, the drawing doesn't tear inside the cage, even where an edge comes into sight, with any limit on weights and any floor.
13. The floor never costs a point a corner whose untrimmed weight is above it.
14. A floor of 0, which is the default, changes no answer and costs no time.
15. The limit on weights and the floor never change a blended value, up to rounding.

## Other rules
- A floor above 0 drops each corner whose untrimmed weight is at or below it. With a limit too, a point keeps the corners that pass both. Its remaining weights are positive, keep their order of size and add up to 1.
- If that would leave a point nothing, it keeps just its largest weight's corner, or the lowest-numbered if they tie, with a weight of 1 and a strength of 0.
- A cage that comes within rounding (1e-14 times its largest coordinate) of touching itself is refused, as one that touches is.
- If a point's largest weights all tie, trimming shares it equally among the lowest-numbered of those corners, provided that they're above the floor. They have to tie exactly, so at the center of a round cage, rounding usually picks the corners.
- A triangle with an unbound point is judged as it's drawn, with that point unmoved.
- Bindings with different margins or weightings aren't equal, even if their weights are, since blending uses both settings.
- With a margin, distances that differ only by rounding count as equal: against the margin, between two edges, and between a corner and the nearest place on its edge.
- A sliver that's in sight only by rounding may give a weight of about 1e-16, which counts toward the limit on weights like any other. A floor drops it, and so trims the point.
