# Reviews

## 2027-01-07, at cefc973 (a second look at the same code)
**One bug found, a minor one.**

### Bug: a flat triangle is reported as flipped if two of its points are unbound and far from the cage
The cage is the square (0, 0), (4, 0), (4, 4), (0, 4), with the default options. In both cases the triangle is `[0, 1, 2]`, points 0 and 2 are outside, and `flipped` is given what `deform` returned.

| Flat | Points | Move | Right answer | `flipped` gave |
|-|-|-|-|-|
| At rest | (-353.1, -141.24), (1.6, 0.64), (478.7, 191.48), which are all on y = 0.4x | Every corner by (0, -1) | `[]` | `[0]` |
| Afterward | (-290.2, -203.14), (2.5, 0.75), (280.1, 196.07), which the move puts on y = 0.7x | Every corner by (0, 1) | `[]` | `[0]` |

**Why it's wrong.** Rule 6 of NOTES.md says that a triangle that's flat up to rounding, before or after, hasn't flipped. README.md puts that at about 4e-14 times the largest coordinate of the cage or the moved drawing. The first triangle is exactly flat as written, and 2.2e-15 thick as floats, which is under the bound even by the cage's coordinates alone. README.md's exception is for moved corners that are far away, and these aren't.

**Who meets it.** Someone with a small cage near the origin, on a detail of a large drawing that has slivers. Of 2,000 random triangles like the first, each shifted up and down, none was reported with its ends at 50 to 100 along x, 141 were at 250 to 500, and 893 at 1,000 to 2,000.

### What was tried
Everything ran through separate programs that import the package. Nothing but the bug above was wrong.
- **Every simple polygon of up to 8 corners on a 4 by 4 grid,** wound both ways, and 12 million that aren't simple. An independent model checked which are accepted, which points are bound, and the weights by line of sight at 85 million points inside.
- **The same for tangled cages:** 27,700 of 16 to 120 corners that are crowded onto small grids, and 1,400 swirled ones of 150 to 360.
- **Flips in meshes,** against plain areas: 15 million triangles in 1,200 wild poses, with mixed limits, floors, margins and weightings. The meshes ran past the cage, and half were at map coordinates in the millions.
- **Reversing the cage and starting it at another corner,** with random limits and floors, and blending 32-bit colors across 10,000 corners.
- **Other hosts.** A caller that was built for JavaScript, WebAssembly and Python gave the same bits in each, in units from 1e-300 to 1e300.
- **Whether a floor saves memory.** For 3 million points on the legs (given in the review below) by line of sight, a floor of 0.01 took the peak from 794 MB to 418.

### For the owner to decide
These follow from README.md's rules, so they aren't bugs. The seven gaps in the review below still stand.

1. **A limit spoils blended values across a round cage, and not just at a tie.** Take a regular cage of 32 corners and radius 100 around the origin, and blend the corners' x. With README.md's `max_weights: 6`, both (5, 0) and (50, 0) get 97. README.md warns only of a jump at the center.
2. **Beside a thin cage, a near miss can move further than any handle.** The cage is (0, 0), (100, 0), (100, 1), (0, 1), with a margin of 5. Raising corner 2 by 10 takes (0, -5) to (0, -30), though the corner beside it and both of that corner's edges stay still.
3. **`max_weights: 0` panics,** where a bad margin or floor is refused with the reason. A program that passes on a user's setting can't handle it with `catch`.

## 2027-01-07, at 1598839 (after the floor was added)
**No bug found.**

### What was tried
Everything ran through a separate program that imports the package.
- **Weights, locations and near misses,** against an independent model in fractions and 80-digit decimals, with either weighting. That took 440,000 points in 8,900 random cages, which were turned, mirrored, thinned, scaled and put far from the origin. Most points were on or beside an edge, a corner or a line through two corners.
- **The same points with limits from 1 to 6 and floors from 1e-300 to just under 1:** README.md's rule for the floor, the weights' order and sum, affine moves, README.md's renderer, and false or missed flips.
- **Tears,** by homing in on the largest step along 2,700 lines, with random moves, limits and floors. The worst was steep but continuous.
- **4,800 cages with a corner a hair from an edge or another corner.** Nothing panicked, and every bound point followed a quarter turn.
- **Odd input:** squares from the smallest floats to nearly the largest, no points, a floor and a margin of -0, the largest limit, and flat cages. Also README.md's example, and the demo.
- **Time and memory,** for a million points, a circle of 10,000 corners and a comb of 2,002.

### For the owner to decide
README.md or NOTES.md names each of these gaps, so none counts as a bug, but each could hurt a user. The square is (0, 0), (4, 0), (4, 4), (0, 4). The legs are (0, 0), (45, 0), (45, 100), (45, 200), (55, 200), (55, 100), (55, 0), (100, 0), (100, 100), (100, 200), (100, 300), (0, 300), (0, 200), (0, 100). The kick moves their corners 6 and 7 right by 60, and 5 and 8 by 30.

1. **In a cage with many corners, a floor of 0.01 spoils blended values, with no warning.** Take a regular cage of radius 100 around the origin, and blend the corners' x. Untrimmed, each point gets its own x. With 128 corners and that floor, (0.01, 0) gets 100 and (-0.01, 0) gets -100, since neither has a weight above the floor. A floor below 1 over the number of corners, which README.md mentions, isn't enough to be safe: (5, 0) gets 78 with 99 corners, and 14 with 64.
2. **By the whole outline, which is the default, the tiniest floor can change the drawing a lot.** The kick takes (65, 45) to x = 125.7 with no floor, and to 108.9 with a floor of 1e-12. The ticket asks both that negative weights are dropped and that a small floor changes the drawing little, and here the first wins. A limit of 13 does the same.
3. **A margin tears a drawing that spans a notch.** By line of sight with a margin of 5, the kick takes (49.999, 50) to x = 51.2, and (50.001, 50) to 93.8.
4. **Trimmed blended values jump at a tie.** In the square with a limit of 3, the values 0, 0, 100, 0 blend to 0 at (1.999, 1.999), and to 50 at (2.001, 2.001).
5. **With a floor, far or hidden handles move a point, even on the outline.** In the square with a floor of 0.05, moving corner 2 to (5, 7) takes (0.1, 0) to (0.106, 0.019), off an edge that hasn't moved. So two cages that share an edge can open a seam. By line of sight, the kick moves the other leg's lower half by up to 0.14 with a floor of 0.01, and 1.9 with 0.05.
6. **By the whole outline, blended values overshoot.** On the legs, 1 at corners 5 to 8 and 0 elsewhere blend to -0.35 at (35, 85), and 1.31 at (65, 70).
7. **A squash with a huge stretch gives false flips,** against rule 6 of NOTES.md. In the cage (±1, ±1), bind a 10 by 10 grid of spacing 0.0001 that starts at the origin, and move each corner to (1000x, 300x). All of the cells' 81 lower left triangles are flat, but 2 are reported.

### Also noticed
- A limit in the thousands is slower than none. Binding 5,000 points to 10,000 corners took 0.4 s with no limit, 1 s with a limit of 1,000, and 12 s with 9,999.
- By line of sight, weights can take more than README.md's 16 bytes each. Those points' 50 million weights peaked at 1,276 MB, against 788 MB by the whole outline.
