# cage
Bends a detailed drawing by a few handles. You give a simple polygon, the *cage*, and the points inside it. Each point is bound to the cage's corners by its mean value coordinates. Then you can move the corners and get the moved points, blend values from the corners across them, and find the triangles that flipped over.

Add it to a Stet project with `stet add PATH_TO_THIS_FOLDER local/cage`.

```stet
import local/cage { Binding, Cage }
import vectors { vec2 }

fn main() {
  square = Cage([vec2(0.0, 0.0), vec2(4.0, 0.0), vec2(4.0, 4.0), vec2(0.0, 4.0)])
  binding = Binding(square, [vec2(2.0, 2.0), vec2(4.0, 0.0), vec2(4.0, 4.0), vec2(9.0, 9.0)])
  Console.print("outside: {binding.outside}")  // [3]

  // Drag the third corner past the center.
  moved = binding.deform([vec2(0.0, 0.0), vec2(4.0, 0.0), vec2(1.0, 1.0), vec2(0.0, 4.0)])
  Console.print("the center is now at {moved[0].x}, {moved[0].y}")  // 1.25, 1.25
  Console.print("flipped: {binding.flipped([[0, 1, 2]], moved)}")  // [0]

  heights = binding.blend([0.0, 0.0, 8.0, 0.0])
  if heights[0] is some(height) { Console.print("the center's height is {height}") }  // 2
}
```

demo/main.stet bends and colors a fish, and poses a figure with limbs that's bound both ways. `stet run demo/main.stet > demo.svg` draws them.

## Calls
| Call | What it does |
|-|-|
| `Cage(corners)` | Makes a cage, which may be concave and may wind either way. Don't repeat the first corner at the end. It fails with a `CageError` if the polygon isn't simple. |
| `Binding(cage, points)` | Binds the points. Add `max_weights: 6` to trim each point's weights, and `margin: 0.001` to bind points that are that far outside. Add `weighting: :line_of_sight` so that [limbs move separately](#line-of-sight), and `floor: 0.01` so that [tiny weights aren't stored](#a-floor-for-weights). |
| `binding.outside` | The indexes of the points that are outside by more than the margin, and so are unbound. |
| `binding.weights[i]` | Point i's weights, each a `corner` and a `value`. They add up to 1. An unbound point has none. |
| `binding.deform(corners)` | Returns the moved points. Unbound ones stay where they were. |
| `binding.fit(corners)`, `binding.strengths[i]` | Give what `deform` uses for a trimmed point or a near miss, so that [your own renderer](#in-your-own-renderer) can do the same. |
| `binding.blend(values)` | Takes a value for each corner, and returns one for each point, or none if it's unbound. The limit and the floor don't change the answers. It takes floats, `Vec2`, `Vec3`, `Vec4` and any type of yours that is `Blendable` (see tests/user.tests). |
| `binding.flipped(triangles, moved)` | Returns the indexes of the triangles that now wind the other way. A triangle is three indexes of points. One that's flat, before or after, hasn't flipped. |
| `cage.locate(point)`, `cage.weights_at(point)` | Say where one point lies, and what its weights are, with no margin. `cage.weights_at(point, :line_of_sight)` gives them by line of sight. |

A binding fails with a `BindingError` on a list of the wrong length, an index that's out of range, a coordinate that isn't finite, a `max_weights` below 1, a margin that's negative or not finite, a floor that's negative, 1 or more or not finite, or a move that overflows. For a trimmed point or a near miss, that includes stretching the cage by more than about 1e308 times. `blend` doesn't check its values, so a NaN at a corner spreads to every point that has an untrimmed weight for it.

- **Edges.** A point that misses an edge only by rounding (1e-14 times the cage's largest coordinate) is on it.
- **Margin.** A drawing that was saved in 32-bit floats, or to three decimals, misses slanted edges by more than that, so give it a margin, in its own units. A *near miss* is a point that's outside by no more than the margin. It has the weights of the nearest place on the outline, and is trimmed and blended like any other point. It moves by the rule for trimmed points, so it isn't pulled onto the outline. If edges are equally near, the lowest-numbered wins, and edge i starts at corner i. So near misses can part along the middle of a notch. Beside a thin cage, a near miss can move further than any handle. Rounding errors grow with a near miss's distance over the cage's width.
- **Flat triangles.** A triangle is flat if it's so thin that rounding could have given it its area. That's about 4e-14 times the largest coordinate of the cage or the bound points once moved, and more in a cage with many corners or beside a narrow gap. For trimmed points and near misses it's a few times as much, and more for a near miss that's far from the cage. So squashing a drawing to a line flips nothing. But `flipped` doesn't see the moved corners, so it can still report false flips if they're hundreds of times further from the origin than both the cage at rest and the squashed drawing.
- **An unbound point's rounding** only counts for the triangles that it's in. It's 1e-14 times the point's largest coordinate, scaled by the opposite side's length over the longest side's. So one distant point doesn't hide the flip of two that are in the cage.
- **Concave cages** give some negative weights, unless you bind by line of sight, so a blended value can overshoot the corners' values. Trimming drops those weights, but the blend still overshoots. Beside a very narrow gap the weights are large, and rounding errors grow with them.
- **Trimming** to `max_weights` keeps a point's largest positive weights, and fades each one out before another replaces it. So a weight that ties with a dropped one is dropped too, and a point may get fewer than `max_weights`. A trimmed drawing is exact at rest, follows a shift, turn, stretch, shear or mirror of the whole cage, and doesn't tear inside it. One handle moves every trimmed point a little.
- **Blending trimmed points** gives exactly what it would untrimmed, with the same weighting and margin. Each call of `blend` works out their untrimmed weights again, so it takes about as long as binding them did: 0.13 s for a million points in 32 corners, against 20 ms untrimmed. It only holds one point's weights at a time on each core, so trimming still saves its memory. To blend several values for the cost of one, put them in a vector or a `Blendable` of your own.
- **Mixing the trimmed weights yourself is quick, but can be far off,** and jumps where weights tie. In a round cage of 32 corners and radius 100, mixing the corners' x by 6 weights gives 97 at (5, 0), and -97 at (-0.01, 0).
- **Speed.** On four cores, a million points bind to 32 corners in about 0.2 s, and deform in 45 ms, or 12 ms with 6 weights. The fit costs a trimmed point about as much as four more weights, so keeping 6 of 12 halves the time for a large drawing, but saves little for one of a few thousand points. A small limit adds little to the time to bind, and one that's near the number of corners makes it up to about five times as long. Each weight takes 16 bytes by either weighting, though the allocator can round a point's share up by a quarter. Each point takes about 50 more. A binding also keeps a copy of the cage. Making a cage compares every pair of edges, which takes 0.7 s for 10,000 corners, or 3.5 s if thousands of them are exactly in line.

## Line of sight
By default a point goes by the `:whole_outline`, so a concave cage's handles pull across its gaps, and kicking one leg drags the other. With `Binding(cage, points, weighting: :line_of_sight)`, each point inside goes only by the outline that it can see.

**Choose it** for a figure with limbs, or any cage whose parts are close together but should move separately, and when blended values have to stay within the corners' range. Keep the default for a convex cage, where the weights are the same up to rounding, or if the bend has to be perfectly smooth.

- **The weights.** Each ray from the point gives 1 over its length to the ends of the first edge that it meets, shared by where it lands. They're worked out in closed form, and not sampled. None is negative, and only those above 0 are listed, so a point often has far fewer than the cage has corners.
- **A hidden handle** has no effect on an untrimmed point in the cage, if both of its edges are hidden too. It still has a weight if a stretch of either is in sight, so put a corner partway along a long edge to shorten its reach.
- **The drawing can crease slightly** where an edge comes into sight, as along the line of a leg where it enters the body. It doesn't tear.
- **A hidden handle can still move trimmed points and near misses,** because they follow the fit of all the corners. `max_weights` counts only the listed weights, so a point that's within it isn't trimmed, except by a floor. `binding.follows_fit` says which points are affected.
- **The rest is the same either way:** points on the outline, near misses and points outside, and how you move, blend, find flips and draw in your own renderer.
- **Binding takes two or three times as long.** On four cores, that's about 0.4 s for a million points in 32 corners, and 0.1 to 0.2 s for 1,000 points in a spiral or a star of 10,000.

## A floor for weights
With `Binding(cage, points, floor: 0.01)`, each point drops the corners whose untrimmed weights are at or below 0.01, including negative ones. Unlike `max_weights`, that leaves more weights to the points that need more. It works with either weighting, and on the outline and for near misses too. With a limit as well, a point keeps the corners that pass both. The default of 0 drops nothing.

On a figure with two legs, 300 tall and bound by line of sight, a floor of 0.01 drops 40% of the weights, and changes a kick of 60 by less than 1. Binding a million points to 32 corners takes about a sixth longer with a floor.

- **The rule.** Each kept weight `w` is lowered to `min(w - cutoff, (w - floor) / min(0.5, 1 - floor))`. The cutoff is the largest positive weight beyond the first `max_weights` in order of size, or 0 if there's none. The strength is the sum of the lowered weights, up to 1, and then they're rescaled to add up to 1. They stay positive and in order of size.
- **So a weight fades out** between twice the floor (or 1, if that's less) and the floor, which keeps the drawing from tearing. A point that has a weight in that range is trimmed and follows the fit, even if it drops nothing. One whose weights are all above that range, and within the limit, is left as it is.
- **If no weight is above the floor,** the point keeps its largest anyway, or the lowest-numbered of those that tie, so that it stays bound. That weight is 1 and the strength is 0, so the point goes where the fit takes it. A floor that's below 1 over the number of corners never does this.
- **A floor can move a point off an edge that hasn't moved,** since a trimmed point on the outline follows the fit too. So two cages that share an edge can open a seam.
- **By line of sight,** hidden handles move the points that a floor trims, through the fit. The more weight a point loses, the more they can.
- **By the whole outline,** even a tiny floor drops every negative weight, and beside a narrow gap those are large. So it can change the drawing noticeably there.

## In your own renderer
Weights alone don't say where a trimmed point or a near miss goes. `deform` follows this rule, and you can too:
- The **fit** is the affine map that takes the corners nearest to their moved places, by least squares. A corner's **leftover** is its moved place less where the fit takes it.
- A point's **strength** is the sum of its kept weights after each is lowered, and before they're rescaled. With no floor, they're lowered by the largest one dropped. It's at most 1, is 0 if more than `max_weights` tie for the largest or none is above the floor, and is 1 if the point wasn't trimmed.
- The point goes where the fit takes it, plus its strength times its weights' mix of the leftovers.

```stet
fn draw(binding: Binding, moved_corners: [Point]) -> List<Point> {
  // Once for each frame.
  fit = binding.fit(moved_corners)
  leftovers = List.filled_by(moved_corners.size, k => {
    moved_corners[k] - fit.apply(binding.corners[k])
  })

  // For each point, as in a vertex shader.
  List.filled_by(binding.points.size, i => {
    if binding.weights[i].is_empty() { return binding.points[i] }
    var mix = Point.zero()
    for weight in binding.weights[i] { mix += leftovers[weight.corner] * weight.value }
    fit.apply(binding.points[i]) + mix * binding.strengths[i]
  })
}
```

The weights and strengths never change, so upload them once. `fit.apply(p)` is `p + fit.shift + fit.per_x * (p.x - fit.anchor.x) + fit.per_y * (p.y - fit.anchor.y)`, so a shader needs just those four vectors. The rule is right for every bound point, up to rounding. But only those with `binding.follows_fit[i]` need it, and `deform` moves the others by their weights' mix of the corners' shifts.

## What's proved
Each of these holds for cages and drawings of any size, with either weighting, in every call that returns.

The proofs cover which corners a point has weights for, how the weights are used, and what's refused. The geometry is [only tested](#whats-only-tested). That includes the weights' values for a point that's inside or trimmed, and that they add up to 1. Where a rule says that something is *found*, it's proved that the package acts on that finding, and only tested that the finding is right.

**Cages**
- `Cage` accepts a polygon exactly when it has three or more corners, all finite, and no two corners are found to coincide and no two edges to meet. No pair is skipped. Judging one pair is only tested.
- A point is on the outline exactly when it's a corner, or is near the cage and is found to touch an edge. Any other point near the cage is inside exactly when a ray from it is found to cross an odd number of edges, and the rest are outside. No edge is skipped. Judging one edge, choosing the nearest, and what counts as near are only tested.

**Weights**
- A point's weights are for the cage's corners, in order of corner and without repeats.
- A point that's exactly on a corner has one weight, which is 1, for that corner.
- A point that's found to be on an edge, or to be a near miss of one, has weights only for that edge's two ends. With no floor and a limit above 1, it has both, and they're positive and add up to 1 within 1e-15.
- The points that are found to be outside and not to be near misses, and no others, have no weights and are reported, once each and in order. They never move, and get no blended value.
- With a margin of 0 there are no near misses. A near miss has at most two weights. Finding the nearest place, and whether it's within the margin, are only tested.
- No point has more than `max_weights` weights, and trimming never takes a point's last one.
- A point that's neither trimmed nor a near miss has exactly the weights that `weights_at` gives it, whatever the margin. With no floor, only points that are over the limit are trimmed.
- With no floor, a point that's over the limit keeps the corners of its `max_weights` largest weights, except any that aren't positive or that tie with a dropped one. If that would leave none, as when the largest all tie, it keeps `max_weights` corners. No weight is dropped for a smaller one.
- A strength is from 0 to 1, and is 1 for a point that wasn't trimmed. Its value for a trimmed point is only tested.

**A floor above 0**
- Of its untrimmed weights, a point keeps exactly those that are above the floor, if it has some and they fit within `max_weights`. If there are too many, it keeps the largest as it would with no floor, and none that's at or below the floor. So the floor never costs a point a corner that's above it.
- A bound point with no weight above the floor keeps exactly one corner, and no weight is dropped for a smaller one.
- No weight is negative. It's only tested that none is 0, that they keep their order of size, and that the floor leaves a point alone if none of its weights needs to fade.

**Line of sight**
- No weight is negative, whatever the limit, the floor and the margin, and `weights_at` lists only weights above 0.
- Before trimming, a point inside has weights only for the ends of edges that are found to be in sight. It's only tested that each of those ends gets one, and that a trimmed point gains no other corner.
- A corner that a point has no untrimmed weight for has no effect at all on its blended value. Nor does it affect where the point goes, unless the point is trimmed or is a near miss.

**Moving and blending**
- For an unmoved cage, `deform` always succeeds, and returns exactly the original points, whatever the limit, the floor and the margin. That's because it works with the corners' shifts, so it doesn't show that the weights or the fit are right. It relies on the weights' being finite, which is checked at run time.
- `deform` puts a point that's exactly on a corner on the moved corner. It moves a trimmed point or a near miss by the fit, plus its strength times its weights' mix of the leftovers, and any other bound point by its weights' mix of the corners' shifts. Finding the fit and applying it are only tested. `blend` returns the sum of a point's untrimmed weights times their corners' values. These sums are in floats, with no proved limit on rounding, and scaling and adding a `Blendable` are only tested.
- The limit and the floor change no blended value at all, near misses included.
- `flipped` lists each triangle that's found to have reversed its winding and not to be flat, once and in order, and no other. Finding a triangle's winding, and whether it's flat, are only tested.

**Refusals**
- `Binding` fails exactly when `max_weights` is below 1, a point, the margin or the floor isn't finite, the margin or the floor is negative, or the floor is 1 or more.
- `blend` fails exactly when it isn't given one value for each corner.
- `deform` and `fit` fail exactly when the moved corners are the wrong number or not finite, or the answer that they work out isn't finite, which they report as an overflow. It's only tested that an ordinary move gives a finite answer, and so is accepted.
- `flipped` fails exactly when the moved points are the wrong number or not finite, or a triangle names a point that doesn't exist.
- An error's counts are right, and the corner, pair, point or triangle that it names is one that's found to be at fault.
- No index or integer sum in the package goes out of range.

## What's only tested
- The weights' values: against the textbook formula, and that they add up to 1 and give the point back, even beside edges and hairline gaps.
- Which stretches of the outline are in sight, and the weights that they give, against a model that casts rays in whole numbers. The cages include mazes and spikes with many corners in line, wound either way, in units from 1e-300 to 1e300.
- That by line of sight, a blended value stays within the corners' range, and no move of the corners tears a drawing where an edge comes into sight, at any limit.
- That an affine move of the whole cage does the same to every bound point, at any limit and with a margin or a floor, in units from 1e-300 to 1e300, and to trimmed points in very thin cages.
- Whether two corners coincide, whether two edges meet, and where a point lies, against plain models in units from 1e-300 to 1e300. A single flaw is refused in cages of hundreds of corners, and in one of 10,000.
- How three points wind, against arithmetic on whole numbers, from the smallest floats to the largest.
- That shifting, turning, stretching or squashing a whole cage flips no triangle, with or without a limit, a floor and a margin, and that mirroring it flips all that have an area.
- That a triangle with unbound points hasn't flipped if it's flat, before or after, however far away they are, and that its real flips are listed.
- The values of trimmed weights and strengths, with or without a floor, which corners win a tie, and the fit, against plain models.
- That no move of the corners tears a trimmed drawing: at ties, at the outline, where the kept corners change, or where a weight crosses the floor or starts to fade.
- Which points are within a margin, where the nearest place is and which edge wins a tie, against a model in whole numbers.
- That the renderer above agrees with `deform`.
- That a weight takes about 16 bytes by either weighting, and that trimming saves memory, even while blending.
- That no limit makes binding more than ten times as slow.
- That no limit, margin or floor makes binding panic.
- The errors' messages.

## What's checked at run time
Each of these would panic. Weights are checked to be finite whenever they're trimmed, or made for a point inside the cage, and the exact winding test checks two of its own assumptions. By line of sight, the search for what a point sees is checked to find a first edge, to keep it in sight and to end on it, and the point is checked to have some weight. No input is known to fail any of them.
