# cage
This package bends a detailed drawing by a few handles. You draw a simple polygon, the *cage*, around the drawing, and its corners are the handles. The package *binds* each point by giving it a *weight* for each corner (its mean value coordinates), so that the drawing follows when you move the corners. It can also blend values, such as colors, from the corners across the drawing, and list the triangles that a move has flipped over.

## Bind a drawing and move it
Add the package to a Stet project with `stet add PATH_TO_THIS_FOLDER local/cage`. Bind your points once, and then call `deform` for each pose.

```stet
import local/cage { Binding, Cage }
import vectors { vec2 }

fn main() {
  square = Cage([vec2(0.0, 0.0), vec2(4.0, 0.0), vec2(4.0, 4.0), vec2(0.0, 4.0)])
  binding = Binding(square, [vec2(2.0, 2.0), vec2(4.0, 0.0), vec2(4.0, 4.0), vec2(9.0, 9.0)])
  Console.print("outside: {binding.outside}")  // [3]

  // Drag the third corner past the center.
  moved = binding.deform([vec2(0.0, 0.0), vec2(4.0, 0.0), vec2(1.0, 1.0), vec2(0.0, 4.0)])
  Console.print("the center is now at {moved[0].x}, {moved[0].y}")  // 1.25, 1.25
  Console.print("flipped: {binding.flipped([[0, 1, 2]], moved)}")  // [0]

  heights = binding.blend([0.0, 0.0, 8.0, 0.0])
  if heights[0] is some(height) { Console.print("the center's height is {height}") }  // 2
}
```

The cage may be concave and may wind either way, but it can't cross or touch itself. Don't repeat its first corner at the end. The moved corners needn't make a simple polygon. A point that's outside the cage is *unbound*, and stays where it is.

Whatever the settings, an unmoved cage gives back exactly your points. If you shift, turn, stretch, shear or mirror the whole cage, the bound points do the same, and no move tears the drawing inside the cage.

| Call | What it returns |
|-|-|
| `binding.deform(corners)` | The moved points. |
| `binding.outside` | The indexes of the unbound points. |
| `binding.blend(values)` | Each point's mix of the corners' values, or none if it's unbound. The values may be floats, `Vec2`, `Vec3`, `Vec4` or a type of yours that is `Blendable`, as in tests/user.tests. |
| `binding.flipped(triangles, moved)` | The indexes of the triangles that now wind the other way. A triangle is three indexes of points. One that's flat, before or after, hasn't flipped. |
| `binding.weights[i]` | Point i's weights, each a `corner` and a `value`. They add up to 1, but an unbound point has none. |
| `cage.locate(point)` | Whether one point is inside, outside, on an edge or on a corner. |
| `cage.weights_at(point)` | One point's weights, with no binding. Its only setting is an optional `weighting`. |

For a larger example, `stet run demo/main.stet > demo.svg` bends and colors a fish, and poses a figure with limbs.

## Choose the settings
`Binding` has four optional settings, which you can combine, as in `Binding(cage, points, max_weights: 6, weighting: :line_of_sight)`.

### Line of sight keeps limbs apart
By default a point goes by the `:whole_outline`. A concave cage's handles then pull across its gaps, so kicking one leg drags the other. Some weights are negative too, so a blended value can overshoot the corners' values.

With `weighting: :line_of_sight`, each point inside goes only by the outline that it can see. Choose it for a cage whose parts are close together but should move separately, or when blended values have to stay within the corners' range. Only weights above 0 are listed, so a point often has far fewer. A corner has no weight if both of its edges are hidden. It has one if any stretch of either is in sight, so put a corner partway along a long edge to shorten its reach.

Binding is slower this way, and the drawing can crease slightly where an edge comes into sight, as where a leg enters the body. So keep the default if the bend has to be perfectly smooth, or for a convex cage, where both give the same weights up to rounding. The weighting makes no difference to points on the outline or outside it.

### A limit caps each point's weights
With `max_weights: 6`, a point keeps at most six of its largest weights, and one that had more is *trimmed*. Choose a limit to save memory, to deform a large drawing faster, or for a renderer that has a fixed number of weights for each point.

A trimmed point makes up for its lost weights by following the *fit*, which is the affine map (a shift, turn, stretch and shear) that comes nearest to the move of all the corners. So every handle moves every trimmed point a little, even a handle that's out of its sight, and more so the more weight the point has lost.

Trimming never changes a blended value, so it doesn't cure an overshoot. It does make `blend` slower, since each call works out the untrimmed weights again. To blend several values for the cost of one, put them in a vector or a `Blendable` of your own.

### A floor drops tiny weights
With `floor: 0.01`, each point drops the corners whose untrimmed weights are at or below 0.01. Choose it to save memory while leaving more weights to the points that need more. On a figure with two legs, 300 tall and bound by line of sight, that floor drops 40% of the weights, and changes a kick of 60 by less than 1. With a limit as well, a point keeps the corners that pass both. The default of 0 drops nothing and costs no time.

A floor trims points too, so it has a limit's costs, and two of its own. It applies on the outline, where it can move a point off an edge that hasn't moved, so two cages that share an edge can open a seam. And by the whole outline, even a tiny floor drops every negative weight. Those are large beside a narrow gap, so the drawing can change noticeably there.

### A margin binds points that are just outside
With `margin: 0.001`, a point that's outside by no more than 0.001, in the drawing's own units, is bound anyway. Such a point is a *near miss*. Choose a margin for a drawing that was saved in 32-bit floats or to a few decimals, since its points will miss slanted edges.

A near miss gets the weights of the nearest place on the outline, and is trimmed and blended like any other point. It follows the fit as a trimmed point does, so it isn't pulled onto the outline, but every handle moves it a little. Keep the margin small. Near misses can part along the middle of a notch, and beside a thin cage one can move further than any handle.

### Time and memory
These rough times are on four cores, for a million points in a cage of 32 corners unless a row says otherwise.

| Job | Time |
|-|-|
| Binding | 0.2 s |
| Binding by line of sight | Two or three times as long |
| Binding with a limit | A little longer if it's small, and up to five times as long if it's near the number of corners |
| Binding with a floor | A sixth longer |
| `deform` | 45 ms, or 12 ms with a limit of 6 |
| `blend` | 20 ms, or 130 ms if the points are trimmed |
| Making a cage of 10,000 corners, which compares every pair of edges | 0.7 s, or 3.5 s if thousands are exactly in line |
| Binding 1,000 points to 10,000 corners by line of sight | 0.1 to 0.2 s |

Following the fit costs a point about as much time as four more weights. So keeping 6 of 12 halves the time to deform a large drawing, but saves little for a few thousand points.

Each weight takes 16 bytes, though the allocator can round a point's share up by a quarter. Each point takes about 50 more, and a binding keeps a copy of its cage. `blend` holds only one point's untrimmed weights at a time on each core, so trimming still saves its memory.

## Draw in your own renderer
Weights alone don't say where a trimmed point or a near miss goes. `deform` follows this rule, and you can too. `binding.fit` finds the fit by least squares, and a corner's *leftover* is its moved place less where the fit takes it. A point goes where the fit takes it, plus its weights' mix of the leftovers times its *strength*. That's a number from 0 to 1 for how much of its weight survived trimming, and is 1 if it wasn't trimmed.

```stet
fn draw(binding: Binding, moved_corners: [Point]) -> List<Point> {
  // Once for each frame.
  fit = binding.fit(moved_corners)
  leftovers = List.filled_by(moved_corners.size, k => {
    moved_corners[k] - fit.apply(binding.corners[k])
  })

  // For each point, as in a vertex shader.
  List.filled_by(binding.points.size, i => {
    if binding.weights[i].is_empty() { return binding.points[i] }
    var mix = Point.zero()
    for weight in binding.weights[i] { mix += leftovers[weight.corner] * weight.value }
    fit.apply(binding.points[i]) + mix * binding.strengths[i]
  })
}
```

Import `Point` from the package to run that. The weights and strengths never change, so upload them once. `fit.apply(p)` is `p + fit.shift + fit.per_x * (p.x - fit.anchor.x) + fit.per_y * (p.y - fit.anchor.y)`, so a shader needs just those four vectors. The rule is right for every bound point, up to rounding. But only those with `binding.follows_fit[i]` need it, and `deform` moves the others by their weights' mix of the corners' shifts.

Blending values by the trimmed weights yourself is quick, but can be far off, and jumps where weights tie. In a round cage of 32 corners and radius 100, mixing the corners' x by 6 weights gives 97 at (5, 0), and -97 at (-0.01, 0).

## What's proved
The proofs cover which corners a point has weights for, how the weights are used, and what's refused. They hold for cages and drawings of any size, by either weighting, in every call that returns. The geometry is only tested. So where a rule below says that something is *found*, it's proved that the package acts on that finding, and only tested that the finding is right.

**Cages.** `Cage` accepts a polygon exactly when it has three or more finite corners, and no two corners are found to coincide and no two edges to meet. A point is on the outline exactly when it's a corner, or is found to be near the cage and to touch an edge. Any other is inside exactly when it's found to be near the cage, with a ray from it crossing an odd number of edges. No edge or pair is skipped.

**Weights.** A point's weights are for the cage's corners, in order and without repeats. A point that's exactly on a corner has one weight, which is 1, for that corner. One that's found to be on an edge, or to be a near miss of one, has weights only for that edge's ends. With no floor and a limit above 1, it has both, and they're positive and add up to 1 within 1e-15. A point that's neither trimmed nor a near miss has exactly the weights that `weights_at` gives it.

**Points outside.** Just the points that are found to be outside and not to be near misses have no weights. They're reported once each and in order, never move, and get no blended value. A near miss has at most two weights, and a margin of 0 gives no near misses.

**The limit.** No point has more than `max_weights` weights. Trimming never takes a point's last weight, or drops one for a smaller one. With no floor, only a point that's over the limit is trimmed. It keeps the corners of its `max_weights` largest weights, except any that aren't positive or that tie with a dropped one. If that would leave none, it keeps `max_weights` corners. A strength is from 0 to 1, and is 1 for an untrimmed point.

**A floor above 0.** A point keeps exactly the corners that are above the floor, if they fit within the limit. If there are too many, it keeps those that it would with no floor, and they're all above it. If there are none, a bound point keeps exactly one. No weight is negative.

**Line of sight.** No weight is negative, whatever the other settings, and `weights_at` lists only those above 0. Before trimming, a point inside has weights only for the ends of edges that are found to be in sight.

**Moving.** For an unmoved cage, `deform` always succeeds and returns exactly the original points. That's because it works with the corners' shifts, so it doesn't show that the weights or the fit are right. A point that's exactly on a corner goes to the moved corner, and every other bound point moves as the section above says, by the fit that's found. A corner that a point has no weight for can't move it, unless it's trimmed or is a near miss.

**Blending.** `blend` returns the sum of a point's untrimmed weights times their corners' values. No other corner affects it at all, and nor does the limit or the floor. As in moving, the sum is in floats, with no proved limit on its rounding.

**Flips.** `flipped` lists each triangle that's found to have reversed its winding and not to be flat, once and in order, and no other.

**Refusals.** A binding's calls fail exactly when [the table below](#what-is-refused) says. An error's counts are right, and the corner, pair, point or triangle that it names is one that's found to be at fault. No index or integer sum in the package goes out of range.

## What's only tested
These are compared with plain models, and the geometry among them in units from 1e-300 to 1e300:
- Whether corners coincide or edges meet, where a point lies, and how three points wind.
- The weights' values, and which stretches of the outline are in sight, in cages that include mazes and spikes.
- Which points are within a margin, where the nearest place is, and which edge wins a tie.
- The values of trimmed weights and strengths, which corners win a tie, and finding and applying the fit.

Other tests check these rules:
- The weights add up to 1, and untrimmed ones give the point back, even beside edges and hairline gaps.
- Trimmed weights are above 0, keep their order of size and gain no corner. A floor leaves a point alone if none of its weights needs to fade.
- A drawing follows an affine move of its whole cage, even a very thin one, and an ordinary move doesn't overflow.
- A drawing doesn't tear at a tie, at the outline, where the kept corners change, where a weight crosses the floor or starts to fade, or where an edge comes into sight.
- Floats and vectors are scaled and added correctly, and by line of sight their blend stays within the corners' range.
- An affine move flips no triangle, unless it's a mirror, which flips all that have an area. A triangle with unbound points, however distant, is listed only for a real flip.
- A single flaw is refused in a cage of up to 10,000 corners, no setting makes binding panic, and the errors' messages are right.
- The renderer above agrees with `deform`.
- A weight takes about 16 bytes, trimming saves memory even while blending, and no limit makes binding more than ten times as slow.

A few assumptions are checked on every call instead, and would panic if they failed. Weights are checked to be finite, which the proof about an unmoved cage relies on. The exact winding test checks two of its own assumptions. The search for what a point sees is checked to find a first edge, to keep it in sight, to end on it and to give the point some weight. No input is known to fail any of these.

## Fine print
### What is refused
`Cage` fails with a `CageError` if its polygon isn't simple. A binding's calls fail with a `BindingError`.

| Call | When it fails |
|-|-|
| `Binding` | `max_weights` is below 1, the margin or the floor is negative, the floor is 1 or more, or a point, the margin or the floor isn't finite. |
| `deform`, `fit` | The moved corners are the wrong number or aren't finite, or working out the answer overflows. |
| `blend` | It isn't given one value for each corner. |
| `flipped` | The moved points are the wrong number or aren't finite, or a triangle names a point that doesn't exist. |

For a trimmed point or a near miss, stretching the cage by more than about 1e308 times is an overflow. `blend` doesn't check its values, so a NaN at a corner spreads to every point that has an untrimmed weight for it.

### How weights are trimmed
A weight fades out before it's dropped, which keeps the drawing from tearing. A point's *cutoff* is its largest positive weight beyond the first `max_weights` in order of size, or 0 if there's none. Each kept weight `w` is lowered to `min(w - cutoff, (w - floor) / min(0.5, 1 - floor))`. The strength is the sum of the lowered weights, up to 1, and then they're rescaled to add up to 1. They stay positive and in order of size.

So a limit also drops a trimmed point's negative weights, and any that tie with a dropped one, and may leave it fewer than `max_weights`. If more than `max_weights` tie for the largest, the strength is 0. By line of sight, the limit counts only the listed weights.

A floor fades the weights that are below twice the floor, or below 1 if that's less. A point that has such a weight is trimmed, even if it drops nothing. If no weight is above the floor, the point keeps its largest anyway, or the lowest-numbered of those that tie. That weight is 1 and the strength is 0, so the point goes where the fit takes it. A floor that's below 1 over the number of corners never does this.

### Rounding
A point that misses an edge only by rounding, which is 1e-14 times the cage's largest coordinate, is on it. If edges are equally near a near miss, the lowest-numbered wins, and edge i starts at corner i. Rounding errors grow with the weights, which are large beside a very narrow gap, and with a near miss's distance over the cage's width.

A triangle is flat if it's so thin that rounding could have given it its area, so squashing a drawing to a line flips nothing. That thickness is about 4e-14 times the largest coordinate of the cage or the moved bound points, and more in a cage with many corners or beside a narrow gap. For trimmed points and near misses it's a few times as much, and more for a near miss that's far from the cage. But `flipped` doesn't see the moved corners, so it can still report false flips if they're hundreds of times further from the origin than both the cage at rest and the squashed drawing.

An unbound point's rounding only counts for the triangles that it's in. It's 1e-14 times the point's largest coordinate, scaled by the opposite side's length over the longest side's. So one distant point doesn't hide the flip of two that are in the cage.
