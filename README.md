# cage
Bends a detailed drawing by a few handles. You give a simple polygon, the *cage*, and the points inside it. Each point is bound to the cage's corners by its mean value coordinates. Then you can move the corners and get the moved points, blend values from the corners across them, and find the triangles that flipped over.

Add it to a Stet project with `stet add PATH_TO_THIS_FOLDER local/cage`.

```stet
import local/cage { Binding, Cage }
import vectors { vec2 }

fn main() {
  square = Cage([vec2(0.0, 0.0), vec2(4.0, 0.0), vec2(4.0, 4.0), vec2(0.0, 4.0)])
  binding = Binding(square, [vec2(2.0, 2.0), vec2(4.0, 0.0), vec2(4.0, 4.0), vec2(9.0, 9.0)])
  Console.print("outside: {binding.outside}")  // [3]

  // Drag the third corner past the center.
  moved = binding.deform([vec2(0.0, 0.0), vec2(4.0, 0.0), vec2(1.0, 1.0), vec2(0.0, 4.0)])
  Console.print("the center is now at {moved[0].x}, {moved[0].y}")  // 1.25, 1.25
  Console.print("flipped: {binding.flipped([[0, 1, 2]], moved)}")  // [0]

  heights = binding.blend([0.0, 0.0, 8.0, 0.0])
  if heights[0] is some(height) { Console.print("the center's height is {height}") }  // 2
}
```

demo/main.stet bends and colors a fish. `stet run demo/main.stet > fish.svg` draws it.

## Calls
| Call | What it does |
|-|-|
| `Cage(corners)` | Makes a cage, which may be concave and may wind either way. Don't repeat the first corner at the end. It fails with a `CageError` if the polygon isn't simple. |
| `Binding(cage, points)` | Binds the points. Add `max_weights: 6` to trim each point's weights. |
| `binding.outside` | The indexes of the points that are outside the cage, and so are unbound. |
| `binding.weights[i]` | Point i's weights, each a `corner` and a `value`. They add up to 1. An unbound point has none. |
| `binding.deform(corners)` | Returns the moved points. Unbound ones stay where they were. |
| `binding.blend(values)` | Takes a value for each corner, and returns one for each point, or none if it's unbound. It takes floats, `Vec2`, `Vec3`, `Vec4` and any type of yours that is `Blendable` (see tests/user.tests). |
| `binding.flipped(triangles, moved)` | Returns the indexes of the triangles that now wind the other way. A triangle is three indexes of points. One with no area, before or after, hasn't flipped. |
| `cage.locate(point)`, `cage.weights_at(point)` | Say where one point lies, and what its weights are. |

A binding fails with a `BindingError` on a list of the wrong length, an index that's out of range, a coordinate that isn't finite, or a move that overflows.

- **Edges.** A point that misses an edge only by rounding (1e-14 times the cage's largest coordinate) is on it.
- **Concave cages** give some negative weights, so a blended value can overshoot the corners' values. Beside a very narrow gap the weights are large, and rounding errors grow with them.
- **Trimming** keeps a point's largest positive weights, and fades each one out before another replaces it. A trimmed drawing is still exact at rest, and follows a shift of the whole cage. But it distorts when the cage turns or stretches, most of all far from the edges, and it can split where more than `max_weights` corners tie, as at the center of a round cage. If you mix trimmed weights yourself, mix the corners' *shifts* and add that to the point, as `deform` does.
- **Speed.** On four cores, a million points bind to 32 corners in about 0.2 s, and deform in 45 ms, or 15 ms with 6 weights. Each weight takes 16 bytes. Making a cage compares every pair of edges, which takes 0.7 s for 10,000 corners.

## What's proved
- Any points that `deform` returns for an unmoved cage are exactly the originals, trimmed or not. That it does return them, and doesn't report an overflow, is only tested.
- A point on a corner has exactly one weight, which is 1, for that corner.
- A point that's found to be on an edge has at most two weights. The points that are found to be outside, and no others, are reported and have no weights. They never move, and get no blended value. Finding where a point lies is only tested.
- No point has more than `max_weights` weights, and trimming never takes a point's last one.
- `flipped` lists each triangle whose winding is found to have reversed, once and in order, and no other. Finding a triangle's winding is only tested.
- `Binding` fails exactly when a point isn't finite, and `blend` exactly when it isn't given one value for each corner. `flipped` fails exactly when the moved points are the wrong number or not finite, or a triangle names a point that doesn't exist.
- No index or integer sum in the package goes out of range.

## What's only tested
- The weights' values: against the textbook formula, and that they add up to 1 and give the point back, even beside edges and hairline gaps.
- Which polygons are simple, where points lie and how triangles wind, against plain models, in units from 1e-300 to 1e300.
- Which weights trimming keeps, and the values that `deform` and `blend` return for bound points.

At run time, `max_weights` is checked to be at least 1, and the exact winding test checks two of its own assumptions.
