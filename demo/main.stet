// Draws a fish in its cage as an SVG picture: at rest, bent, bent with trimmed weights, and with a
// handle dragged too far. Its colors are blended from the handles', and flipped triangles are red.
// Below it, a figure raises an arm and kicks, bound by its whole outline and by line of sight.

import cage { Binding, Cage, Point, Triangle }
import markup
import math { pi }
import vectors { Vec3, vec2, vec3 }

const columns = 40
const rows = 10

data Drawing { points: List<Point>, triangles: List<Triangle> }

// Half the fish's height, at a fraction of the way from its nose to the end of its tail.
fn half_height(along: F64) -> F64 {
  if along <= 0.8 {
    45.0 * (pi * along / 0.83).sin().pow(0.7)
  } else {
    10.0 + 160.0 * (along - 0.8)
  }
}

fn fish() -> Drawing {
  var points = List<Point>(), triangles = List<Triangle>()
  for column in 0..=columns {
    along = F64(column) / F64(columns)
    for row in 0..=rows {
      at = points.size
      points.push(vec2(300.0 * along, half_height(along) * (2.0 * F64(row) / F64(rows) - 1.0)))
      if column > 0 and row > 0 {
        left = at - rows - 1
        triangles.extend([[left - 1, at - 1, at], [left - 1, at, left]])
      }
    }
  }

  // The last point is a bubble, which is outside the cage.
  points.push(vec2(-25.0, -55.0))
  Drawing { points, triangles }
}

// The handles run along the fish's back, and return along its belly.
fn handles() -> List<Point> {
  back: List<Point> = [
    vec2(-10.0, -25.0),
    vec2(70.0, -60.0),
    vec2(160.0, -60.0),
    vec2(240.0, -28.0),
    vec2(310.0, -58.0),
  ]
  back + back.reversed().map(point => vec2(point.x, -point.y))
}

fn bend(point: Point) -> Point {
  (radius, angle) = (260.0, (point.x - 100.0) / 260.0)
  vec2(100.0, -radius) + vec2(angle.sin(), angle.cos()) * (radius + point.y)
}

fn fish_color(handle: Point) -> Vec3<F64> {
  if handle.x > 300.0 { return vec3(255.0, 200.0, 40.0) }
  if handle.y < 0.0 { vec3(10.0, 70.0, 160.0) } else { vec3(150.0, 235.0, 225.0) }
}

// The handles run down the right of the figure, around an arm and a leg, and back up its left.
fn figure_handles() -> List<Point> {
  head: List<Point> = [vec2(15.0, -120.0), vec2(15.0, -90.0), vec2(45.0, -90.0)]
  arm: List<Point> = [vec2(45.0, -45.0), vec2(45.0, 0.0), vec2(30.0, 0.0), vec2(30.0, -45.0)]
  body: List<Point> = [vec2(30.0, -70.0), vec2(25.0, -70.0), vec2(25.0, -5.0)]
  leg: List<Point> = [vec2(25.0, 30.0), vec2(25.0, 70.0), vec2(5.0, 70.0), vec2(5.0, 30.0)]
  right = head + arm + body + leg + [vec2(5.0, -5.0)]
  right + right.reversed().map(point => vec2(-point.x, point.y))
}

// Fills the figure's cage with tiles. The gaps between them show how it bends.
fn figure(outline: Cage) -> Drawing {
  var points = List<Point>(), triangles = List<Triangle>()
  for x in -45..45 by 5 {
    for y in -120..70 by 5 {
      corner = vec2(F64(x), F64(y)) + 0.5
      if outline.locate(corner) is :outside { continue }

      at = points.size
      points.extend([corner, corner + vec2(4.0, 0.0), corner + 4.0, corner + vec2(0.0, 4.0)])
      triangles.extend([[at, at + 1, at + 2], [at, at + 2, at + 3]])
    }
  }

  Drawing { points, triangles }
}

fn is_on_raised_arm(handle: Point) -> Bool { handle.x >= 30.0 and handle.y > -70.0 }

fn is_on_kicking_leg(handle: Point) -> Bool { handle.x < 0.0 and handle.y > 0.0 }

fn swing(point: Point, joint: Point, degrees: F64) -> Point {
  angle = degrees.to_radians()
  joint + (point - joint).rotate(vec2(angle.cos(), angle.sin()))
}

fn pose(handle: Point) -> Point {
  if is_on_raised_arm(handle) { return swing(handle, vec2(35.0, -75.0), -60.0) }
  if is_on_kicking_leg(handle) { swing(handle, vec2(-15.0, -5.0), 35.0) } else { handle }
}

fn limb_color(handle: Point) -> Vec3<F64> {
  is_moved = is_on_raised_arm(handle) or is_on_kicking_leg(handle)
  if is_moved { vec3(240.0, 190.0, 60.0) } else { vec3(60.0, 120.0, 190.0) }
}

fn coordinates(points: [Point]) -> Text {
  points.map(point => "{point.x.to_fixed(1)},{point.y.to_fixed(1)}").join(" ")
}

fn panel(
  title: Str,
  at: Point,
  binding: Binding,
  triangles: [Triangle],
  handles: [Point],
  color_of: fn(Point) -> Vec3<F64>,
) -> Html {
  moved = binding.deform(handles)
  flipped = binding.flipped(triangles, moved)
  colors = binding.blend(binding.corners.map(color_of))

  var shapes = List<Html>()
  for triangle in triangles {
    color =
      (colors[triangle[0]] else panic("the drawing is inside its cage")).map(part => part.round())
    outline = coordinates(triangle.map(index => moved[index]))
    shapes.push("<polygon points='{outline}' fill='rgb({color.x},{color.y},{color.z})'/>")
  }

  for i in flipped {
    outline = coordinates(triangles[i].map(index => moved[index]))
    shapes.push("<polygon points='{outline}' fill='red'/>")
  }

  shapes.push("<polygon points='{coordinates(handles)}' fill='none' stroke='gray'/>")
  for handle in handles {
    shapes.push("<circle cx='{handle.x}' cy='{handle.y}' r='3'/>")
  }

  for i in binding.outside {
    shapes.push("<circle cx='{moved[i].x}' cy='{moved[i].y}' r='6' fill='skyblue'/>")
  }

  caption = "{title}: {flipped.size} flipped, {binding.outside.size} outside"
  """
    <g transform='translate({at.x} {at.y})' shape-rendering='crispEdges'>
      {shapes}<text y='90'>{caption}</text>
    </g>
    """
}

fn fish_panels() -> List<Html> {
  Drawing { points, triangles } = fish()
  rest = Cage(handles())
  binding = Binding(rest, points)
  trimmed = Binding(rest, points, max_weights: 6)

  bent = handles().map(bend)
  var dragged = handles()
  dragged[2] = vec2(190.0, 35.0)

  [
    panel("At rest", vec2(50.0, 140.0), binding, triangles, handles(), fish_color),
    panel("Bent", vec2(450.0, 140.0), binding, triangles, bent, fish_color),
    panel("Dragged too far", vec2(50.0, 400.0), binding, triangles, dragged, fish_color),
    panel("Bent, with 6 weights", vec2(450.0, 400.0), trimmed, triangles, bent, fish_color),
  ]
}

fn figure_panels() -> List<Html> {
  rest = Cage(figure_handles())
  Drawing { points, triangles } = figure(rest)
  whole = Binding(rest, points)
  by_sight = Binding(rest, points, weighting: :line_of_sight)

  posed = rest.corners.map(pose)
  [
    panel("Whole outline", vec2(120.0, 660.0), whole, triangles, posed, limb_color),
    panel("Line of sight", vec2(520.0, 660.0), by_sight, triangles, posed, limb_color),
  ]
}

fn main() {
  panels = fish_panels() + figure_panels()
  picture: Html = "<svg xmlns='http://www.w3.org/2000/svg' viewBox='0 0 800 780'>{panels}</svg>"
  Console.print(picture.text())
}
