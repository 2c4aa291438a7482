// Draws a fish in its cage as an SVG picture: at rest, bent, bent with trimmed weights, and with a
// handle dragged too far. Its colors are blended from the handles', and flipped triangles are red.

import cage { Binding, Cage, Point, Triangle }
import markup
import math { pi }
import vectors { Vec3, vec2, vec3 }

const columns = 40
const rows = 10

data Drawing { points: List<Point>, triangles: List<Triangle> }

// Half the fish's height, at a fraction of the way from its nose to the end of its tail.
fn half_height(along: F64) -> F64 {
  if along <= 0.8 {
    45.0 * (pi * along / 0.83).sin().pow(0.7)
  } else {
    10.0 + 160.0 * (along - 0.8)
  }
}

fn fish() -> Drawing {
  var points = List<Point>(), triangles = List<Triangle>()
  for column in 0..=columns {
    along = F64(column) / F64(columns)
    for row in 0..=rows {
      at = points.size
      points.push(vec2(300.0 * along, half_height(along) * (2.0 * F64(row) / F64(rows) - 1.0)))
      if column > 0 and row > 0 {
        left = at - rows - 1
        triangles.extend([[left - 1, at - 1, at], [left - 1, at, left]])
      }
    }
  }

  // The last point is a bubble, which is outside the cage.
  points.push(vec2(-25.0, -55.0))
  Drawing { points, triangles }
}

// The handles run along the fish's back, and return along its belly.
fn handles() -> List<Point> {
  back: List<Point> = [
    vec2(-10.0, -25.0),
    vec2(70.0, -60.0),
    vec2(160.0, -60.0),
    vec2(240.0, -28.0),
    vec2(310.0, -58.0),
  ]
  back + back.reversed().map(point => vec2(point.x, -point.y))
}

fn bend(point: Point) -> Point {
  (radius, angle) = (260.0, (point.x - 100.0) / 260.0)
  vec2(100.0, -radius) + vec2(angle.sin(), angle.cos()) * (radius + point.y)
}

fn handle_color(handle: Point) -> Vec3<F64> {
  if handle.x > 300.0 { return vec3(255.0, 200.0, 40.0) }
  if handle.y < 0.0 { vec3(10.0, 70.0, 160.0) } else { vec3(150.0, 235.0, 225.0) }
}

fn coordinates(points: [Point]) -> Text {
  points.map(point => "{point.x.to_fixed(1)},{point.y.to_fixed(1)}").join(" ")
}

fn panel(title: Str, at: Point, binding: Binding, triangles: [Triangle], handles: [Point]) -> Html {
  moved = binding.deform(handles)
  flipped = binding.flipped(triangles, moved)
  colors = binding.blend(binding.corners.map(handle_color))

  var shapes = List<Html>()
  for triangle in triangles {
    color =
      (colors[triangle[0]] else panic("the fish is inside its cage")).map(part => part.round())
    outline = coordinates(triangle.map(index => moved[index]))
    shapes.push("<polygon points='{outline}' fill='rgb({color.x},{color.y},{color.z})'/>")
  }

  for i in flipped {
    outline = coordinates(triangles[i].map(index => moved[index]))
    shapes.push("<polygon points='{outline}' fill='red'/>")
  }

  shapes.push("<polygon points='{coordinates(handles)}' fill='none' stroke='gray'/>")
  for handle in handles {
    shapes.push("<circle cx='{handle.x}' cy='{handle.y}' r='3'/>")
  }

  for i in binding.outside {
    shapes.push("<circle cx='{moved[i].x}' cy='{moved[i].y}' r='6' fill='skyblue'/>")
  }

  caption = "{title}: {flipped.size} flipped, {binding.outside.size} outside"
  """
    <g transform='translate({at.x} {at.y})' shape-rendering='crispEdges'>
      {shapes}<text y='90'>{caption}</text>
    </g>
    """
}

fn main() {
  Drawing { points, triangles } = fish()
  rest = Cage(handles())
  binding = Binding(rest, points)
  trimmed = Binding(rest, points, max_weights: 6)

  bent = handles().map(bend)
  var dragged = handles()
  dragged[2] = vec2(190.0, 35.0)

  panels: List<Html> = [
    panel("At rest", vec2(50.0, 140.0), binding, triangles, handles()),
    panel("Bent", vec2(450.0, 140.0), binding, triangles, bent),
    panel("Dragged too far", vec2(50.0, 400.0), binding, triangles, dragged),
    panel("Bent, with 6 weights", vec2(450.0, 400.0), trimmed, triangles, bent),
  ]

  picture: Html = "<svg xmlns='http://www.w3.org/2000/svg' viewBox='0 0 800 520'>{panels}</svg>"
  Console.print(picture.text())
}
