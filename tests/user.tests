// These see only what a program that imports the package does.

import cage { Binding, Blendable, Cage }
import vectors { vec2 }

data Brush { width: F64, opacity: F64 }

Brush is Blendable {
  fn scaled_by(self, factor: F64) -> Brush {
    Brush { width: @width * factor, opacity: @opacity * factor }
  }

  fn plus(self, other: Brush) -> Brush {
    Brush { width: @width + other.width, opacity: @opacity + other.opacity }
  }
}

test "a caller's own type can be blended" {
  triangle = Cage([vec2(0.0, 0.0), vec2(4.0, 0.0), vec2(0.0, 4.0)])
  (thin, thick) = (Brush { width: 1.0, opacity: 1.0 }, Brush { width: 9.0, opacity: 0.0 })
  blended = Binding(triangle, [vec2(1.0, 0.0)]).blend([thin, thick, thin])
  expect blended == [Brush { width: 3.0, opacity: 0.75 }]
}
