# cage
Binds points to a surrounding polygon with mean value coordinates, so that moving the polygon's corners bends the contents or blends any values across it.
