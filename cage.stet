// Binds points to a surrounding polygon, the cage, with mean value coordinates. Moving the cage's
// corners then bends the points, and any values at the corners can be blended across them.

pub module

import ./plane
import ./polygon
import ./weights

pub type Point = plane.Point
pub type Cage = polygon.Cage
pub type CageError = polygon.CageError
pub type Location = polygon.Location
pub type Weight = weights.Weight
