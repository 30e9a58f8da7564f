// Points on the page, and the ways from one to another.
import vectors { Vec2 }

pub type Vec = Vec2<F64>

// Returns the fraction of the way from a to b that's nearest to a point, or none if they're the
// same.
pub fn fraction_nearest(a: Vec, b: Vec, point: Vec) -> F64? {
  length_squared = (b - a).length_squared()
  if length_squared == 0.0 { return none }
  ((point - a).dot(b - a) / length_squared).clamp(0.0, 1.0)
}
