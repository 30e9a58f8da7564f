// Finds where two center lines meet, and what they do there.
//
// Each function takes a `precision`, within which a point counts as lying on a line.
import ./rounding { least_angle }
import ./shape { Shape }
import ./vec { Vec, fraction_nearest }

// A point that two segments share, and how far along each of them it is.
pub data Spot { point: Vec, t: F64, u: F64 }

pub type Contact =
  | crossing  // They meet at just this spot, where one goes through to the other's far side.
  | touching  // They meet at just this spot, where one turns back or ends.
  | joining   // This is one end of a stretch that they share.
  | sharing   // This is inside a stretch that they share.

// Returns where ab and cd meet, unless they're parallel.
pub fn intersection(a: Vec, b: Vec, c: Vec, d: Vec, precision: F64) -> Spot? {
  if are_parallel(b - a, d - c) { return none }
  u = try fraction_across(a, b, c, d, precision)
  t = try fraction_across(c, d, a, b, precision)

  // Rounding mustn't carry a bend across a line, or let a line slip between two segments.
  for (end, point) in [(0.0, a), (1.0, b)] {
    if fraction_at(c, d, point, precision) is some(at) { return Spot { point, t: end, u: at } }
  }

  for (end, point) in [(0.0, c), (1.0, d)] {
    if fraction_at(a, b, point, precision) is some(at) { return Spot { point, t: at, u: end } }
  }

  if 0.0 <= t <= 1.0 and 0.0 <= u <= 1.0 { Spot { point: a.mix(b, t), t, u } } else { none }
}

// Whether ab and cd lie on one line.
pub fn are_in_line(a: Vec, b: Vec, c: Vec, d: Vec, precision: F64) -> Bool {
  fraction_across(a, b, c, d, precision) is not none
    and are_nearly_parallel(b - a, d - c, precision)
}

// Returns how far along cd the line through a and b is, or none if cd is clearly to one side of it.
fn fraction_across(a: Vec, b: Vec, c: Vec, d: Vec, precision: F64) -> F64? {
  ab = b - a
  (start, end) = (ab.cross(c - a), ab.cross(d - a))
  margin = precision * (ab.x.abs() + ab.y.abs())
  if (start > margin and end > margin) or (start < -margin and end < -margin) { return none }
  start / (start - end)
}

// If a point lies on ab, returns how far along it is.
pub fn fraction_at(a: Vec, b: Vec, point: Vec, precision: F64) -> F64? {
  t = try fraction_nearest(a, b, point)
  if (a.mix(b, t) - point).length() <= precision { t } else { none }
}

fn are_parallel(a: Vec, b: Vec) -> Bool { a.cross(b).abs() <= least_angle * a.dot(b).abs() }

// Rounding can turn a short line by much more than the least angle.
fn are_nearly_parallel(a: Vec, b: Vec, precision: F64) -> Bool {
  are_parallel(a, b) or a.cross(b).abs() <= precision * max(a.length(), b.length())
}

// Says what two strokes do at a point, given the segment of each that it's on. It makes no
// difference which way either was drawn.
pub fn contact_at(
  point: Vec,
  shape: Shape,
  index: Int,
  other: Shape,
  other_index: Int,
  precision: F64,
) -> Contact {
  (a, b) = arms(shape, index, point, precision) else return :touching
  (c, d) = arms(other, other_index, point, precision) else return :touching
  (ac, ad) = (go_together(a, c, precision), go_together(a, d, precision))
  (bc, bd) = (go_together(b, c, precision), go_together(b, d, precision))
  if (ac and bd) or (ad and bc) { return :sharing }
  if ac or ad or bc or bd { return :joining }
  if is_between(a, b, c) != is_between(a, b, d) { :crossing } else { :touching }
}

// Returns the two ways that a stroke leads from a point on one of its segments. At its end, those
// are the same.
fn arms(shape: Shape, index: Int, point: Vec, precision: F64) -> (Vec, Vec)? {
  back = shape.first_beyond(index, -1, point, precision)
  ahead = shape.first_beyond(index + 1, 1, point, precision)
  (shape.center(try (back else ahead)) - point, shape.center(try (ahead else back)) - point)
}

fn go_together(a: Vec, b: Vec, precision: F64) -> Bool {
  a.dot(b) > 0.0 and are_nearly_parallel(a, b, precision)
}

// Two arms divide the ground around a point in two. This says which part a third arm is in.
fn is_between(a: Vec, b: Vec, arm: Vec) -> Bool {
  heading = arm.y.atan2(arm.x)
  (a.y.atan2(a.x) < heading) != (b.y.atan2(b.x) < heading)
}
