// Finds where a stroke's end, or a dot, rests on a stroke, as the stem of a T does on its bar.
//
// A stroke makes one *pass* by an end for as long as its center line stays near it. An end rests
// just once on each pass that it touches, so a wobble in that pass isn't a place to stop.
import ./rounding { precision, resting_margin }
import ./shape { Disc, Shape }
import ./spans { Span }
import ./vec { Vec, fraction_nearest }

// The spot on one segment that's nearest to an end, as a fraction of that segment.
data Approach { index: Int, t: F64, distance: F64 }

// One stroke's end, as it's seen from a stroke that it may rest on.
pub type End {
  // The index of its disc in its own stroke, and the pass of that stroke that it's a part of.
  pub readonly index: Int,
  pub readonly own_pass: Span,
  disc: Disc,
  // These are found when they're first needed.
  places: Map<Int, F64>? = none,
}

// The disc is the ink with which the end rests.
pub fn End.new(shape: Shape, index: Int, disc: Disc, resting_on: Shape) -> End {
  End { index, own_pass: own_pass(shape, index, resting_on), disc }
}

// If the end rests on a segment, returns how far along it that is. The stroke has to be the one
// that `new` was given.
pub fn End.fraction_on(edit self, resting_on: Shape, segment: Int) -> F64? {
  if @places is none { @places = resting_places(resting_on, @disc) }
  @places?.get(segment)
}

// Returns the fraction at which an end rests on each segment that it does.
fn resting_places(shape: Shape, end: Disc) -> Map<Int, F64> {
  limit = pass_limit(shape, end)
  area = Disc { ..end, radius: limit }.bounds()
  segments = shape.segments_by_ink(box => box.overlaps(area))
  var places = Map<Int, F64>(), start = 0
  for at, index in segments {
    // A straight segment can't leave and come back, so a pass only ends at a point that's outside.
    is_outside = (shape.line(index).1 - end.center).length() > limit
    if not is_outside and at + 1 < segments.size { continue }
    pass = segments[start..=at]
    if pass.any(segment => touches(shape, segment, end)) {
      for nearest in nearest_spots(shape, pass, end.center) { places[nearest.index] = nearest.t }
    }

    start = at + 1
  }

  places
}

// Returns the segments of the pass that one of a stroke's own ends is a part of. The pass goes as
// far as one by the stroke that the end would rest on.
fn own_pass(shape: Shape, index: Int, resting_on: Shape) -> Span {
  end = shape.disc(index)
  limit = pass_limit(resting_on, end)
  first = shape.first_beyond(index, -1, end.center, limit) else 0
  last = shape.first_beyond(index, 1, end.center, limit) else shape.segment_count()
  Span { start: F64(first), end: F64(last) }
}

// How far a stroke's center line can be from an end's center, if their inks are to touch.
//
// The stem of a hand-drawn T seldom reaches the bar's center line, and an end that was trimmed may
// stop just short of it once it's been rounded and saved.
pub fn reach(shape: Shape, end_radius: F64) -> F64 {
  shape.greatest_radius + end_radius + resting_margin(shape)
}

// How far a pass can go from an end. It holds all that touches, even where the pens have no width.
fn pass_limit(shape: Shape, end: Disc) -> F64 {
  max(2.0 * (shape.greatest_radius + end.radius) + precision(shape), reach(shape, end.radius))
}

// Whether an end's ink touches one segment's.
fn touches(shape: Shape, index: Int, end: Disc) -> Bool {
  (first, second) = shape.segment(index)
  disc = first.mix(second, fraction_of_least_gap(first, second, end.center))
  (end.center - disc.center).length() <= disc.radius + end.radius + resting_margin(shape)
}

// Where the ink tapers, its edge is nearest to a point on the wider side of the nearest center.
fn fraction_of_least_gap(first: Disc, second: Disc, point: Vec) -> F64 {
  (course, offset) = (second.center - first.center, point - first.center)
  growth = second.radius - first.radius
  edge_squared = course.length_squared() - growth * growth
  if edge_squared <= 0.0 {
    return if growth > 0.0 { 1.0 } else { 0.0 }
  }

  shift = growth * course.cross(offset).abs() / edge_squared.sqrt()
  ((course.dot(offset) + shift) / course.length_squared()).clamp(0.0, 1.0)
}

// Returns the spots of a pass that are nearest to a point. One that's at a joint is listed for the
// segment on each side.
fn nearest_spots(shape: Shape, pass: [Int], point: Vec) -> List<Approach> {
  approaches = pass.filter_map(index => {
    (a, b) = shape.line(index)
    t = try fraction_nearest(a, b, point)
    Approach { index, t, distance: (point - a.mix(b, t)).length() }
  })

  least = approaches.map(approach => approach.distance).min() else return []
  var nearest = List<Approach>()
  for at, approach in approaches {
    // A joint that's right beside the nearest spot could pass for a tie.
    is_beside = (approach.t == 0.0 and approaches.get(at - 1) is some(before) and before.t < 1.0)
      or (approach.t == 1.0 and approaches.get(at + 1) is some(after) and after.t > 0.0)
    if approach.distance <= least + precision(shape) and not is_beside { nearest.push(approach) }
  }

  nearest
}
