// Finds the ink that an eraser touches as it moves in a straight line.
import ./rect { Rect }
import ./rounding { least_overlap }
import ./shape { Disc, Shape }
import ./spans { Span }
import ./vec { Vec }

// Each step at least halves what's left to go, so this is more than an F64 can make use of.
const max_steps = 100

// The ground that a round eraser covers between two samples, which may be the same.
pub data Sweep { start: Vec, end: Vec, radius: F64 }

// How far a disc is outside a sweep, which is negative if they overlap, and which way is out.
data Clearance { gap: F64, outward: Vec }

// Returns the smallest rectangle that the eraser's center stays in.
pub fn Sweep.center_bounds(self) -> Rect {
  (low, high) = (@start.min(@end), @start.max(@end))
  Rect { min_x: low.x, min_y: low.y, max_x: high.x, max_y: high.y }
}

// A quick test, which is false only if the sweep can't touch any ink inside the box.
pub fn Sweep.may_reach(self, box: Rect) -> Bool {
  near = box.grown(@radius)
  if not near.overlaps(@center_bounds()) { return false }

  // A long diagonal swipe's rectangle holds most of the page, so see whether its line passes to
  // one side of the box.
  course = @end - @start
  (left, right) = (course.y * (near.min_x - @start.x), course.y * (near.max_x - @start.x))
  (top, bottom) = (course.x * (near.min_y - @start.y), course.x * (near.max_y - @start.y))
  min(left, right) <= max(top, bottom) and min(top, bottom) <= max(left, right)
}

// Returns the stretches of a stroke whose ink the sweep overlaps, in order.
pub fn Sweep.touches(self, shape: Shape) -> List<Span> {
  claim if @radius > 0.0 and not result.is_empty() { @overlaps(shape) }

  var spans = List<Span>()
  for index in shape.segments_by_ink(box => @may_reach(box)) {
    (first, second) = shape.segment(index)
    part = @touched_part(first, second) else continue
    spans.push(Span { start: F64(index) + part.start, end: F64(index) + part.end })
  }

  spans
}

// Returns the touched part of one segment, as fractions of it. The gap is a convex function of the
// fraction, so there's at most one such part, and its middle is at least half as deep as any of it.
fn Sweep.touched_part(self, first: Disc, second: Disc) -> Span? {
  claim if @radius > 0.0 and result is not none { @overlaps_between(first, second) }

  start = try @first_contact(first, second)
  end = 1.0 - try @first_contact(second, first)
  depth = -@clearance(first.mix(second, (start + end) / 2.0)).gap
  if start <= end and depth > @radius * least_overlap { Span { start, end } } else { none }
}

// Slides a disc along a segment, and returns the fraction at which it first meets the sweep.
//
// This is Newton's method, which can't step over the root of a convex function. Solving the
// quadratics instead would need special cases for dots, parallel lines and steep tapers.
fn Sweep.first_contact(self, first: Disc, second: Disc) -> F64? {
  claim if result is some(fraction) { not (fraction < 0.0 or fraction > 1.0) }

  var t = 0.0
  for _ in 0..max_steps {
    clearance = @clearance(first.mix(second, t))
    if clearance.gap <= 0.0 { break }
    closing = second.radius - first.radius - clearance.outward.dot(second.center - first.center)
    if closing <= 0.0 { return none }
    next = t + clearance.gap / closing
    if next > 1.0 { return none }
    if next == t { break }
    t = next
  }

  t
}

fn Sweep.clearance(self, disc: Disc) -> Clearance {
  course = @end - @start
  offset = disc.center - @start
  along = offset.dot(course)
  away = if along <= 0.0 {
    offset
  } else if along >= course.length_squared() {
    disc.center - @end
  } else {
    course.perpendicular() * (course.cross(offset) / course.length_squared())
  }

  Clearance { gap: away.length() - @radius - disc.radius, outward: away.normalize_or_zero() }
}

// Whether the ink at some spot on a stroke overlaps the ground that a sweep covers. This goes by
// the distance alone, and not by how the code searches for such a spot.
pub spec fn Sweep.overlaps(self, shape: Shape) -> Bool {
  any index in 0..shape.segment_count() {
    @overlaps_between(shape.segment(index).0, shape.segment(index).1)
  }
}

spec fn Sweep.overlaps_between(self, first: Disc, second: Disc) -> Bool {
  any t: F64 {
    0.0 <= t <= 1.0 and @clearance(first.mix(second, t)).gap < 0.0
  }
}
