// Finds the part of a sweep in which the eraser's center is inside a view.
import math
import vectors { vec2 }
import ./rect { Rect }
import ./stroke { is_position }
import ./sweep { Sweep }
import ./vec { Vec }

// This isn't a case of InvalidEraser, so a program that gives no view has nothing more to handle.
pub data InvalidView {}

pub InvalidView is Shown {
  fn text(self) -> Text {
    "the eraser's view must have numbers from -1e12 to 1e12, and no minimum over its maximum"
  }
}

pub fn check_view(view: Rect) fails InvalidView {
  claim succeeds == is_valid_view(view)

  is_in_range = is_position(view.min_x, view.min_y) and is_position(view.max_x, view.max_y)
  is_in_order = view.min_x <= view.max_x and view.min_y <= view.max_y
  if not (is_in_range and is_in_order) { fail InvalidView {} }
}

// Returns the part of a sweep that's inside a view, which may be a single spot.
pub fn part_inside(view: Rect, sweep: Sweep) -> Sweep? {
  claim if is_in_view(sweep.start, view) {
    result is some(part) and identical(part.start, sweep.start)
  }

  claim if is_in_view(sweep.end, view) { result is some(part) and identical(part.end, sweep.end) }
  claim if result is some(part) { identical(part.radius, sweep.radius) }
  claim if are_past_one_edge(sweep.start, sweep.end, view) { result is none }
  claim if is_valid_view(view) and result is some(part) { stays_in_view(part, view) }

  is_met = is_inside(view, sweep.start) or is_inside(view, sweep.end) or is_crossed(view, sweep)
  if not is_met { return none }

  start = entrance(view, sweep.start, sweep.end)
  end = entrance(view, sweep.end, sweep.start)
  Sweep { ..sweep, start, end }
}

// The edge counts as inside.
fn is_inside(view: Rect, at: Vec) -> Bool {
  view.min_x <= at.x <= view.max_x and view.min_y <= at.y <= view.max_y
}

// A sweep misses a view only if it's all beyond one edge, or has all four corners to one side.
fn is_crossed(view: Rect, sweep: Sweep) -> Bool {
  if not view.overlaps(sweep.center_bounds()) { return false }

  sides = [
    side(sweep.start, sweep.end, vec2(view.min_x, view.min_y)),
    side(sweep.start, sweep.end, vec2(view.min_x, view.max_y)),
    side(sweep.start, sweep.end, vec2(view.max_x, view.min_y)),
    side(sweep.start, sweep.end, vec2(view.max_x, view.max_y)),
  ]

  sides.any(it => it <= 0.0) and sides.any(it => it >= 0.0)
}

// Returns the first spot that's inside a view, on a straight way that's known to meet it.
fn entrance(view: Rect, from: Vec, to: Vec) -> Vec {
  if is_inside(view, from) { return from }

  // A level or upright way runs straight to the nearest spot.
  near = nearest(view, from)
  offset = side(from, to, near)
  if offset == 0.0 { return near }

  // These are the way's x where it's level with that spot, and its y where it's right above or
  // below it. One is where it comes in. The other is short of the view, and so lands on that edge.
  course = to - from
  nearest(view, vec2(near.x + offset / course.y, near.y - offset / course.x))
}

fn nearest(view: Rect, to: Vec) -> Vec {
  vec2(to.x.clamp(view.min_x, view.max_x), to.y.clamp(view.min_y, view.max_y))
}

// This is `(to - from).cross(spot - from)`, multiplied out so that it's rounded only once. Its sign
// has to be exact, since the whole disc erases if a swipe so much as touches a corner.
fn side(from: Vec, to: Vec, spot: Vec) -> F64 {
  math.exact_dot(
    [from.x, to.x, spot.x, -from.y, -to.y, -spot.y],
    [to.y, spot.y, from.y, to.x, spot.x, from.x],
  )
}

// The claims about views are written in terms of these definitions, which are never compiled.

pub spec fn is_valid_view(view: Rect) -> Bool {
  -1e12 <= view.min_x <= view.max_x <= 1e12 and -1e12 <= view.min_y <= view.max_y <= 1e12
}

pub spec fn is_in_view(at: Vec, view: Rect) -> Bool {
  view.min_x <= at.x <= view.max_x and view.min_y <= at.y <= view.max_y
}

// Whether two positions are both outside the same edge, as a tap outside the view is with itself.
pub spec fn are_past_one_edge(a: Vec, b: Vec, view: Rect) -> Bool {
  (a.x < view.min_x and b.x < view.min_x)
    or (a.x > view.max_x and b.x > view.max_x)
    or (a.y < view.min_y and b.y < view.min_y)
    or (a.y > view.max_y and b.y > view.max_y)
}

// A view has no dents, so a straight way is inside it if neither end is outside.
pub spec fn stays_in_view(sweep: Sweep, view: Rect) -> Bool {
  not are_past_one_edge(sweep.start, sweep.start, view)
    and not are_past_one_edge(sweep.end, sweep.end, view)
}
