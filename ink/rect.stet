// Upright rectangles, for the bounds of ink and the area to redraw.
import vectors { vec2 }
import ./vec { Vec }

pub data Rect { min_x: F64, min_y: F64, max_x: F64, max_y: F64 }

// Returns the smallest rectangle that holds both.
pub fn Rect.union(self, other: Rect) -> Rect {
  claim result.holds(self) and result.holds(other)

  Rect {
    min_x: min(@min_x, other.min_x),
    min_y: min(@min_y, other.min_y),
    max_x: max(@max_x, other.max_x),
    max_y: max(@max_y, other.max_y),
  }
}

// Moves each side outward by the margin.
pub fn Rect.grown(self, margin: F64) -> Rect {
  Rect {
    min_x: @min_x - margin,
    min_y: @min_y - margin,
    max_x: @max_x + margin,
    max_y: @max_y + margin,
  }
}

// Rectangles that share only an edge or a corner overlap too.
pub fn Rect.overlaps(self, other: Rect) -> Bool {
  @min_x <= other.max_x
    and other.min_x <= @max_x
    and @min_y <= other.max_y
    and other.min_y <= @max_y
}

// Makes an area, which may be none so far, large enough to hold another.
pub fn include(edit area: Rect?, more: Rect) {
  claim area is not none and holds(area, more)
  claim every inner: Rect {
    if holds(old area, inner) { holds(area, inner) }
  }

  area = if area is some(so_far) { so_far.union(more) } else { more }
}

// Returns the rectangle that holds just one point.
pub fn spot(at: Vec) -> Rect { Rect { min_x: at.x, min_y: at.y, max_x: at.x, max_y: at.y } }

pub fn diagonal(box: Rect) -> F64 { vec2(box.max_x - box.min_x, box.max_y - box.min_y).length() }

// Has a bit for each edge of an area that a point is outside.
pub fn edges_passed(point: Vec, area: Rect) -> Int {
  Int(point.x < area.min_x)
    | (Int(point.x > area.max_x) << 1)
    | (Int(point.y < area.min_y) << 2)
    | (Int(point.y > area.max_y) << 3)
}

// Whether one rectangle is inside another. A NaN spreads through a union, so such a side counts as
// far enough out. The tests check that there are none.
pub spec fn Rect.holds(self, inner: Rect) -> Bool {
  (@min_x <= inner.min_x or @min_x.is_nan())
    and (@min_y <= inner.min_y or @min_y.is_nan())
    and (@max_x >= inner.max_x or @max_x.is_nan())
    and (@max_y >= inner.max_y or @max_y.is_nan())
}

pub spec fn holds(area: Rect?, inner: Rect) -> Bool { area is some(outer) and outer.holds(inner) }
