// A slow model of the ink, for other files' tests. It measures a stroke spot by spot, and shares no
// geometry with the package.
import eraser { Point, Rect }
import ./scenes { Place, Scene, Traced }

// The model has no opinion of ink that's this close to the eraser's edge.
pub const doubt = 1e-4

pub fn point_at(stroke: Traced, position: F64) -> Point<Place> {
  points = stroke.points()
  index = position.floor().to_int() else panic("a position is finite")
  a = points[index]
  b = points[min(index + 1, points.size - 1)]
  t = position - F64(index)
  Point {
    x: a.x * (1.0 - t) + b.x * t,
    y: a.y * (1.0 - t) + b.y * t,
    width: a.width * (1.0 - t) + b.width * t,
    pressure: a.pressure * (1.0 - t) + b.pressure * t,
    data: Place { position },
  }
}

pub fn spots(stroke: Traced) -> List<Point<Place>> {
  List.filled_by((stroke.points().size - 1) * 16 + 1, step => point_at(stroke, F64(step) / 16.0))
}

// How far the ink at a spot is from the ground that the eraser covered. It's negative if they
// overlap.
pub fn gap(spot: Point<Place>, page: Scene) -> F64 {
  var least = F64.infinity()
  for index, (x2, y2) in page.path {
    (x1, y1) = page.path[max(index - 1, 0)]
    (dx, dy) = (x2 - x1, y2 - y1)
    along = ((spot.x - x1) * dx + (spot.y - y1) * dy) / (dx * dx + dy * dy)
    t = if along.is_nan() { 0.0 } else { along.clamp(0.0, 1.0) }
    least = min(least, (spot.x - x1 - t * dx).hypot(spot.y - y1 - t * dy))
  }

  least - page.radius - spot.width / 2.0
}

pub fn covers(left: [(F64, F64)], spot: Point<Place>) -> Bool {
  left.any(((start, end)) => start <= spot.data.position <= end)
}

pub fn holds(area: Rect?, spot: Point<Place>) -> Bool {
  reach = spot.width / 2.0 - 1e-9
  area is some(rect)
    and rect.min_x <= spot.x - reach
    and spot.x + reach <= rect.max_x
    and rect.min_y <= spot.y - reach
    and spot.y + reach <= rect.max_y
}

pub fn least_gap(stroke: Traced, page: Scene) -> F64 {
  var least = gap(stroke.points()[0], page)
  for index, end in page.path {
    move = Scene { ..page, strokes: [], path: [page.path[max(index - 1, 0)], end] }
    for segment in 1..stroke.points().size {
      least = min(least, least_gap_between(stroke, F64(segment - 1), F64(segment), move))
    }
  }

  least
}

// Along one segment, the gap to one move has a single dip, so a search by thirds finds its bottom.
pub fn least_gap_between(stroke: Traced, start: F64, end: F64, move: Scene) -> F64 {
  var low = start, high = end
  for _ in 0..50 {
    (a, b) = (low + (high - low) / 3.0, high - (high - low) / 3.0)
    is_rising = gap(point_at(stroke, a), move) < gap(point_at(stroke, b), move)
    if is_rising { high = b } else { low = a }
  }

  gap(point_at(stroke, low), move)
}

// The diagonal of the smallest upright rectangle that holds a stroke's line between two positions.
pub fn size_between(stroke: Traced, a: F64, b: F64) -> F64 {
  var corners = stroke.points().filter(point => min(a, b) < point.data.position < max(a, b))
  corners.extend([point_at(stroke, a), point_at(stroke, b)])
  (xs, ys) = (corners.map(at => at.x).sorted_by(x => x), corners.map(at => at.y).sorted_by(y => y))
  (xs[xs.size - 1] - xs[0]).hypot(ys[ys.size - 1] - ys[0])
}
