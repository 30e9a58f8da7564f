// Checks each move of a random gesture by comparing the page before it with the page after it.
import eraser { Eraser, Gesture, Mode, Point, Rect }
import random
import ./drawing { are_same }
import ./model { covers, holds, point_at, spots }
import ./scenes { Place, Scene, Traced, scene, stretches }

// Adds samples along the path, so that most moves bite into what an earlier one left.
fn in_small_moves(page: Scene) -> List<(F64, F64)> {
  var path = List<(F64, F64)>()
  for index, (x2, y2) in page.path {
    (x1, y1) = page.path[max(index - 1, 0)]
    for t in [0.25, 0.5, 1.0] { path.push((x1 + (x2 - x1) * t, y1 + (y2 - y1) * t)) }
  }

  path
}

fn bounds_of(points: [Point<Place>]) -> Rect? {
  Rect {
    min_x: try points.map(point => point.x - point.width / 2.0).min(),
    min_y: try points.map(point => point.y - point.width / 2.0).min(),
    max_x: try points.map(point => point.x + point.width / 2.0).max(),
    max_y: try points.map(point => point.y + point.width / 2.0).max(),
  }
}

fn is_near(a: Rect?, b: Rect?) -> Bool {
  found = a else return b is none
  b is some(wanted)
    and found.min_x.is_near(wanted.min_x, 1e-9)
    and found.min_y.is_near(wanted.min_y, 1e-9)
    and found.max_x.is_near(wanted.max_x, 1e-9)
    and found.max_y.is_near(wanted.max_y, 1e-9)
}

// Returns the ends and corners of all that a stroke lost between two states of the page.
fn lost_points(stroke: Traced, before: [Traced], after: [Traced]) -> List<Point<Place>> {
  var gaps = List<(F64, F64)>()
  for (start, end) in stretches(before, stroke.id) {
    left = stretches(after, stroke.id).filter(((a, b)) => start <= a and b <= end)
    var at = start
    for index, (a, b) in left {
      if index > 0 or at < a { gaps.push((at, a)) }
      at = b
    }

    if left.is_empty() or at < end { gaps.push((at, end)) }
  }

  gaps.flat_map(((start, end)) => {
    corners = stroke.points().filter(point => start < point.data.position < end)
    corners + [point_at(stroke, start), point_at(stroke, end)]
  })
}

test "each move's area is just what it erased, and the gesture's is all of those" (
  seed: Int,
  is_on_grid: Bool,
  mode: Mode,
  has_long_crumbs: Bool,
) {
  page = scene(seed, is_on_grid)
  crumb_length: F64? = if has_long_crumbs { 9.0 } else { none }
  var gesture =
    Gesture<Int, Place>.new(page.strokes, Eraser { mode, radius: page.radius, crumb_length })
  var before = page.strokes, all_lost = List<Point<Place>>()
  for (x, y) in in_small_moves(page) {
    area = gesture.move_to(x, y)
    erasure = gesture.finish()
    after = erasure.strokes
    for stroke in page.strokes {
      (had, has) = (stretches(before, stroke.id), stretches(after, stroke.id))
      for spot in spots(stroke) {
        if covers(had, spot) != covers(has, spot) { expect covers(had, spot) and holds(area, spot) }
      }
    }

    lost = page.strokes.flat_map(stroke => lost_points(stroke, before, after))
    all_lost.extend(lost)
    expect is_near(area, bounds_of(lost))
    expect area is not none or are_same(before, after)
    expect is_near(gesture.redraw, bounds_of(all_lost))
    expect erasure.redraw == gesture.redraw and erasure.change.redraw == gesture.redraw
    before = after
  }
}

// How far a stroke's bounds are from an area. It's negative if they overlap.
fn distance(stroke: Traced, area: Rect) -> F64 {
  box = bounds_of(stroke.points()) else panic("a stroke has a point")
  max(
    max(box.min_x - area.max_x, area.min_x - box.max_x),
    max(box.min_y - area.max_y, area.min_y - box.max_y),
  )
}

test "what's drawn in an area is every survivor that reaches it, in order" (
  seed: Int,
  is_on_grid: Bool,
  mode: Mode,
) {
  page = scene(seed, is_on_grid)
  var rng = random.new(seed)
  var gesture = Gesture<Int, Place>.new(page.strokes, Eraser { mode, radius: page.radius })
  for (x, y) in in_small_moves(page) {
    var areas = List.filled_by(4, _ => {
      (min_x, min_y) = (rng.float() * 50.0 - 5.0, rng.float() * 50.0 - 5.0)
      Rect { min_x, min_y, max_x: min_x + rng.float() * 9.0, max_y: min_y + rng.float() * 9.0 }
    })

    // A hairline's cut end is exactly on the edge of its move's area, where rounding decides.
    if gesture.move_to(x, y) is some(area) { areas.push(area.grown(1e-7)) }
    survivors = gesture.finish().strokes
    for area in areas {
      wanted = survivors.filter(stroke => distance(stroke, area) <= 0.0)
      expect are_same(gesture.strokes_in(area), wanted)
    }
  }
}
