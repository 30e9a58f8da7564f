// Checks random gestures against a slow model, which measures the ink spot by spot. It shares no
// geometry with the package.
import eraser { Eraser, Mode, Point, Rect, erase }
import ./drawing { are_same }
import ./scenes { Place, Scene, Traced, scene, stretches, with_pauses }

// The model has no opinion of ink that's this close to the eraser's edge.
pub const doubt = 1e-4

pub fn point_at(stroke: Traced, position: F64) -> Point<Place> {
  points = stroke.points()
  index = position.floor().to_int() else panic("a position is finite")
  a = points[index]
  b = points[min(index + 1, points.size - 1)]
  t = position - F64(index)
  Point {
    x: a.x * (1.0 - t) + b.x * t,
    y: a.y * (1.0 - t) + b.y * t,
    width: a.width * (1.0 - t) + b.width * t,
    pressure: a.pressure * (1.0 - t) + b.pressure * t,
    data: Place { position },
  }
}

pub fn spots(stroke: Traced) -> List<Point<Place>> {
  List.filled_by((stroke.points().size - 1) * 16 + 1, step => point_at(stroke, F64(step) / 16.0))
}

// How far the ink at a spot is from the ground that the eraser covered. It's negative if they
// overlap.
pub fn gap(spot: Point<Place>, page: Scene) -> F64 {
  var least = F64.infinity()
  for index, (x2, y2) in page.path {
    (x1, y1) = page.path[max(index - 1, 0)]
    (dx, dy) = (x2 - x1, y2 - y1)
    along = ((spot.x - x1) * dx + (spot.y - y1) * dy) / (dx * dx + dy * dy)
    t = if along.is_nan() { 0.0 } else { along.clamp(0.0, 1.0) }
    least = min(least, (spot.x - x1 - t * dx).hypot(spot.y - y1 - t * dy))
  }

  least - page.radius - spot.width / 2.0
}

pub fn covers(left: [(F64, F64)], spot: Point<Place>) -> Bool {
  left.any(((start, end)) => start <= spot.data.position <= end)
}

pub fn holds(area: Rect?, spot: Point<Place>) -> Bool {
  reach = spot.width / 2.0 - 1e-9
  area is some(rect)
    and rect.min_x <= spot.x - reach
    and spot.x + reach <= rect.max_x
    and rect.min_y <= spot.y - reach
    and spot.y + reach <= rect.max_y
}

fn is_near(a: Point<Place>, b: Point<Place>) -> Bool {
  a.x.is_near(b.x, 1e-9)
    and a.y.is_near(b.y, 1e-9)
    and a.width.is_near(b.width, 1e-9)
    and a.pressure.is_near(b.pressure, 1e-9)
}

test "no touched ink is left, and all that's lost is redrawn" (
  seed: Int,
  is_on_grid: Bool,
  mode: Mode,
) {
  page = scene(seed, is_on_grid)
  erasure = erase(page.strokes, Eraser { mode, radius: page.radius }, page.path)
  for stroke in page.strokes {
    left = stretches(erasure.strokes, stroke.id)
    for spot in spots(stroke) {
      if covers(left, spot) {
        expect stroke.is_locked or gap(spot, page) > -doubt
      } else {
        expect not stroke.is_locked and holds(erasure.redraw, spot)
      }
    }
  }
}

test "a cut takes only the ink that it touches" (seed: Int, is_on_grid: Bool) {
  page = scene(seed, is_on_grid)
  erasure =
    erase(page.strokes, Eraser { mode: :cut, radius: page.radius, crumb_length: 0.0 }, page.path)
  for stroke in page.strokes {
    left = stretches(erasure.strokes, stroke.id)
    for spot in spots(stroke) {
      // What's left of a nib that swelled without moving has no length, and so is a crumb.
      is_standing = spots_at_same_place(stroke, spot) > 1
      if gap(spot, page) > doubt and not is_standing { expect covers(left, spot) }
    }

    for (start, end) in left {
      expect start == 0.0 or gap(point_at(stroke, start), page).abs() < doubt
      expect end == F64(stroke.points().size - 1) or gap(point_at(stroke, end), page).abs() < doubt
    }
  }
}

test "a stroke that loses no ink isn't in the change" (seed: Int, is_on_grid: Bool, mode: Mode) {
  page = scene(seed, is_on_grid)
  change = erase(page.strokes, Eraser { mode, radius: page.radius }, page.path).change
  for replacement in change.replacements {
    expect not are_same(replacement.added, replacement.removed)
  }
}

test "a stroke that's clear of the eraser isn't in the change" (
  seed: Int,
  is_on_grid: Bool,
  mode: Mode,
) {
  page = scene(seed, is_on_grid)
  change = erase(page.strokes, Eraser { mode, radius: page.radius }, page.path).change
  for replacement in change.replacements { expect least_gap(replacement.removed[0], page) < 0.0 }
}

fn least_gap(stroke: Traced, page: Scene) -> F64 {
  var least = gap(stroke.points()[0], page)
  for index, end in page.path {
    move = Scene { ..page, strokes: [], path: [page.path[max(index - 1, 0)], end] }
    for segment in 1..stroke.points().size {
      least = min(least, least_gap_between(stroke, F64(segment - 1), F64(segment), move))
    }
  }

  least
}

// Along one segment, the gap to one move has a single dip, so a search by thirds finds its bottom.
fn least_gap_between(stroke: Traced, start: F64, end: F64, move: Scene) -> F64 {
  var low = start, high = end
  for _ in 0..50 {
    (a, b) = (low + (high - low) / 3.0, high - (high - low) / 3.0)
    is_rising = gap(point_at(stroke, a), move) < gap(point_at(stroke, b), move)
    if is_rising { high = b } else { low = a }
  }

  gap(point_at(stroke, low), move)
}

fn spots_at_same_place(stroke: Traced, spot: Point<Place>) -> Int {
  stroke.points().count(point => {
    (point.data.position - spot.data.position).abs() <= 1.0
      and point.x == spot.x
      and point.y == spot.y
  })
}

test "every mode changes the same strokes, and whole leaves none of them" (
  seed: Int,
  is_on_grid: Bool,
  mode: Mode,
) {
  page = scene(seed, is_on_grid)
  changed = erase(page.strokes, Eraser { mode, radius: page.radius }, page.path).change.replacements
    .map(replacement => replacement.removed[0].id)
  survivors = erase(page.strokes, Eraser { mode: :whole, radius: page.radius }, page.path).strokes
  expect are_same(survivors, page.strokes.filter(stroke => not changed.has(stroke.id)))
}

test "pieces are in order, and lie on their originals" (seed: Int, is_on_grid: Bool, mode: Mode) {
  page = scene(seed, is_on_grid)
  pieces = erase(page.strokes, Eraser { mode, radius: page.radius }, page.path).strokes
  expect pieces
    .flat_map(piece => piece.points().map(point => (piece.id, point.data.position)))
    .is_sorted()
  for piece in pieces {
    original = page.strokes[piece.id]
    for index, point in piece.points() {
      expect is_near(point, point_at(original, point.data.position))
      if 0 < index < piece.points().size - 1 { expect original.points().has(point) }
      if index > 0 {
        expect point.data.position <= piece.points()[index - 1].data.position.floor() + 1.0
      }
    }
  }
}

test "the result doesn't depend on how the path is sampled, or which way it runs" (
  seed: Int,
  mode: Mode,
) {
  page = scene(seed, is_on_grid: false)
  var slow = List<(F64, F64)>()
  for index, (x2, y2) in reverse page.path {
    (x1, y1) = page.path[max(index - 1, 0)]
    for step in 0..7 {
      slow.push((x2 + (x1 - x2) * F64(step) / 7.0, y2 + (y1 - y2) * F64(step) / 7.0))
    }
  }

  tool = Eraser { mode, radius: page.radius }
  fast_ends = erase(page.strokes, tool, page.path).strokes.flat_map(piece => copy piece.points())
  slow_ends = erase(page.strokes, tool, slow).strokes.flat_map(piece => copy piece.points())
  expect fast_ends.size == slow_ends.size
  for index, point in fast_ends { expect is_near(point, slow_ends[index]) }
}

test "a run of gestures can be undone and redone" (
  seed: Int,
  is_on_grid: Bool,
  gestures: [(u8, Mode); 3],
) {
  var strokes = scene(seed, is_on_grid).strokes
  for (path_seed, mode) in gestures {
    Scene { path, radius, .. } = scene(path_seed, is_on_grid)
    before = strokes
    erasure = erase(strokes, Eraser { mode, radius }, path)
    erasure.change.apply(edit strokes)
    expect are_same(strokes, erasure.strokes)
    erasure.change.undo(edit strokes)
    expect are_same(strokes, before)
    erasure.change.apply(edit strokes)
    expect erase(strokes, Eraser { mode, radius }, path).change.is_empty()
  }
}

// The length of a stroke's line up to a position.
fn distance_to(stroke: Traced, position: F64) -> F64 {
  var distance = 0.0
  for point in stroke.points() {
    if point.data.position >= position { break }
    next = point_at(stroke, min(point.data.position + 1.0, position))
    distance += (next.x - point.x).hypot(next.y - point.y)
  }

  distance
}

// The diagonal of the smallest upright rectangle that holds a stroke's line between two positions.
pub fn size_between(stroke: Traced, a: F64, b: F64) -> F64 {
  var corners = stroke.points().filter(point => min(a, b) < point.data.position < max(a, b))
  corners.extend([point_at(stroke, a), point_at(stroke, b)])
  (xs, ys) = (corners.map(at => at.x).sorted_by(x => x), corners.map(at => at.y).sorted_by(y => y))
  (xs[xs.size - 1] - xs[0]).hypot(ys[ys.size - 1] - ys[0])
}

// Lists the positions at which another stroke meets this one, each with its position on the other.
fn meetings(stroke: Traced, other: Traced) -> List<(F64, F64)> {
  var found = List<(F64, F64)>()
  for (a, b) in segments(stroke) {
    for (c, d) in segments(other) {
      (at_a, at_b, at_c, at_d) = (side(c, d, a), side(c, d, b), side(a, b, c), side(a, b, d))
      if at_a != at_b and at_a * at_b <= 0.0 and at_c * at_d <= 0.0 {
        found.push((a.data.position + at_a / (at_a - at_b), c.data.position + at_c / (at_c - at_d)))
      }
    }
  }

  for end in ends_and_caps(other) {
    for pass in passes(stroke, end) {
      is_own = other.id == stroke.id and pass.has(end)
      if is_own or not is_touching(stroke, pass, end) { continue }
      for spot in nearest_spots(stroke, pass, end) {
        found.push((spot.data.position, end.data.position))
      }
    }
  }

  found
}

// Splits a stroke at each point that's too far from an end, which then belongs to both parts. No
// pass runs through such a point, and a straight line can't leave a circle and come back.
fn passes(stroke: Traced, end: Point<Place>) -> List<List<Point<Place>>> {
  var found = List<List<Point<Place>>>(), pass = List<Point<Place>>()
  for point in stroke.points() {
    pass.push(point)
    if distance(point, end) > greatest_width(stroke) + end.width {
      found.push(pass)
      pass = [point]
    }
  }

  found + [pass]
}

fn is_touching(stroke: Traced, pass: [Point<Place>], end: Point<Place>) -> Bool {
  tap = Scene { strokes: [], path: [(end.x, end.y)], radius: end.width / 2.0 }
  nearest_spots(stroke, pass, end).any(spot => gap(spot, tap) <= 1e-12) or pass[1..].any(point => {
    least_gap_between(stroke, point.data.position - 1.0, point.data.position, tap) <= 1e-12
  })
}

fn nearest_spots(stroke: Traced, pass: [Point<Place>], end: Point<Place>) -> List<Point<Place>> {
  var found = copy pass
  for index in 1..pass.size {
    // The squared distance to the end is a parabola, with these slopes at a and b.
    (a, b) = (pass[index - 1], pass[index])
    at_a = (a.x - end.x) * (b.x - a.x) + (a.y - end.y) * (b.y - a.y)
    at_b = (b.x - end.x) * (b.x - a.x) + (b.y - end.y) * (b.y - a.y)
    if at_a < 0.0 < at_b {
      found.push(point_at(stroke, a.data.position + at_a / (at_a - at_b)))
    }
  }

  least = found.map(spot => distance(spot, end)).min() else panic("a pass has a point")
  found.filter(spot => distance(spot, end) <= least + 1e-13)
}

fn greatest_width(stroke: Traced) -> F64 {
  stroke.points().map(point => point.width).max() else panic("a stroke has a point")
}

fn distance(a: Point<Place>, b: Point<Place>) -> F64 { (a.x - b.x).hypot(a.y - b.y) }

// Lists a stroke's first and last points, and the points nearby whose ink hides theirs.
fn ends_and_caps(stroke: Traced) -> List<Point<Place>> {
  [copy stroke.points(), stroke.points().reversed()].flat_map(inward => {
    var cap = inward[0]
    for point in inward {
      if distance(point, inward[0]) > greatest_width(stroke) { break }
      if distance(point, cap) + cap.width / 2.0 < point.width / 2.0 { cap = point }
    }

    [inward[0], cap].list()
  })
}

fn segments(stroke: Traced) -> List<(Point<Place>, Point<Place>)> {
  points = stroke.points()
  List
    .filled_by(points.size - 1, index => (points[index], points[index + 1]))
    .filter(((a, b)) => a.x != b.x or a.y != b.y)
}

// Says which side of the line from a to b a point is on, and grows with its distance.
fn side(a: Point<Place>, b: Point<Place>, point: Point<Place>) -> F64 {
  (b.x - a.x) * (point.y - a.y) - (b.y - a.y) * (point.x - a.x)
}

fn is_real_loop(stroke: Traced, a: F64, b: F64) -> Bool {
  widest = greatest_width(stroke)
  (distance_to(stroke, a) - distance_to(stroke, b)).abs() > 2.0 * widest + 1e-9
    and size_between(stroke, a, b) > widest
}

// Lists a stroke's ends and crossings, in order.
fn stops(stroke: Traced, strokes: [Traced]) -> List<F64> {
  var found: List<F64> = [0.0, F64(stroke.points().size - 1)]
  for other in strokes {
    for (here, there) in meetings(stroke, other) {
      if other.id != stroke.id or is_real_loop(stroke, here, there) { found.push(here) }
    }
  }

  found.sorted_by(position => position)
}

test "a trim takes just the stretches between crossings that a cut would bite into" (seed: Int) {
  expect_trimmed_to_crossings(scene(seed, is_on_grid: false))
}

test "a trim does the same where pens paused" (seed: Int) {
  expect_trimmed_to_crossings(with_pauses(scene(seed, is_on_grid: false), seed))
}

fn expect_trimmed_to_crossings(page: Scene) {
  cut = erase(
    page.strokes,
    Eraser { mode: :cut, radius: page.radius, crumb_length: 0.0 },
    page.path,
  )
  trim =
    erase(page.strokes, Eraser { mode: :trim, radius: page.radius, crumb_length: 0.0 }, page.path)
  for stroke in page.strokes {
    ends = stops(stroke, page.strokes)
    for index in 1..ends.size {
      (start, end) = (ends[index - 1], ends[index])
      if end - start < doubt { continue }
      is_unbitten = stretches(cut.strokes, stroke.id).any(((a, b)) => a <= start and end <= b)
      overlap =
        stretches(trim.strokes, stroke.id).sum(((a, b)) => max(min(b, end) - max(a, start), 0.0))
      expect overlap.is_near(if is_unbitten { end - start } else { 0.0 }, 1e-9)
    }
  }
}
