// Compares trims on random pages with a slow model, which tries each segment against every other.
// It shares no geometry with the package.
import eraser { Eraser, Point, erase }
import ../model { doubt, gap, least_gap_between, point_at, size_between }
import ../scenes { Place, Scene, Traced, scene, stretches, with_pauses }

// The length of a stroke's line up to a position.
fn distance_to(stroke: Traced, position: F64) -> F64 {
  var distance = 0.0
  for point in stroke.points() {
    if point.data.position >= position { break }
    next = point_at(stroke, min(point.data.position + 1.0, position))
    distance += (next.x - point.x).hypot(next.y - point.y)
  }

  distance
}

// Lists the positions at which another stroke meets this one, each with its position on the other.
fn meetings(stroke: Traced, other: Traced) -> List<(F64, F64)> {
  var found = List<(F64, F64)>()
  for (a, b) in segments(stroke) {
    for (c, d) in segments(other) {
      (at_a, at_b, at_c, at_d) = (side(c, d, a), side(c, d, b), side(a, b, c), side(a, b, d))
      if at_a != at_b and at_a * at_b <= 0.0 and at_c * at_d <= 0.0 {
        found.push((a.data.position + at_a / (at_a - at_b), c.data.position + at_c / (at_c - at_d)))
      }
    }
  }

  for end in ends_and_caps(other) {
    for pass in passes(stroke, end) {
      is_own = other.id == stroke.id and pass.has(end)
      if is_own or not is_touching(stroke, pass, end) { continue }
      for spot in nearest_spots(stroke, pass, end) {
        found.push((spot.data.position, end.data.position))
      }
    }
  }

  found
}

// Splits a stroke at each point that's too far from an end, which then belongs to both parts. No
// pass runs through such a point, and a straight line can't leave a circle and come back.
fn passes(stroke: Traced, end: Point<Place>) -> List<List<Point<Place>>> {
  var found = List<List<Point<Place>>>(), pass = List<Point<Place>>()
  for point in stroke.points() {
    pass.push(point)
    if distance(point, end) > greatest_width(stroke) + end.width {
      found.push(pass)
      pass = [point]
    }
  }

  found + [pass]
}

fn is_touching(stroke: Traced, pass: [Point<Place>], end: Point<Place>) -> Bool {
  tap = Scene { strokes: [], path: [(end.x, end.y)], radius: end.width / 2.0 }
  nearest_spots(stroke, pass, end).any(spot => gap(spot, tap) <= 1e-12) or pass[1..].any(point => {
    least_gap_between(stroke, point.data.position - 1.0, point.data.position, tap) <= 1e-12
  })
}

fn nearest_spots(stroke: Traced, pass: [Point<Place>], end: Point<Place>) -> List<Point<Place>> {
  var found = copy pass
  for index in 1..pass.size {
    // The squared distance to the end is a parabola, with these slopes at a and b.
    (a, b) = (pass[index - 1], pass[index])
    at_a = (a.x - end.x) * (b.x - a.x) + (a.y - end.y) * (b.y - a.y)
    at_b = (b.x - end.x) * (b.x - a.x) + (b.y - end.y) * (b.y - a.y)
    if at_a < 0.0 < at_b {
      found.push(point_at(stroke, a.data.position + at_a / (at_a - at_b)))
    }
  }

  least = found.map(spot => distance(spot, end)).min() else panic("a pass has a point")
  found.filter(spot => distance(spot, end) <= least + 1e-13)
}

fn greatest_width(stroke: Traced) -> F64 {
  stroke.points().map(point => point.width).max() else panic("a stroke has a point")
}

fn distance(a: Point<Place>, b: Point<Place>) -> F64 { (a.x - b.x).hypot(a.y - b.y) }

// Lists a stroke's first and last points, and the points nearby whose ink hides theirs.
fn ends_and_caps(stroke: Traced) -> List<Point<Place>> {
  [copy stroke.points(), stroke.points().reversed()].flat_map(inward => {
    var cap = inward[0]
    for point in inward {
      if distance(point, inward[0]) > greatest_width(stroke) { break }
      if distance(point, cap) + cap.width / 2.0 < point.width / 2.0 { cap = point }
    }

    [inward[0], cap].list()
  })
}

fn segments(stroke: Traced) -> List<(Point<Place>, Point<Place>)> {
  points = stroke.points()
  List
    .filled_by(points.size - 1, index => (points[index], points[index + 1]))
    .filter(((a, b)) => a.x != b.x or a.y != b.y)
}

// Says which side of the line from a to b a point is on, and grows with its distance.
fn side(a: Point<Place>, b: Point<Place>, point: Point<Place>) -> F64 {
  (b.x - a.x) * (point.y - a.y) - (b.y - a.y) * (point.x - a.x)
}

fn is_real_loop(stroke: Traced, a: F64, b: F64) -> Bool {
  widest = greatest_width(stroke)
  (distance_to(stroke, a) - distance_to(stroke, b)).abs() > 2.0 * widest + 1e-9
    and size_between(stroke, a, b) > widest
}

// Lists a stroke's ends and crossings, in order.
fn stops(stroke: Traced, strokes: [Traced]) -> List<F64> {
  var found: List<F64> = [0.0, F64(stroke.points().size - 1)]
  for other in strokes {
    for (here, there) in meetings(stroke, other) {
      if other.id != stroke.id or is_real_loop(stroke, here, there) { found.push(here) }
    }
  }

  found.sorted_by(position => position)
}

test "a trim takes just the stretches between crossings that a cut would bite into" (seed: Int) {
  expect_trimmed_to_crossings(scene(seed, is_on_grid: false))
}

test "a trim does the same where pens paused" (seed: Int) {
  expect_trimmed_to_crossings(with_pauses(scene(seed, is_on_grid: false), seed))
}

fn expect_trimmed_to_crossings(page: Scene) {
  cut = erase(
    page.strokes,
    Eraser { mode: :cut, radius: page.radius, crumb_length: 0.0 },
    page.path,
  )
  trim =
    erase(page.strokes, Eraser { mode: :trim, radius: page.radius, crumb_length: 0.0 }, page.path)
  for stroke in page.strokes {
    ends = stops(stroke, page.strokes)
    for index in 1..ends.size {
      (start, end) = (ends[index - 1], ends[index])
      if end - start < doubt { continue }
      is_unbitten = stretches(cut.strokes, stroke.id).any(((a, b)) => a <= start and end <= b)
      overlap =
        stretches(trim.strokes, stroke.id).sum(((a, b)) => max(min(b, end) - max(a, start), 0.0))
      expect overlap.is_near(if is_unbitten { end - start } else { 0.0 }, 1e-9)
    }
  }
}
