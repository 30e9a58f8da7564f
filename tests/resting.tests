// Checks that a trim stops where another stroke ends on this one, by the ink that a user sees.
import eraser { NoData, Point, erase }
import random { Rng }
import ./drawing { Line, ends_of, point }
import ./erasers { trim }

// A bar along the x axis from 0 to 100, whose pen pauses, swells and thins around the middle.
fn uneven_bar(edit rng: Rng) -> Line {
  var points: List<Point<NoData>> = [point(0.0, 0.0)], x = 30.0
  while x < 70.0 {
    points.push(point(x, 0.0, width: if rng.chance(0.2) { 10.0 * rng.float() } else { 2.0 }))
    if rng.chance(0.6) { x += 3.0 * rng.float() }
  }

  points.push(point(100.0, 0.0))
  Line.new("bar", points)
}

// Returns a few points whose ink is all hidden under another point's.
fn hidden_under(edit rng: Rng, cap: Point<NoData>) -> List<Point<NoData>> {
  List.filled_by(rng.below(4), _ => {
    (width, heading) = (0.99 * cap.width * rng.float(), 7.0 * rng.float())
    shift = if rng.chance(0.5) { 0.0 } else { 0.99 * rng.float() * (cap.width - width) / 2.0 }
    point(cap.x + shift * heading.cos(), cap.y + shift * heading.sin(), width)
  })
}

// How far a point's ink is from the middle part of the bar's, to within 0.02.
fn gap(bar: Line, cap: Point<NoData>) -> F64 {
  var least = F64.infinity()
  for index in 2..bar.points().size - 1 {
    (a, b) = (bar.points()[index - 1], bar.points()[index])
    for step in 0..=200 {
      t = F64(step) / 200.0
      (x, width) = (a.x + (b.x - a.x) * t, a.width + (b.width - a.width) * t)
      least = min(least, (cap.x - x).hypot(cap.y) - (cap.width + width) / 2.0)
    }
  }

  least
}

test "a stem or a dot stops a trim just if its ink touches the bar's" (seed: Int, is_dot: Bool) {
  var rng = random.new(seed)
  bar = uneven_bar(edit rng)
  cap = point(45.0 + 10.0 * rng.float(), 8.0 * rng.float(), width: 0.1 + 5.0 * rng.float())
  var points = if is_dot { hidden_under(edit rng, cap) } else { [Point { ..cap, y: 40.0 }] }
  points.push(cap)
  points.append(hidden_under(edit rng, cap))
  if rng.chance(0.5) { points.reverse() }

  page = [bar, Line.new("stem", points)]
  erasure = erase(page, trim, [(each(0.0, 100.0), 0.0)])
  pieces = erasure.strokes.filter(piece => piece.id == "bar")
  if gap(bar, cap) > 0.05 { expect pieces.is_empty() }
  if gap(bar, cap) < -0.05 {
    expect pieces.size == 1
    expect ends_of(pieces[0]).any(at => (at.x - cap.x).abs() <= cap.width / 2.0)
  }
}

// A straight line through a spot, which runs 20 or more to each side of it.
fn line_through(edit rng: Rng, id: Str, x: F64, y: F64, course: (F64, F64), width: F64) -> Line {
  (back, length) = (20.0 + 30.0 * rng.float(), 80.0 + 1000.0 * rng.float())
  steps = if rng.chance(0.5) { 1 } else { 1 + rng.below(2000) }
  var points = List.filled_by(steps + 1, step => {
    along = length * F64(step) / F64(steps) - back
    point(x + along * course.0, y + along * course.1, width)
  })

  if rng.chance(0.5) { points.reverse() }
  Line.new(id, points)
}

test "any corner can be tidied in two gestures, wherever it is" (seed: Int, is_hairline: Bool) {
  var rng = random.new(seed)
  (x, y) = (each(0.0, 70.0, 1e6, 9e11) * rng.float(), 70.0 * rng.float())
  (heading, turn) = (7.0 * rng.float(), 0.6 + 1.9 * rng.float())
  second = each((0.0, 1.0), (1.0, 0.0), (heading.cos(), heading.sin()))
  first_heading = second.1.atan2(second.0) + turn
  first = (first_heading.cos(), first_heading.sin())

  width = if is_hairline { 0.0 } else { 2.0 }
  var page = [
    line_through(edit rng, "first", x, y, first, width),
    line_through(edit rng, "second", x, y, second, width),
  ].list()
  for (dx, dy) in [first, second] {
    page = erase(page, trim, [(x - 15.0 * dx, y - 15.0 * dy)]).strokes
  }

  expect page.map(piece => piece.id) == ["first", "second"]
  for piece in page {
    expect ends_of(piece).any(at => (at.x - x).hypot(at.y - y) < 0.01)
  }
}
