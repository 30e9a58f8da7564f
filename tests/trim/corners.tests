// Checks that an end which one trim left at a crossing still stops the next, despite rounding.
import eraser { Eraser, erase }
import random { Rng }
import ../drawing { Line, ends_of, line, point, rail }
import ../erasers { left, trim }

test "trimming a piece that ends on a crossing leaves no sliver" {
  tool = Eraser { ..trim, crumb_length: 0.0 }
  for step in 0..100 {
    slanted = line("b", [(40.0 + F64(step) / 7.0, -20.0), (53.3, 21.7)])
    once = erase([rail(), slanted], tool, [(90.0, 0.0)]).strokes
    expect left(once, [(10.0, 0.0)], tool) == ""
  }
}

test "a corner can be tidied in two gestures, even after a save that rounds its points" {
  wall = line("wall", [(80.0, -20.0), (83.0, 90.0)])
  once = erase([wall, rail()], trim, [(95.0, 0.0)]).strokes
  saved = once.map(piece => line(piece.id, piece.points().map(at => (at.x.floor(), at.y.floor()))))
  [piece, _] = erase(saved, trim, [(80.0, -15.0)]).strokes else panic("both strokes are left")
  expect piece.points()[0].y.abs() < 0.1
}

test "a corner of hairlines can be tidied in two gestures" {
  for step in 0..100 {
    wall = line("wall", [(70.0 + F64(step) / 7.0, -20.0), (83.3, 90.1)], width: 0.0)
    thin = line("rail", [(0.0, 0.0), (100.0, 0.0)], width: 0.0)
    once = erase([wall, thin], trim, [(95.0, 0.0)]).strokes
    [piece, _] =
      erase(once, trim, [(wall.points()[0].x, -20.0)]).strokes else panic("both are left")
    expect piece.points()[0].y.abs() < 1e-9
  }
}

test "a slanted hairline that was trimmed at an upright one still stops it" {
  for step in 0..200 {
    x = 70.0 + F64(step) / 17.0
    wall = line("wall", List.filled_by(1001, n => (x, F64(n) * 0.11 - 20.0)), width: 0.0)
    thin = line("rail", [(0.3, 0.1), (100.7, 3.3)], width: 0.0)
    once = erase([wall, thin], trim, [(99.0, 3.0)]).strokes
    expect erase(once, trim, [(x, -20.0)]).strokes.map(piece => piece.id) == ["wall", "rail"]
  }
}

test "a very long hairline that was trimmed at a short one still stops it" {
  for step in 0..100 {
    wall = line("wall", [(70.0 + F64(step) / 7.0, -20.0), (83.3, 90.1)], width: 0.0)
    thin = line("rail", [(-1e10, -3.3e8), (100.7, 3.3)], width: 0.0)
    once = erase([wall, thin], trim, [(99.0, 3.0)]).strokes
    end = wall.points()[0]
    expect erase(once, trim, [(end.x, end.y)]).strokes.map(piece => piece.id) == ["wall", "rail"]
  }
}

// A straight line through a spot, which runs 20 or more to each side of it.
fn line_through(edit rng: Rng, id: Str, x: F64, y: F64, course: (F64, F64), width: F64) -> Line {
  (back, length) = (20.0 + 30.0 * rng.float(), 80.0 + 1000.0 * rng.float())
  steps = if rng.chance(0.5) { 1 } else { 1 + rng.below(2000) }
  var points = List.filled_by(steps + 1, step => {
    along = length * F64(step) / F64(steps) - back
    point(x + along * course.0, y + along * course.1, width)
  })

  if rng.chance(0.5) { points.reverse() }
  Line.new(id, points)
}

test "any corner can be tidied in two gestures, wherever it is" (seed: Int, is_hairline: Bool) {
  var rng = random.new(seed)
  (x, y) = (each(0.0, 70.0, 1e6, 9e11) * rng.float(), 70.0 * rng.float())
  (heading, turn) = (7.0 * rng.float(), 0.6 + 1.9 * rng.float())
  second = each((0.0, 1.0), (1.0, 0.0), (heading.cos(), heading.sin()))
  first_heading = second.1.atan2(second.0) + turn
  first = (first_heading.cos(), first_heading.sin())

  width = if is_hairline { 0.0 } else { 2.0 }
  var page = [
    line_through(edit rng, "first", x, y, first, width),
    line_through(edit rng, "second", x, y, second, width),
  ].list()
  for (dx, dy) in [first, second] {
    page = erase(page, trim, [(x - 15.0 * dx, y - 15.0 * dy)]).strokes
  }

  expect page.map(piece => piece.id) == ["first", "second"]
  for piece in page {
    expect ends_of(piece).any(at => (at.x - x).hypot(at.y - y) < 0.01)
  }
}
