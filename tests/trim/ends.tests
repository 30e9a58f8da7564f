// Checks where another stroke's end, or a dot, stops a trim: once on each pass that touches it.
import eraser { NoData, Point, erase }
import random { Rng }
import ../drawing { Line, ends_of, line, point, rail }
import ../erasers { left, tapped, trim }

test "the stem of a T stops a trim if its ink reaches the bar" {
  stem = line("stem", each([(70.0, 30.0), (70.0, 1.9)].list(), [(70.0, 1.9), (70.0, 30.0)].list()))
  expect left([rail(), stem], [(90.0, 0.0)]) == "rail 0,0 70,0"
  expect left([rail(), line("stem", [(70.0, 30.0), (70.0, 2.1)])], [(90.0, 0.0)]) == ""
}

test "a stem stops a trim at its nearest spot, however dense the bar's points are" {
  bar = line("bar", List.filled_by(401, step => (F64(step / 2) / 2.0, 0.0)))
  pieces = erase([bar, line("stem", [(70.2, 30.0), (70.2, 0.5)])], trim, [(90.0, 0.0)]).strokes
  expect pieces[0].points().last()?.x.round_to(6) == 70.2
}

test "a stem stops a trim even if its pen thinned to nothing as it was lifted" {
  stem = Line.new("stem", [point(70.0, 30.0), point(70.0, 1.5), point(70.0, 1.5, width: 0.0)])
  expect left([rail(), stem], [(90.0, 0.0)]) == "rail 0,0 70,0"
}

test "a dot stops a trim even if it's only wide between its first and last points" {
  dot = Line.new("dot", [0.5, 4.0, 0.5].map(width => point(70.0, 2.0, width)))
  expect left([rail(), dot], [(90.0, 0.0)]) == "rail 0,0 70,0"
}

test "a stem can rest on a blot, where the bar's pen paused and pressed harder" {
  blot = [2.0, 8.0, 2.0].map(width => point(70.0, 0.0, width))
  bar = Line.new("bar", [point(0.0, 0.0)].list() + blot + [point(100.0, 0.0)])
  expect left([bar, line("stem", [(70.0, 30.0), (70.0, 3.0)])], [(90.0, 0.0)])
    == "bar 0,0 70,0 70,0 70,0"
}

test "a stem can rest on the outside of a corner" {
  roof = line("roof", [(0.0, 0.0), (50.0, 50.0), (50.0, 50.0), (100.0, 0.0)])
  expect left([roof, line("mast", [(50.0, 90.0), (50.0, 51.0)])], [(0.0, 0.0)])
    == "roof 50,50 50,50 100,0"
}

// A bar along the x axis from 0 to 100, whose pen pauses, swells and thins around the middle.
fn uneven_bar(edit rng: Rng) -> Line {
  var points: List<Point<NoData>> = [point(0.0, 0.0)], x = 30.0
  while x < 70.0 {
    points.push(point(x, 0.0, width: if rng.chance(0.2) { 10.0 * rng.float() } else { 2.0 }))
    if rng.chance(0.6) { x += 3.0 * rng.float() }
  }

  points.push(point(100.0, 0.0))
  Line.new("bar", points)
}

// Returns a few points whose ink is all hidden under another point's.
fn hidden_under(edit rng: Rng, cap: Point<NoData>) -> List<Point<NoData>> {
  List.filled_by(rng.below(4), _ => {
    (width, heading) = (0.99 * cap.width * rng.float(), 7.0 * rng.float())
    shift = if rng.chance(0.5) { 0.0 } else { 0.99 * rng.float() * (cap.width - width) / 2.0 }
    point(cap.x + shift * heading.cos(), cap.y + shift * heading.sin(), width)
  })
}

// How far a point's ink is from the middle part of the bar's, to within 0.02.
fn gap(bar: Line, cap: Point<NoData>) -> F64 {
  var least = F64.infinity()
  for index in 2..bar.points().size - 1 {
    (a, b) = (bar.points()[index - 1], bar.points()[index])
    for step in 0..=200 {
      t = F64(step) / 200.0
      (x, width) = (a.x + (b.x - a.x) * t, a.width + (b.width - a.width) * t)
      least = min(least, (cap.x - x).hypot(cap.y) - (cap.width + width) / 2.0)
    }
  }

  least
}

test "a stem or a dot stops a trim just if its ink touches the bar's" (seed: Int, is_dot: Bool) {
  var rng = random.new(seed)
  bar = uneven_bar(edit rng)
  cap = point(45.0 + 10.0 * rng.float(), 8.0 * rng.float(), width: 0.1 + 5.0 * rng.float())
  var points = if is_dot { hidden_under(edit rng, cap) } else { [Point { ..cap, y: 40.0 }] }
  points.push(cap)
  points.append(hidden_under(edit rng, cap))
  if rng.chance(0.5) { points.reverse() }

  page = [bar, Line.new("stem", points)]
  erasure = erase(page, trim, [(each(0.0, 100.0), 0.0)])
  pieces = erasure.strokes.filter(piece => piece.id == "bar")
  if gap(bar, cap) > 0.05 { expect pieces.is_empty() }
  if gap(bar, cap) < -0.05 {
    expect pieces.size == 1
    expect ends_of(pieces[0]).any(at => (at.x - cap.x).abs() <= cap.width / 2.0)
  }
}

test "a trim runs past a step in a bar, and stops at the stem of a T" {
  bar = line("bar", [(0.0, 0.0), (91.0, 0.0), (91.0, 1.0), (200.0, 1.0)], width: 10.0)
  stem = line("stem", [(100.0, -50.0), (100.0, 1.0)], width: 10.0)
  expect tapped([bar, stem], 10.0, 0.0) == "bar 100,1 200,1; stem 100,-50 100,1"
  expect tapped([bar, stem], 190.0, 1.0) == "bar 0,0 91,0 91,1 100,1; stem 100,-50 100,1"
}

test "a trim stops at the spot nearest to a T's stem, however uneven the bar is" (seed: Int) {
  var rng = random.new(seed)
  (tremble, is_mouse) = (rng.float(), rng.chance(0.5))
  corners = List.filled_by(401, step => {
    y = 2.0 * tremble * rng.float()
    (F64(step) / 2.0 + tremble * rng.float(), if is_mouse { y.round() } else { y })
  })

  (x, y) = (90.0 + 20.0 * rng.float(), -15.0 * rng.float())
  page = [line("bar", corners, width: 20.0), line("stem", [(x, -90.0), (x, y)], width: 20.0)]
  tap = each(10.0, 190.0)
  [piece, _] = erase(page, trim, [(tap, 0.0)]).strokes else panic("both strokes are left")
  end = ends_of(piece)[if tap < x { 0 } else { 1 }]
  for index in 1..corners.size {
    ((x1, y1), (x2, y2)) = (corners[index - 1], corners[index])
    for t in [0.0, 0.25, 0.5, 0.75] {
      distance = (x1 + t * (x2 - x1) - x).hypot(y1 + t * (y2 - y1) - y)
      expect (end.x - x).hypot(end.y - y) <= distance + 1e-9
    }
  }
}

// Its bend is the given way to the right of x = 50.
fn hairpin(reach: F64) -> Line {
  line("a", [(0.0, 0.0), (50.0 + reach, 0.0), (50.0 + reach, 3.0), (0.0, 3.0)])
}

test "a dot stops a trim on each pass that touches it" {
  page = [hairpin(50.0), line("dot", [(50.0, 1.25)])]
  expect tapped(page, 100.0, 1.5) == "a 0,0 50,0; a 50,3 0,3; dot 50,1.25"
}

test "a pass goes on while it's no further than the two widths" {
  dot = line("dot", [(50.0, 1.0)])
  within = line("a", [(0.0, 0.0), (52.0, 0.0), (54.0, 1.0), (52.0, 2.5), (0.0, 2.5)])
  beyond = line("a", [(0.0, 0.0), (52.0, 0.0), (54.001, 1.0), (52.0, 2.5), (0.0, 2.5)])
  expect tapped([within, dot], 0.0, 4.5) == "a 0,0 50,0; dot 50,1"
  expect tapped([beyond, dot], 0.0, 4.5) == "a 0,0 52,0 54.001,1 52,2.5 50,2.5; dot 50,1"
}

test "each of a pass's equally near spots stops a trim" {
  page = [hairpin(2.0), line("dot", [(50.0, 1.5)])]
  expect tapped(page, 0.0, -2.0) == "a 50,0 52,0 52,3 0,3; dot 50,1.5"
  expect tapped(page, 0.0, 5.0) == "a 0,0 52,0 52,3 50,3; dot 50,1.5"
}
