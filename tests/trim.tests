import eraser { Eraser, erase }
import ./drawing { Line, described, line, point }
import ./erasers { left, trim }

fn rail() -> Line { line("rail", [(0.0, 0.0), (100.0, 0.0)]) }

fn post(x: F64) -> Line { line("post", [(x, -20.0), (x, 20.0)]) }

test "a tap trims back to the nearest crossing on each side" {
  page = [rail(), post(80.0), post(10.0), post(60.0), post(30.0)]
  erasure = erase(page, trim, [(45.0, 0.0)])
  expect described(erasure.strokes[..2]) == "rail 0,0 30,0; rail 60,0 100,0"
  expect described(erasure.strokes[2..]) == described(page[1..])
  expect erasure.redraw?.min_x == 29.0 and erasure.redraw?.max_x == 61.0
}

test "with no crossing on a side, the stroke goes to its end" {
  expect left([rail(), post(70.0)], [(90.0, 0.0)]) == "rail 0,0 70,0"
  expect left([rail(), post(70.0)], [(10.0, 0.0)]) == "rail 70,0 100,0"
  expect left([rail()], [(50.0, 0.0)]) == ""
}

test "a swipe over a crossing trims both sides of it" {
  page = [rail(), post(20.0), post(50.0), post(80.0)]
  expect left(page, [(40.0, 0.0), (60.0, 0.0)]) == "rail 0,0 20,0; rail 80,0 100,0"
}

test "an eraser that only rests against a crossing doesn't trim past it" {
  for step in 100..900 {
    x = F64(step) / 10.0
    expect left([rail(), post(x)], [(x + 3.0, 0.0)]) == "rail 0,0 {x},0"
    expect left([rail(), post(x)], [(x - 3.0, 0.0)]) == "rail {x},0 100,0"
  }
}

test "a crossing that's just inside the touch is passed, even on a very long segment" {
  page = [line("rail", [(-1e6, 0.0), (1e6, 0.0)]), post(-50.0), post(0.0), post(50.0)]
  expect left(page, [(each(-2.9, 2.9), 0.0)]) == "rail -1000000,0 -50,0; rail 50,0 1000000,0"
}

test "a locked stroke stops a trim, and isn't trimmed" {
  page = [rail(), line("ruler", [(70.0, -20.0), (70.0, 20.0)], is_locked: true)]
  erasure = erase(page, trim, [(90.0, 0.0), (70.0, 10.0)])
  expect described(erasure.strokes) == "rail 0,0 70,0; ruler 70,-20 70,20"
}

test "one swipe tidies both overshoots of a corner, in either order" {
  page = [rail(), line("wall", [(80.0, -20.0), (80.0, 90.0)])]
  var path: List<(F64, F64)> = [(95.0, 0.0), (80.0, -15.0)]
  if each(true, false) { path.reverse() }
  expect described(erase(page, trim, path).strokes) == "rail 0,0 80,0; wall 80,0 80,90"
}

test "a stroke that the same swipe removes still stops it" {
  page = [rail(), post(70.0)]
  path: List<(F64, F64)> = [(70.0, 10.0), (60.0, 10.0), (60.0, -10.0), (70.0, -10.0)]
  expect described(erase(page, trim, path).strokes) == "rail 70,0 100,0"
}

test "a stroke's own loop is trimmed off" {
  looped = line("e", [(0.0, 0.0), (60.0, 0.0), (60.0, 30.0), (40.0, 30.0), (40.0, -30.0)])
  expect left([looped], [(50.0, 30.0)]) == "e 0,0 40,0; e 40,0 40,-30"
}

test "corners, repeated points and tiny loops aren't crossings" {
  bent = line(
    "a",
    [(0.0, 0.0), (30.0, 0.0), (30.0, 0.0), (31.3, 29.1), (77.7, 3.1)],
    width: each(0.0, 2.0),
  )
  expect left([bent], [(5.0, 0.0)]) == ""

  jittery = line("a", [(0.0, 0.0), (50.5, 0.0), (50.0, 0.5), (50.0, -0.5), (100.0, 0.0)])
  expect left([jittery], [(5.0, 0.0)]) == ""
}

test "a crossing at a point of both strokes counts" {
  page = [
    line("a", [(0.1, 0.7), (50.3, 10.1), (100.0, 0.0)]),
    line("b", [(41.0, -20.0), (50.3, 10.1), (47.0, 40.0)]),
  ]

  expect left(page, [(100.0, 0.0)]) == "a 0.1,0.7 50.3,10.1"
}

test "a stroke that runs along another doesn't cross it" {
  page = [
    line("a", [(10.1, 30.3), (20.3, 60.9), (30.7, 92.1)]),
    line("b", [(0.0, 0.0), (15.1, 45.3), (25.7, 77.1), (40.0, 120.0)], is_locked: true),
  ]

  expect left(page, [(10.1, 30.3)]) == ""
}

test "trimming a piece that ends on a crossing leaves no sliver" {
  tool = Eraser { ..trim, crumb_length: 0.0 }
  for step in 0..100 {
    slanted = line("b", [(40.0 + F64(step) / 7.0, -20.0), (53.3, 21.7)])
    once = erase([rail(), slanted], tool, [(90.0, 0.0)]).strokes
    expect left(once, [(10.0, 0.0)], tool) == ""
  }
}

test "the stem of a T stops a trim if its ink reaches the bar" {
  stem = line("stem", each([(70.0, 30.0), (70.0, 1.9)].list(), [(70.0, 1.9), (70.0, 30.0)].list()))
  expect left([rail(), stem], [(90.0, 0.0)]) == "rail 0,0 70,0"
  expect left([rail(), line("stem", [(70.0, 30.0), (70.0, 2.1)])], [(90.0, 0.0)]) == ""
}

test "a bend that only touches, as in a K, doesn't stop a trim" {
  arms = line("arms", [(50.0, 30.0), (70.0, 0.5), (90.0, 30.0)])
  expect left([rail(), arms], [(90.0, 0.0)]) == ""
}

test "a stem stops a trim at its nearest spot, however dense the bar's points are" {
  bar = line("bar", List.filled_by(401, step => (F64(step / 2) / 2.0, 0.0)))
  pieces = erase([bar, line("stem", [(70.2, 30.0), (70.2, 0.5)])], trim, [(90.0, 0.0)]).strokes
  expect pieces[0].points().last()?.x.round_to(6) == 70.2
}

test "a stem stops a trim even if its pen thinned to nothing as it was lifted" {
  stem = Line.new("stem", [point(70.0, 30.0), point(70.0, 1.5), point(70.0, 1.5, width: 0.0)])
  expect left([rail(), stem], [(90.0, 0.0)]) == "rail 0,0 70,0"
}

test "a dot stops a trim even if it's only wide between its first and last points" {
  dot = Line.new("dot", [0.5, 4.0, 0.5].map(width => point(70.0, 2.0, width)))
  expect left([rail(), dot], [(90.0, 0.0)]) == "rail 0,0 70,0"
}

test "a stem can rest on a blot, where the bar's pen paused and pressed harder" {
  blot = [2.0, 8.0, 2.0].map(width => point(70.0, 0.0, width))
  bar = Line.new("bar", [point(0.0, 0.0)].list() + blot + [point(100.0, 0.0)])
  expect left([bar, line("stem", [(70.0, 30.0), (70.0, 3.0)])], [(90.0, 0.0)])
    == "bar 0,0 70,0 70,0 70,0"
}

test "a stem can rest on the outside of a corner" {
  roof = line("roof", [(0.0, 0.0), (50.0, 50.0), (50.0, 50.0), (100.0, 0.0)])
  expect left([roof, line("mast", [(50.0, 90.0), (50.0, 51.0)])], [(0.0, 0.0)])
    == "roof 50,50 50,50 100,0"
}

test "a stroke's end can rest on the stroke itself, as in a 6" {
  six = line("6", [(0.0, 0.0), (0.0, 60.0), (30.0, 60.0), (30.0, 30.0), (1.5, 30.0)])
  expect left([six], [(0.0, 0.0)]) == "6 0,30 0,60 30,60 30,30 1.5,30"
}

test "a corner can be tidied in two gestures, even after a save that rounds its points" {
  wall = line("wall", [(80.0, -20.0), (83.0, 90.0)])
  once = erase([wall, rail()], trim, [(95.0, 0.0)]).strokes
  saved = once.map(piece => line(piece.id, piece.points().map(at => (at.x.floor(), at.y.floor()))))
  [piece, _] = erase(saved, trim, [(80.0, -15.0)]).strokes else panic("both strokes are left")
  expect piece.points()[0].y.abs() < 0.1
}

test "a corner of hairlines can be tidied in two gestures" {
  for step in 0..100 {
    wall = line("wall", [(70.0 + F64(step) / 7.0, -20.0), (83.3, 90.1)], width: 0.0)
    thin = line("rail", [(0.0, 0.0), (100.0, 0.0)], width: 0.0)
    once = erase([wall, thin], trim, [(95.0, 0.0)]).strokes
    [piece, _] =
      erase(once, trim, [(wall.points()[0].x, -20.0)]).strokes else panic("both are left")
    expect piece.points()[0].y.abs() < 1e-9
  }
}

test "a slanted hairline that was trimmed at an upright one still stops it" {
  for step in 0..200 {
    x = 70.0 + F64(step) / 17.0
    wall = line("wall", List.filled_by(1001, n => (x, F64(n) * 0.11 - 20.0)), width: 0.0)
    thin = line("rail", [(0.3, 0.1), (100.7, 3.3)], width: 0.0)
    once = erase([wall, thin], trim, [(99.0, 3.0)]).strokes
    expect erase(once, trim, [(x, -20.0)]).strokes.map(piece => piece.id) == ["wall", "rail"]
  }
}

test "a very long hairline that was trimmed at a short one still stops it" {
  for step in 0..100 {
    wall = line("wall", [(70.0 + F64(step) / 7.0, -20.0), (83.3, 90.1)], width: 0.0)
    thin = line("rail", [(-1e10, -3.3e8), (100.7, 3.3)], width: 0.0)
    once = erase([wall, thin], trim, [(99.0, 3.0)]).strokes
    end = wall.points()[0]
    expect erase(once, trim, [(end.x, end.y)]).strokes.map(piece => piece.id) == ["wall", "rail"]
  }
}
