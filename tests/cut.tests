import eraser { Eraser, Point, PointData, Stroke, erase }
import ./drawing { Line, described, line, point }
import ./erasers { wide_cut }

fn rule() -> List<Line> { [line("a", [(0.0, 0.0), (100.0, 0.0)])] }

test "a swipe cuts between a stroke's points, and the new ends just clear the eraser" {
  erasure = erase(rule(), wide_cut, [(50.0, -1000.0), (50.0, 1000.0)])
  expect described(erasure.strokes) == "a 0,0 45,0; a 55,0 100,0"
  area = try erasure.redraw
  expect area.min_x.is_near(44.0, 1e-9) and area.max_x.is_near(56.0, 1e-9)
  expect area.min_y == -1.0 and area.max_y == 1.0
}

test "a cut at an end leaves one piece, and one along the stroke leaves none" {
  expect described(erase(rule(), wide_cut, [(0.0, 0.0)]).strokes) == "a 5,0 100,0"
  expect described(erase(rule(), wide_cut, [(100.0, 0.0)]).strokes) == "a 0,0 95,0"
  expect erase(rule(), wide_cut, [(100.0, 0.0), (0.0, 0.0)]).strokes.is_empty()
}

test "pieces keep the stroke's own points, and the redraw holds those that went" {
  peak = line("a", [(-50.0, 0.0), (-9.0, 0.0), (-2.0, 0.0), (0.0, 3.0), (2.0, 0.0), (50.0, 0.0)])
  erasure = erase([peak], wide_cut, [(0.0, 0.0)])
  expect described(erasure.strokes) == "a -50,0 -9,0 -5,0; a 5,0 50,0"
  expect erasure.redraw?.max_y == 4.0
}

test "a cut that lands on a point doesn't repeat it" {
  marks = line("a", [(0.0, 0.0), (11.0, 0.0), (16.0, 0.0), (21.0, 0.0), (32.0, 0.0)])
  expect described(erase([marks], wide_cut, [(16.0, 0.0)]).strokes) == "a 0,0 11,0; a 21,0 32,0"
}

test "pieces take their stroke's place in the drawing order, through several gestures" {
  page = [line("under", [(0.0, 90.0)]), rule()[0], line("over", [(0.0, -90.0)])]
  first = erase(page, wide_cut, [(70.0, 0.0)])
  second = erase(first.strokes, wide_cut, [(30.0, 0.0)])
  expect described(second.strokes)
    == "under 0,90; a 0,0 25,0; a 35,0 65,0; a 75,0 100,0; over 0,-90"

  var strokes = second.strokes
  second.change.undo(edit strokes)
  first.change.undo(edit strokes)
  expect described(strokes) == described(page)
}

test "a dot goes whole" {
  erasure = erase([line("dot", [(4.9, 0.0)])], wide_cut, [(0.0, 0.0)])
  expect erasure.strokes.is_empty() and erasure.redraw == line("dot", [(4.9, 0.0)]).bounds()
}

test "going over the same path again changes nothing, in any mode" {
  path: List<(F64, F64)> = [(13.7, -41.3), (58.1, 7.7), (71.9, -3.3)]
  once = erase(rule(), wide_cut, path)
  expect erase(once.strokes, Eraser { ..wide_cut, mode: each(:cut, :whole) }, path).change
    .is_empty()
}

data Stamp { ms: F64, tool: Text }

Stamp is PointData {
  fn blend(self, next: Stamp, t: F64) -> Stamp {
    Stamp { ms: @ms + (next.ms - @ms) * t, tool: @tool }
  }
}

test "a new end has the width, pressure and data that the stroke had there" {
  stroke = Stroke<Int, Stamp>.new(7, [
    Point { x: 0.0, y: 0.0, width: 0.0, pressure: 0.0, data: Stamp { ms: 0.0, tool: "nib" } },
    Point { x: 64.0, y: 0.0, width: 16.0, pressure: 1.0, data: Stamp { ms: 80.0, tool: "tip" } },
  ])

  // The ink's radius is x / 8, so the eraser reaches it from 16 to the end.
  [piece] =
    erase([stroke], wide_cut, [(22.0, 0.0), (99.0, 0.0)]).strokes else panic("one piece is left")
  expect piece.id == 7
    and piece.points() == [
      stroke.points()[0],
      Point { x: 16.0, y: 0.0, width: 4.0, pressure: 0.25, data: Stamp { ms: 20.0, tool: "nib" } },
    ]
}

test "the pieces of the largest stroke can be loaded again" {
  huge = Line.new("a", [point(-1e12, 1e12, pressure: -1e308), point(1e12, 1e12, pressure: 1e308)])
  pieces = erase([huge], wide_cut, [(0.0, -1e12), (0.0, 1e12)]).strokes
  expect pieces.size == 2 and pieces[0].points()[1].x.is_near(-5.0, 1e-3)
  for piece in pieces { expect Line.new(piece.id, piece.points()).is_same_as(piece) }
}
