import eraser {
  Eraser, Erasure, Gesture, InvalidEraser, InvalidView, Mode, NoData, Rect, StaleChange, erase,
  erase_in_view,
}
import ./bars { bars, part_of_bar }
import ./drawing { Line, are_same, described, line, point }
import ./erasers { cut, trim, whole }

const view = Rect { min_x: 10.0, min_y: 10.0, max_x: 60.0, max_y: 50.0 }

fn erased(tool: Eraser, path: [(F64, F64)], canvas: Rect = view) -> Erasure<Text, NoData> {
  erase_in_view(bars([1, 2, 3]), tool, canvas, path)
}

fn start(tool: Eraser, canvas: Rect = view) -> Gesture<Text, NoData> {
  Gesture<Text, NoData>.in_view(bars([1, 2, 3]), tool, canvas)
}

// Lists what's left of bar n, as the x of each piece's ends.
fn left_of(n: Int, erasure: Erasure<Text, NoData>) -> List<(F64, F64)> {
  erasure.strokes.filter(piece => piece.id == "{n}").map(piece => {
    (piece.points()[0].x.round_to(6), piece.points()[1].x.round_to(6))
  })
}

fn is_area(area: Rect?, xs: (F64, F64), ys: (F64, F64)) -> Bool {
  area is some(found)
    and (found.min_x.round_to(6), found.max_x.round_to(6)) == xs
    and (found.min_y.round_to(6), found.max_y.round_to(6)) == ys
}

test "a swipe inside the view cuts as usual, even if the view has no width" {
  canvas = each(view, Rect { ..view, min_x: 30.0, max_x: 30.0 })
  erasure = erased(cut, [(30.0, 15.0), (30.0, 45.0)], canvas)
  expect described(erasure.strokes)
    == "1 0,20 27,20; 1 33,20 100,20; 2 0,40 27,40; 2 33,40 100,40; 3 0,60 100,60"
  expect is_area(erasure.redraw, (26.0, 34.0), (19.0, 41.0))
}

test "a tap or a swipe outside the view erases nothing" {
  tool = Eraser { mode: each(Mode.all), radius: 2.0 }
  swipe: List<(F64, F64)> = [(80.0, 10.0), (80.0, 70.0), (20.0, 70.0)]
  expect erase(bars([1, 2, 3]), tool, swipe).change.replacements.size == 3

  var gesture = start(tool)
  for (x, y) in each([(80.0, 20.0)].list(), swipe) { expect gesture.move_to(x, y) is none }
  erasure = gesture.finish()
  expect erasure.change.is_empty() and erasure.redraw is none
  expect described(erasure.strokes) == described(bars([1, 2, 3]))
}

test "on the edge the whole disc erases, and just past it none does" {
  erasure = erased(cut, [(60.0, 20.0)])
  expect left_of(1, erasure) == [(0.0, 57.0), (63.0, 100.0)]
  expect is_area(erasure.redraw, (56.0, 64.0), (19.0, 21.0))
  expect erased(cut, [(60.5, 20.0)]).change.is_empty()
}

test "a whole stroke goes, though it runs out of the view" {
  erasure = erased(whole, [(30.0, 40.0)])
  var page = copy erasure.strokes
  expect described(page) == described(bars([1, 3]))
  expect is_area(erasure.redraw, (-1.0, 101.0), (39.0, 41.0))
  erasure.change.undo(edit page)
  expect described(page) == described(bars([1, 2, 3]))
}

test "a trim runs out of the view, and stops at a crossing there" {
  post = line("9", [(80.0, 0.0), (80.0, 30.0)])
  erasure = erase_in_view(bars([1, 2, 3]) + [post], trim, view, [(30.0, 20.0)])
  expect described(erasure.strokes)
    == described([part_of_bar(1, 80.0, 100.0)] + bars([2, 3]) + [post])
}

test "a trim of two tapered copies runs out of the view, and a fitted undo brings both back" {
  taper = [point(0.0, 0.0, width: 2.0, pressure: 0.0), point(100.0, 0.0, width: 6.0, pressure: 1.0)]
  post = line("3", [(75.0, -20.0), (75.0, 20.0)])
  page: List<Line> = [Line.new("1", taper), Line.new("2", taper), post]
  canvas = Rect { min_x: 0.0, min_y: -10.0, max_x: 40.0, max_y: 10.0 }
  erasure = erase_in_view(page, trim, canvas, [(20.0, -50.0), (20.0, 50.0)])
  tip = [point(75.0, 0.0, width: 5.0, pressure: 0.75), taper[1]]
  expect are_same(erasure.strokes, [Line.new("1", tip), Line.new("2", tip), post])
  expect erasure.redraw == Rect { min_x: -1.0, min_y: -2.5, max_x: 77.5, max_y: 2.5 }

  dot = line("9", [(20.0, 0.0)])
  var strokes = erasure.strokes + [dot]
  expect erasure.change.undo(edit strokes) fails StaleChange {}
  fit = erasure.change.reversed().fit_to(strokes)
  expect fit.skipped.is_empty() and fit.change.redraw == erasure.redraw
  fit.change.apply(edit strokes)
  expect are_same(strokes, page + [dot])
}

test "a swipe erases up to where it leaves and from where it returns, as one change" {
  var gesture = start(cut)
  _ = gesture.move_to(30.0, 20.0)
  expect is_area(gesture.move_to(90.0, 20.0), (32.0, 64.0), (19.0, 21.0))
  expect gesture.move_to(90.0, 40.0) is none
  expect is_area(gesture.move_to(50.0, 40.0), (46.0, 64.0), (39.0, 41.0))

  erasure = gesture.finish()
  expect left_of(1, erasure) == [(0.0, 27.0), (63.0, 100.0)]
  expect left_of(2, erasure) == [(0.0, 47.0), (63.0, 100.0)]
  var page = erasure.strokes
  erasure.change.undo(edit page)
  expect described(page) == described(bars([1, 2, 3]))
}

test "a fast swipe erases across the view, with no sample inside it" {
  reach = each(90.0, 1e12)
  expect left_of(1, erased(cut, [(-reach, 20.0), (reach, 20.0)])) == [(0.0, 7.0), (63.0, 100.0)]
}

test "a swipe across a view with no width erases as a tap there would" {
  slit = Rect { ..view, min_x: 30.0, max_x: 30.0 }
  expect left_of(1, erased(cut, [(0.0, 5.0), (70.0, 40.0)], slit)) == [(0.0, 27.0), (33.0, 100.0)]
}

test "a view that's inside out or out of range is refused, after the rest of the eraser" {
  bad = each(F64.nan(), F64.infinity(), 2e12)
  canvas = each(
    Rect { ..view, min_x: 60.0, max_x: 10.0 },
    Rect { ..view, min_y: 50.0, max_y: 10.0 },
    Rect { ..view, min_x: -bad },
    Rect { ..view, min_y: -bad },
    Rect { ..view, max_x: bad },
    Rect { ..view, max_y: bad },
  )

  expect start(cut, canvas) fails InvalidView {}
  expect erased(cut, [(2e12, 20.0)], canvas) fails InvalidView {}
  expect start(Eraser { ..cut, radius: 0.0 }, canvas) fails InvalidEraser.radius
  expect start(Eraser { ..cut, crumb_length: -1.0 }, canvas) fails InvalidEraser.crumb_length
}

test "a bad position is still refused, and the gesture goes on from the last good one" {
  var gesture = start(cut)
  _ = gesture.move_to(80.0, 20.0)
  expect gesture.move_to(each(2e12, -2e12, F64.nan()), 20.0) fails :position
  expect gesture.finish().change.is_empty()
  _ = gesture.move_to(50.0, 20.0)
  expect left_of(1, gesture.finish()) == [(0.0, 47.0), (63.0, 100.0)]
}

// This wouldn't compile if a view had given `erase` another way to fail.
fn refusal_of(page: [Line], tool: Eraser) -> Str {
  _ = erase(page, tool, [(2e12, 20.0)]) catch refusal {
    return match refusal {
      :radius => "radius"
      :crumb_length => "crumb_length"
      :position => "position"
    }
  }

  "none"
}

test "a program that gives no view has no new refusal to handle" {
  expect refusal_of(bars([1]), cut) == "position"
}
