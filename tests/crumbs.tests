import eraser { Eraser, Mode, erase }
import ./drawing { Line, are_same, described, ends_of, line, paused_line, point }
import ./erasers { cut, wide_cut }
import ./model { size_between }
import ./scenes { scene, with_pauses }

fn rule() -> List<Line> { [line("a", [(0.0, 0.0), (64.0, 0.0)])] }

test "by default, a crumb is no longer than half of the stroke's width" {
  expect described(erase(rule(), wide_cut, [(6.0, 0.0)]).strokes) == "a 11,0 64,0"
  expect described(erase(rule(), wide_cut, [(6.1, 0.0)]).strokes) == "a 0,0 1.1,0; a 11.1,0 64,0"
}

test "the default goes by the stroke's greatest width, wherever that is" {
  var points = [0.0, 10.0, 40.0, 60.0, 90.0, 100.0].map(x => point(x, 0.0))
  points[each(0, 2, 3)].width = 8.0
  page = [Line.new("a", points)]
  expect erase(page, wide_cut, [(91.1, 0.0)]).strokes.size == 1
  expect erase(page, wide_cut, [(90.9, 0.0)]).strokes.size == 2

  points.reverse()
  backward = [Line.new("a", points)]
  expect erase(backward, wide_cut, [(91.1, 0.0)]).strokes.size == 1
  expect erase(backward, wide_cut, [(90.9, 0.0)]).strokes.size == 2
}

test "a fine cut takes all of a short, wide stroke if both halves are crumbs" {
  page = [line("a", [(0.0, 0.0), (60.0, 0.0)], width: 30.0)]
  fine = Eraser { ..cut, radius: 0.5 }
  expect erase(page, fine, [(30.0, 0.0)]).strokes.is_empty()
  expect described(erase(page, Eraser { ..fine, crumb_length: 0.0 }, [(30.0, 0.0)]).strokes)
    == "a 0,0 14.5,0; a 45.5,0 60,0"
}

test "a crumb between two cuts goes too" {
  there_and_back: List<(F64, F64)> = [(20.0, 0.0), (20.0, 50.0), (30.5, 50.0), (30.5, 0.0)]
  expect described(erase(rule(), wide_cut, there_and_back).strokes) == "a 0,0 15,0; a 35.5,0 64,0"
}

test "the caller can say how long a crumb is, and the redraw holds it" {
  erasure = erase(rule(), Eraser { ..wide_cut, crumb_length: 20.0 }, [(24.0, 0.0)])
  expect described(erasure.strokes) == "a 29,0 64,0" and erasure.redraw?.min_x == -1.0

  keep_all = Eraser { ..wide_cut, crumb_length: 0.0 }
  expect described(erase(rule(), keep_all, [(5.1, 0.0)]).strokes) == "a 0,0 0.1,0; a 10.1,0 64,0"
}

test "a piece is measured by the ground that it covers, and not from end to end or along its line" {
  hook = line("a", [(0.0, 0.0), (0.0, 9.0), (0.5, 0.0), (64.0, 0.0)])
  pieces = erase([hook], Eraser { ..wide_cut, crumb_length: 9.05 }, [(6.0, 0.0)]).strokes
  expect described(pieces) == "a 0,0 0,9 0.5,0 1,0; a 11,0 64,0"
  expect described(erase([hook], Eraser { ..wide_cut, crumb_length: 9.06 }, [(6.0, 0.0)]).strokes)
    == "a 11,0 64,0"
}

test "what a cut leaves of a pause is a crumb or not by its size" {
  swipe: List<(F64, F64)> = [(3.5, 0.0), (60.0, 0.0)]
  expect erase([paused_line()], cut, swipe).strokes.is_empty()
  expect erase([paused_line()], Eraser { ..cut, crumb_length: 0.6 }, swipe).strokes.is_empty()

  left = erase([paused_line()], Eraser { ..cut, crumb_length: 0.5 }, swipe).strokes
  expect left.size == 1 and described(left).ends_with(" 0,0.2 0,0 0.5,0")
}

test "a dot or a short stroke that wasn't touched is never a crumb" {
  page = rule() + [line("dot", [(36.0, 4.0)]), line("tick", [(28.0, 4.0), (28.1, 4.0)])]
  erasure = erase(page, Eraser { ..wide_cut, crumb_length: 5.0 }, [(32.0, 0.0)])
  expect described(erasure.strokes) == "a 0,0 27,0; a 37,0 64,0; dot 36,4; tick 28,4 28.1,4"
}

test "a crumb's length can't be negative" {
  expect erase(
    rule(),
    Eraser { ..wide_cut, crumb_length: each(-1.0, F64.nan()) },
    [],
  ) fails :crumb_length
}

test "a gesture drops exactly the small pieces of the strokes that it touched" (
  seed: Int,
  mode: Mode,
  given: u8?,
) {
  steady = scene(seed, is_on_grid: false)
  page = each(steady, with_pauses(steady, seed))
  tool = Eraser { mode, radius: page.radius, crumb_length: given.map(n => F64(n % 16)) }
  with_crumbs = erase(page.strokes, Eraser { ..tool, crumb_length: 0.0 }, page.path)
  wanted = with_crumbs.strokes.filter(piece => {
    original = page.strokes[piece.id]
    [first, last] = ends_of(piece)
    size = size_between(original, first.data.position, last.data.position)
    widest = original.points().map(at => at.width).max() else panic("a stroke has a point")
    are_same([piece], [original]) or size > (tool.crumb_length else widest / 2.0)
  })

  expect are_same(erase(page.strokes, tool, page.path).strokes, wanted)
}
