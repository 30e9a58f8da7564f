import eraser { Eraser, Point, PointData, Rect, StaleChange, Stroke, erase }
import ./drawing { Line, described, line, reloaded }
import ./erasers { whole }

const across_the_top: List<(F64, F64)> = [(-50.0, 0.0), (50.0, 0.0)]

// A swipe across the top touches b and d.
fn page() -> List<Line> {
  [
    line("a", [(0.0, 20.0), (0.0, 30.0)]),
    line("b", [(10.0, 0.0), (10.0, 30.0)]),
    line("c", [(20.0, 20.0), (20.0, 30.0)]),
    line("d", [(30.0, 0.0), (30.0, 30.0)]),
    line("e", [(40.0, 20.0), (40.0, 30.0)]),
  ]
}

test "one change does, undoes and redoes a whole gesture" {
  erasure = erase(page(), whole, across_the_top)
  expect erasure.change.redraw == erasure.redraw and not erasure.change.is_empty()
  var strokes = page()
  for _ in 0..2 {
    erasure.change.apply(edit strokes)
    expect described(strokes) == described(erasure.strokes)
    erasure.change.undo(edit strokes)
    expect described(strokes) == described(page())
  }
}

test "a change's reverse redraws the same area, and reverses back to it" {
  erasure = erase(page(), whole, across_the_top)
  backward = erasure.change.reversed()
  expect backward.redraw == Rect { min_x: 9.0, min_y: -1.0, max_x: 31.0, max_y: 31.0 }
  var strokes = copy erasure.strokes
  backward.apply(edit strokes)
  expect described(strokes) == described(page())
  backward.reversed().apply(edit strokes)
  expect described(strokes) == described(erasure.strokes)
}

test "a change holds only the strokes that were touched" {
  change = erase(page(), whole, across_the_top).change
  expect change.replacements.map(
    replacement => (replacement.kept_before, replacement.removed[0].id)
  ) == [(1, "b"), (1, "d")]
  expect change.kept_after == 1
  expect erase(page(), whole, [(500.0, 0.0)]).change.is_empty()
}

test "a change can't be made twice, or undone twice" {
  change = erase(page(), whole, across_the_top).change
  var strokes = page()
  expect change.undo(edit strokes) fails StaleChange {}
  change.apply(edit strokes)
  expect change.apply(edit strokes) fails StaleChange {}
}

type LaterWork = moved | extended | thickened | locked | renamed | added | deleted

test "a change that would overwrite later work is refused, and alters nothing" {
  change = erase(page(), whole, across_the_top).change
  var strokes = page()
  match each(LaterWork.all) {
    :moved => strokes[3] = line("d", [(30.0, 0.0), (31.0, 30.0)])
    :extended => strokes[3] = line("d", [(30.0, 0.0), (30.0, 30.0), (30.0, 40.0)])
    :thickened => strokes[3] = line("d", [(30.0, 0.0), (30.0, 30.0)], width: 3.0)
    :locked => strokes[3].is_locked = true
    :renamed => strokes[3] = line("z", [(30.0, 0.0), (30.0, 30.0)])
    :added => strokes.push(line("f", [(0.0, 0.0)]))
    :deleted => strokes.truncate(3)
  }

  before = described(strokes)
  expect change.apply(edit strokes) fails StaleChange {}
  expect described(strokes) == before
}

test "an undo won't overwrite a piece that differs in one number of one point" {
  erasure = erase(page(), Eraser { ..whole, mode: :cut }, [(-50.0, 10.0), (50.0, 10.0)])
  var strokes = erasure.strokes
  index = each(1, 2, 4, 5)
  var points = copy strokes[index].points()
  edit changed = points[each(0, 1)]
  match each(0..4) {
    0 => changed.x += 1e-9
    1 => changed.y += 1e-9
    2 => changed.width += 1e-9
    else => changed.pressure -= 1e-9
  }

  strokes[index] = Line.new(strokes[index].id, points)
  expect erasure.change.undo(edit strokes) fails StaleChange {}
  expect strokes.size == 7 and strokes[index].points() == points
}

test "an undo accepts pieces that were saved and loaded again" {
  erasure = erase(page(), Eraser { ..whole, mode: :cut }, [(-50.0, 10.0), (50.0, 10.0)])
  var strokes = reloaded(erasure.strokes)
  erasure.change.undo(edit strokes)
  expect described(strokes) == described(page())
}

test "an undo keeps later edits to other strokes" {
  erasure = erase(page(), whole, across_the_top)
  var strokes = erasure.strokes
  strokes[0].is_locked = true
  erasure.change.undo(edit strokes)
  expect described(strokes) == described(page()) and strokes[0].is_locked
}

data Tilt { degrees: F64 }

Tilt is PointData {
  fn blend(self, next: Tilt, t: F64) -> Tilt {
    Tilt { degrees: @degrees + (next.degrees - @degrees) * t }
  }
}

fn tilted(degrees: F64) -> List<Stroke<Int, Tilt>> {
  [Stroke<Int, Tilt>.new(1, [Point { x: 0.0, y: 0.0, width: 1.0, data: Tilt { degrees } }])]
}

test "a NaN in a point's data doesn't make a change stale, but other data does" {
  change = erase(tilted(F64.nan()), whole, across_the_top).change
  var other = tilted(45.0), same = tilted(F64.nan())
  expect change.apply(edit other) fails StaleChange {}
  change.apply(edit same)
  expect same.is_empty()
}
