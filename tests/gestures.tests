// Checks random gestures in every mode, mostly against the slow model of the ink.
import eraser { Eraser, Mode, Point, erase }
import ./drawing { are_same }
import ./model { covers, doubt, gap, holds, least_gap, point_at, spots }
import ./scenes { Place, Scene, Traced, scene, stretches }

test "no touched ink is left, and all that's lost is redrawn" (
  seed: Int,
  is_on_grid: Bool,
  mode: Mode,
) {
  page = scene(seed, is_on_grid)
  erasure = erase(page.strokes, Eraser { mode, radius: page.radius }, page.path)
  for stroke in page.strokes {
    left = stretches(erasure.strokes, stroke.id)
    for spot in spots(stroke) {
      if covers(left, spot) {
        expect stroke.is_locked or gap(spot, page) > -doubt
      } else {
        expect not stroke.is_locked and holds(erasure.redraw, spot)
      }
    }
  }
}

fn spots_at_same_place(stroke: Traced, spot: Point<Place>) -> Int {
  stroke.points().count(point => {
    (point.data.position - spot.data.position).abs() <= 1.0
      and point.x == spot.x
      and point.y == spot.y
  })
}

test "a cut takes only the ink that it touches" (seed: Int, is_on_grid: Bool) {
  page = scene(seed, is_on_grid)
  erasure =
    erase(page.strokes, Eraser { mode: :cut, radius: page.radius, crumb_length: 0.0 }, page.path)
  for stroke in page.strokes {
    left = stretches(erasure.strokes, stroke.id)
    for spot in spots(stroke) {
      // What's left of a nib that swelled without moving has no length, and so is a crumb.
      is_standing = spots_at_same_place(stroke, spot) > 1
      if gap(spot, page) > doubt and not is_standing { expect covers(left, spot) }
    }

    for (start, end) in left {
      expect start == 0.0 or gap(point_at(stroke, start), page).abs() < doubt
      expect end == F64(stroke.points().size - 1) or gap(point_at(stroke, end), page).abs() < doubt
    }
  }
}

test "a stroke that loses no ink isn't in the change" (seed: Int, is_on_grid: Bool, mode: Mode) {
  page = scene(seed, is_on_grid)
  change = erase(page.strokes, Eraser { mode, radius: page.radius }, page.path).change
  for replacement in change.replacements {
    expect not are_same(replacement.added, replacement.removed)
  }
}

test "a stroke that's clear of the eraser isn't in the change" (
  seed: Int,
  is_on_grid: Bool,
  mode: Mode,
) {
  page = scene(seed, is_on_grid)
  change = erase(page.strokes, Eraser { mode, radius: page.radius }, page.path).change
  for replacement in change.replacements { expect least_gap(replacement.removed[0], page) < 0.0 }
}

test "every mode changes the same strokes, and whole leaves none of them" (
  seed: Int,
  is_on_grid: Bool,
  mode: Mode,
) {
  page = scene(seed, is_on_grid)
  changed = erase(page.strokes, Eraser { mode, radius: page.radius }, page.path).change.replacements
    .map(replacement => replacement.removed[0].id)
  survivors = erase(page.strokes, Eraser { mode: :whole, radius: page.radius }, page.path).strokes
  expect are_same(survivors, page.strokes.filter(stroke => not changed.has(stroke.id)))
}

fn is_near(a: Point<Place>, b: Point<Place>) -> Bool {
  a.x.is_near(b.x, 1e-9)
    and a.y.is_near(b.y, 1e-9)
    and a.width.is_near(b.width, 1e-9)
    and a.pressure.is_near(b.pressure, 1e-9)
}

test "pieces are in order, and lie on their originals" (seed: Int, is_on_grid: Bool, mode: Mode) {
  page = scene(seed, is_on_grid)
  pieces = erase(page.strokes, Eraser { mode, radius: page.radius }, page.path).strokes
  expect pieces
    .flat_map(piece => piece.points().map(point => (piece.id, point.data.position)))
    .is_sorted()
  for piece in pieces {
    original = page.strokes[piece.id]
    for index, point in piece.points() {
      expect is_near(point, point_at(original, point.data.position))
      if 0 < index < piece.points().size - 1 { expect original.points().has(point) }
      if index > 0 {
        expect point.data.position <= piece.points()[index - 1].data.position.floor() + 1.0
      }
    }
  }
}

test "the result doesn't depend on how the path is sampled, or which way it runs" (
  seed: Int,
  mode: Mode,
) {
  page = scene(seed, is_on_grid: false)
  var slow = List<(F64, F64)>()
  for index, (x2, y2) in reverse page.path {
    (x1, y1) = page.path[max(index - 1, 0)]
    for step in 0..7 {
      slow.push((x2 + (x1 - x2) * F64(step) / 7.0, y2 + (y1 - y2) * F64(step) / 7.0))
    }
  }

  tool = Eraser { mode, radius: page.radius }
  fast_ends = erase(page.strokes, tool, page.path).strokes.flat_map(piece => copy piece.points())
  slow_ends = erase(page.strokes, tool, slow).strokes.flat_map(piece => copy piece.points())
  expect fast_ends.size == slow_ends.size
  for index, point in fast_ends { expect is_near(point, slow_ends[index]) }
}

test "a run of gestures can be undone and redone" (
  seed: Int,
  is_on_grid: Bool,
  gestures: [(u8, Mode); 3],
) {
  var strokes = scene(seed, is_on_grid).strokes
  for (path_seed, mode) in gestures {
    Scene { path, radius, .. } = scene(path_seed, is_on_grid)
    before = strokes
    erasure = erase(strokes, Eraser { mode, radius }, path)
    erasure.change.apply(edit strokes)
    expect are_same(strokes, erasure.strokes)
    erasure.change.undo(edit strokes)
    expect are_same(strokes, before)
    erasure.change.apply(edit strokes)
    expect erase(strokes, Eraser { mode, radius }, path).change.is_empty()
  }
}
