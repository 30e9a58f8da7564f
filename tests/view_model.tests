// Checks random gestures in a view against the slow model, and against gestures with no view.
import eraser { Eraser, Gesture, Mode, Rect, erase, erase_in_view }
import random
import ./drawing { are_same }
import ./model { covers, doubt, gap, holds, spots }
import ./scenes { Place, Scene, scene, stretches }

// One view in five has no width, and one in five no height.
fn random_view(seed: Int, is_on_grid: Bool) -> Rect {
  var rng = random.new(~seed)
  step = if is_on_grid { 4 } else { 1 }
  numbers = List.filled_by(4, index => {
    if index >= 2 and rng.chance(0.2) { return 0.0 }
    F64(step * rng.below(32 / step)) + if is_on_grid { 0.0 } else { rng.float() }
  })

  (min_x, min_y) = (numbers[0], numbers[1])
  Rect { min_x, min_y, max_x: min_x + numbers[2], max_y: min_y + numbers[3] }
}

// Returns the times at which a number is in a range, as it goes from a at time 0 to b at time 1.
fn times_within(a: F64, b: F64, low: F64, high: F64) -> (F64, F64)? {
  if a == b {
    return if low <= a <= high { (0.0, 1.0) } else { none }
  }

  (at_low, at_high) = ((low - a) / (b - a), (high - a) / (b - a))
  (max(min(at_low, at_high), 0.0), min(max(at_low, at_high), 1.0))
}

// Returns a scene for each stretch of the path in which the eraser's center is in the view.
fn visits(page: Scene, view: Rect) -> List<Scene> {
  var found = List<Scene>()
  for index, (x2, y2) in page.path {
    (x1, y1) = page.path[max(index - 1, 0)]
    across = times_within(x1, x2, view.min_x, view.max_x) else continue
    down = times_within(y1, y2, view.min_y, view.max_y) else continue
    (first, last) = (max(across.0, down.0), min(across.1, down.1))
    path = [first, last].map(t => (x1 + (x2 - x1) * t, y1 + (y2 - y1) * t))
    if first <= last { found.push(Scene { ..page, path }) }
  }

  found
}

test "ink that's touched from inside the view goes, and only touched strokes change" (
  seed: Int,
  is_on_grid: Bool,
  mode: Mode,
) {
  (page, view) = (scene(seed, is_on_grid), random_view(seed, is_on_grid))
  erasure = erase_in_view(page.strokes, Eraser { mode, radius: page.radius }, view, page.path)
  inside = visits(page, view)
  for stroke in page.strokes {
    left = stretches(erasure.strokes, stroke.id)
    for spot in spots(stroke) {
      if covers(left, spot) {
        expect stroke.is_locked or inside.all(visit => gap(spot, visit) > -doubt)
      } else {
        expect not stroke.is_locked and holds(erasure.redraw, spot)
      }
    }
  }

  touched = inside.flat_map(visit => {
    erase(page.strokes, Eraser { mode, radius: page.radius }, visit.path).change.replacements
      .map(replacement => replacement.removed[0].id)
  })

  expect Set.of(erasure.change.replacements.map(it => it.removed[0].id)) == Set.of(touched)
}

test "each mode takes just what it would with no view, from the path's stretches inside" (
  seed: Int,
  mode: Mode,
) {
  (page, view) = (scene(seed, is_on_grid: false), random_view(seed, is_on_grid: false))
  tool = Eraser { mode, radius: page.radius, crumb_length: 0.0 }
  found = erase_in_view(page.strokes, tool, view, page.path).strokes
  apart = visits(page, view).map(visit => erase(page.strokes, tool, visit.path).strokes)
  for stroke in page.strokes {
    left = stretches(found, stroke.id)
    left_apart = apart.map(strokes => stretches(strokes, stroke.id))
    for spot in spots(stroke) {
      expect covers(left, spot) == left_apart.all(kept => covers(kept, spot))
    }
  }
}

test "a view that holds every position changes no answer at all" (
  seed: Int,
  is_on_grid: Bool,
  mode: Mode,
  is_snug: Bool,
) {
  page = scene(seed, is_on_grid)
  (xs, ys) = (page.path.map(at => at.0), page.path.map(at => at.1))
  view = if is_snug {
    Rect { min_x: try xs.min(), min_y: try ys.min(), max_x: try xs.max(), max_y: try ys.max() }
  } else {
    Rect { min_x: -1e12, min_y: -1e12, max_x: 1e12, max_y: 1e12 }
  }

  tool = Eraser { mode, radius: page.radius }
  var plain = Gesture<Int, Place>.new(page.strokes, tool)
  var viewed = Gesture<Int, Place>.in_view(page.strokes, tool, view)
  for (x, y) in page.path {
    expect viewed.move_to(x, y) == plain.move_to(x, y) and viewed.redraw == plain.redraw
    expect are_same(viewed.strokes_in(view), plain.strokes_in(view))
    expect are_same(viewed.finish().strokes, plain.finish().strokes)
  }
}
