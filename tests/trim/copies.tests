// A stroke looks no different if it's reversed or drawn again in place, so it should trim the same.
import eraser { Eraser, Point, erase }
import random { Rng }
import ../drawing { ends_of }
import ../model { point_at }
import ../scenes { Place, Scene, Traced, scene, stretches, with_pauses }

type Kind = plain | on_grid | paused

fn page_of(kind: Kind, seed: Int) -> Scene {
  page = scene(seed, is_on_grid: kind is :on_grid)
  if kind is :paused { with_pauses(page, seed) } else { page }
}

// Adds points to a stroke's line, but not near its ends, where one might count as an end too.
fn resampled(edit rng: Rng, stroke: Traced) -> List<Point<Place>> {
  points = stroke.points()
  ends = ends_of(stroke)
  var found: List<Point<Place>> = [points[0]]
  for index in 1..points.size {
    extra = point_at(stroke, F64(index) - rng.float())
    if ends.all(end => points.all(at => (extra.x - end.x).hypot(extra.y - end.y) > at.width)) {
      found.push(extra)
    }

    found.push(points[index])
  }

  found
}

// Expects a stroke to leave the same pieces when it's among other strokes.
fn expect_same_trim(page: Scene, others: [Traced], id: Int) {
  tool = Eraser { mode: :trim, radius: page.radius, crumb_length: 1e-6 }
  wanted = stretches(erase(page.strokes, tool, page.path).strokes, id)
  found = stretches(erase(others, tool, page.path).strokes, id)
    .map(((a, b)) => (min(a, b), max(a, b)))
    .sorted_by(((start, _)) => start)
  expect found.size == wanted.size
  for index, (start, end) in found {
    expect start.is_near(wanted[index].0, 1e-9) and end.is_near(wanted[index].1, 1e-9)
  }
}

fn expect_copies_ignored(seed: Int, kind: Kind) {
  var rng = random.new(seed)
  page = page_of(kind, seed)
  for stroke in page.strokes {
    var points = if rng.chance(0.5) { resampled(edit rng, stroke) } else { copy stroke.points() }
    if rng.chance(0.5) { points.reverse() }
    expect_same_trim(page, page.strokes + [Traced.new(-1, points, rng.chance(0.5))], stroke.id)
  }
}

test "a copy in place makes no difference to a trim, even if it's reversed or resampled" (
  seed: Int,
  kind: Kind,
) {
  expect_copies_ignored(seed, kind)
}

test "a copy makes no difference to a loop that's exactly as long as the limit" {
  expect_copies_ignored(15366, :on_grid)
}

test "a trim takes the same ink whichever way the strokes were drawn" (seed: Int, kind: Kind) {
  var rng = random.new(seed)
  page = page_of(kind, seed)
  for stroke in page.strokes {
    turned = page.strokes.map(other => {
      if rng.chance(0.5) {
        Traced.new(other.id, other.points().reversed(), other.is_locked)
      } else {
        other
      }
    })

    expect_same_trim(page, turned, stroke.id)
  }
}
