import eraser { Eraser, Mode, Point, Rect, erase, erase_in_view }
import random
import ./drawing { Line, line, point }
import ./erasers { wide_cut }
import ./scenes { Traced, scene, stretches }

test "the units and the origin make no difference" (seed: Int, mode: Mode) {
  page = scene(seed, is_on_grid: false)
  expected = erase(page.strokes, Eraser { mode, radius: page.radius }, page.path).strokes
  for (scale, shift) in [(1e-9, 0.0), (1e9, 0.0), (1.0, 1e6)] {
    strokes = page.strokes.map(stroke => {
      points = stroke.points().map(at => {
        Point { ..at, x: at.x * scale + shift, y: at.y * scale - shift, width: at.width * scale }
      })

      Traced.new(stroke.id, points, stroke.is_locked)
    })

    path = page.path.map(((x, y)) => (x * scale + shift, y * scale - shift))
    found = erase(strokes, Eraser { mode, radius: page.radius * scale }, path).strokes
    expect found.map(piece => piece.id) == expected.map(piece => piece.id)
    for stroke in strokes {
      wanted = stretches(expected, stroke.id)
      for index, (start, end) in stretches(found, stroke.id) {
        expect start.is_near(wanted[index].0, 1e-4) and end.is_near(wanted[index].1, 1e-4)
      }
    }
  }
}

const sizes = [0.0, 5e-324, 1e-160, 1e-9, 1.0, 3.0, 999_999_999_999.9999, 1e12]

fn size(pick: u8) -> F64 { sizes[Int(pick) % sizes.size] }

fn coordinate(pick: u8) -> F64 {
  if (pick & 8) == 0 { size(pick) } else { -size(pick) }
}

test "any mix of huge and tiny numbers gives valid pieces, and can be undone" (
  drawn: List<List<(u8, u8, u8)>>,
  moves: List<(u8, u8)>,
  radius: u8,
  mode: Mode,
) {
  page = drawn.filter(points => not points.is_empty()).map(points => {
    Line.new("a", points.map(((x, y, width)) => point(coordinate(x), coordinate(y), size(width))))
  })

  tool = Eraser { mode, radius: max(size(radius), 5e-324) }
  erasure = erase(page, tool, moves.map(((x, y)) => (coordinate(x), coordinate(y))))
  for piece in erasure.strokes { expect Line.new(piece.id, piece.points()).is_same_as(piece) }
  expect (erasure.redraw is none) == erasure.change.is_empty()
  if erasure.redraw is some(area) { expect area.min_x <= area.max_x and area.min_y <= area.max_y }
  var strokes = erasure.strokes
  erasure.change.undo(edit strokes)
  expect strokes.size == page.size
  for index, stroke in strokes { expect stroke.is_same_as(page[index]) }
}

test "a view with any mix of huge and tiny numbers erases only near itself" (
  drawn: List<(u8, u8)>,
  moves: List<(u8, u8)>,
  edges: [u8; 4],
) {
  dots = drawn.map(((x, y)) => line("{x} {y}", [(coordinate(x), coordinate(y))], width: 0.0))
  [a, b, c, d] = edges.map(pick => coordinate(pick)) else panic("a view has four edges")
  view = Rect { min_x: min(a, b), min_y: min(c, d), max_x: max(a, b), max_y: max(c, d) }
  path = moves.map(((x, y)) => (coordinate(x), coordinate(y)))
  erasure = erase_in_view(dots, Eraser { mode: :whole, radius: 0.5 }, view, path)
  for replacement in erasure.change.replacements {
    expect replacement.removed[0].bounds().overlaps(view.grown(0.5))
  }

  // A dot that's right under a position in the view has gone.
  for dot in erasure.strokes {
    at = dot.points()[0]
    expect not (path.has((at.x, at.y)) and dot.bounds().overlaps(view))
  }
}

// A line through the origin, which runs a long way in both directions.
fn ends(heading: F64, reach: F64, back: F64) -> List<(F64, F64)> {
  [-back * reach, reach].map(along => (along * heading.cos(), along * heading.sin()))
}

test "a swipe cuts a stroke where they cross, however long either is" (seed: Int) {
  var rng = random.new(seed)
  (heading, turn) = (7.0 * rng.float(), 0.3 + 2.5 * rng.float())
  stroke = line("a", ends(heading, each(1e3, 1e6, 1e9, 1e12), 0.1 + 0.9 * rng.float()))
  swipe = ends(heading + turn, each(1e3, 1e6, 1e9, 1e12), 0.1 + 0.9 * rng.float())
  [a, b] = erase([stroke], Eraser { ..wide_cut, crumb_length: 0.0 }, swipe).strokes
    else panic("two pieces are left")
  for end in [a.points()[1], b.points()[0]] {
    expect (end.x.hypot(end.y) * turn.sin()).is_near(5.0, 2e-3)
  }
}

test "an empty page stays empty" {
  erasure =
    erase(List<Line>(), Eraser { mode: each(Mode.all), radius: 1.0 }, [(0.0, 0.0), (9.0, 9.0)])
  expect erasure.strokes.is_empty() and erasure.redraw is none and erasure.change.is_empty()
}

test "one swipe can cut a stroke into ten thousand pieces" {
  zigzag = line("a", List.filled_by(10_001, n => (F64(n), F64(n % 2) * 100.0)))
  erasure = erase([zigzag], Eraser { mode: :cut, radius: 5.0 }, [(-9.0, 50.0), (1e5, 50.0)])
  expect erasure.strokes.size == 10_001
}
