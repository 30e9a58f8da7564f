// Random pages and paths, whose points say where on their original stroke they are.
import eraser { Point, PointData, Stroke }
import random { Rng }
import ./drawing { ends_of }

// At an original's own points this is their index, so a piece shows which stretch it came from.
pub data Place { position: F64 }

pub Place is PointData {
  fn blend(self, next: Place, t: F64) -> Place {
    Place { position: @position + (next.position - @position) * t }
  }
}

// A stroke's id is its index on the page.
pub type Traced = Stroke<Int, Place>

pub data Scene { strokes: List<Traced>, path: List<(F64, F64)>, radius: F64 }

// A scene on a coarse grid is full of ties: repeated points, shared lines and exact tangents.
pub fn scene(seed: Int, is_on_grid: Bool) -> Scene {
  var rng = random.new(seed), strokes = List<Traced>(), path = List<(F64, F64)>()
  for id in 0..rng.below(12) {
    var points = List<Point<Place>>()
    var x = number(edit rng, 40, is_on_grid)
    var y = number(edit rng, 40, is_on_grid)
    for index in 0..1 + rng.below(if rng.chance(0.3) { 30 } else { 4 }) {
      width = number(edit rng, 4, is_on_grid)
      points.push(Point {
        x,
        y,
        width,
        pressure: rng.float(),
        data: Place { position: F64(index) },
      })

      x += number(edit rng, 16, is_on_grid) - 8.0
      y += number(edit rng, 16, is_on_grid) - 8.0
    }

    strokes.push(Traced.new(id, points, is_locked: rng.chance(0.2)))
  }

  for _ in 0..1 + rng.below(4) {
    path.push((number(edit rng, 56, is_on_grid) - 8.0, number(edit rng, 56, is_on_grid) - 8.0))
  }

  radius = 1.0 + number(edit rng, 4, is_on_grid)
  if not is_on_grid and rng.chance(0.3) { strokes.push(marker_stroke(edit rng, strokes.size)) }
  Scene { strokes, path, radius }
}

// A broad pen's points are much closer together than it's wide.
fn marker_stroke(edit rng: Rng, id: Int) -> Traced {
  var points = List<Point<Place>>(), x = 40.0 * rng.float(), y = 40.0 * rng.float()
  var heading = 6.0 * rng.float(), width = 4.0 + 12.0 * rng.float()
  for index in 0..2 + rng.below(60) {
    points.push(Point { x, y, width, pressure: rng.float(), data: Place { position: F64(index) } })
    step = 0.1 + rng.float()
    heading += rng.float() - 0.5
    x += step * heading.cos()
    y += step * heading.sin()
    width = (width + rng.float() - 0.5).abs()
  }

  Traced.new(id, points)
}

// Has the pen pause at some of a scene's points. It trembles within a square that's up to its
// width.
pub fn with_pauses(page: Scene, seed: Int) -> Scene {
  var rng = random.new(seed), strokes = List<Traced>()
  for stroke in page.strokes.last_items(4) {
    var points = List<Point<Place>>()
    for point in stroke.points().first_items(6) {
      side = point.width * rng.float()
      for _ in 0..if rng.chance(0.3) { 1 + rng.below(30) } else { 1 } {
        (x, y) = (point.x + side * rng.float(), point.y + side * rng.float())
        points.push(Point { ..point, x, y, data: Place { position: F64(points.size) } })
      }
    }

    strokes.push(Traced.new(strokes.size, points, stroke.is_locked))
  }

  Scene { ..page, strokes }
}

fn number(edit rng: Rng, most: Int, is_on_grid: Bool) -> F64 {
  if is_on_grid { F64(4 * rng.below(most / 4 + 1)) } else { F64(most) * rng.float() }
}

// Returns the stretches of an original stroke that its pieces cover.
pub fn stretches(pieces: [Traced], id: Int) -> List<(F64, F64)> {
  pieces.filter(piece => piece.id == id).map(piece => {
    [first, last] = ends_of(piece)
    (first.data.position, last.data.position)
  })
}
