// Strokes and their points, as callers supply them.
import vectors { vec2 }
import ./rect { Rect }
import ./same { Same, is_same_float }
import ./shape { Disc, Shape }
import ./spans { Span, locate }

// No coordinate, width or radius may be larger than this. Further out, an F64 is too coarse to
// place a cut to within a thousandth of a unit, and a swipe could miss the ink on its path.
pub const max_coordinate = 1e12

// What a caller keeps with each point, such as a time or a tilt.
pub trait PointData: Copy + Owned + Equal + Same {
  // Returns the data for a new point, the fraction t of the way to the next one.
  blend(self, next: Self, t: F64) -> Self
}

// For points that have nothing but a position, a width and a pressure.
pub data NoData {}

pub NoData is PointData {
  fn blend(self, _next: NoData, _t: F64) -> NoData { NoData {} }
}

// The width is that of the ink as it's drawn here, with any effect of pressure already applied.
pub data Point<Data: PointData> { x: F64, y: F64, width: F64, pressure: F64 = 1.0, data: Data }

// Each case holds the index of the first point that's wrong.
pub type InvalidStroke = no_points | position(Int) | width(Int) | pressure(Int)

pub InvalidStroke is Shown {
  fn text(self) -> Text {
    match self {
      :no_points => "a stroke needs at least one point"
      :position(index) => "point {index}'s x and y must be from -1e12 to 1e12"
      :width(index) => "point {index}'s width must be from 0 to 1e12"
      :pressure(index) => "point {index}'s pressure must be finite"
    }
  }
}

// A stroke, or a piece of one. Copies share their points, so a list of strokes is cheap to copy.
pub type Stroke<Id: Key + Copy + Owned, Data: PointData> {
  pub readonly id: Id,
  pub is_locked: Bool,
  samples: Frozen<List<Point<Data>>>,
  internal shape: Frozen<Shape>,
}

pub fn Stroke.new(
  take id: Id,
  take points: List<Point<Data>>,
  is_locked: Bool = false,
) -> Stroke<Id, Data> fails InvalidStroke {
  claim succeeds == (not (old points).is_empty() and every point in old points { point.is_valid() })
  claim if succeeds {
    identical(result.id, old id)
      and result.is_locked == is_locked
      and identical(result.points(), old points)
  }

  if points.is_empty() { fail InvalidStroke.no_points }
  for index, point in points {
    if not is_position(point.x, point.y) { fail InvalidStroke.position(index) }
    if not (0.0 <= point.width <= max_coordinate) { fail InvalidStroke.width(index) }
    if not point.pressure.is_finite() { fail InvalidStroke.pressure(index) }
  }

  Stroke<Id, Data>.of_valid(id, points, is_locked)
}

fn Stroke.of_valid(
  take id: Id,
  take points: List<Point<Data>>,
  is_locked: Bool,
) -> Stroke<Id, Data> {
  shape = Shape.new(points.map(point => disc_of(point)))
  Stroke { id, is_locked, samples: Frozen.of(points), shape: Frozen.of(shape) }
}

pub fn Stroke.points(self) -> [Point<Data>] { @samples.value }

// Returns the smallest rectangle that holds all of the stroke's ink.
pub fn Stroke.bounds(self) -> Rect { @shape.bounds }

// Cuts out a span. The stroke's own points are kept as they are, and only a new end is
// interpolated.
internal fn Stroke.piece(self, span: Span) -> Stroke<Id, Data> {
  claim identical(result.id, @id) and result.is_locked == @is_locked
  claim result.is_cut_from(self, span)

  (first, after) = span.inner_points()
  var points: List<Point<Data>> = [@point_at(span.start)]
  points.extend(@points()[first..after])
  points.push(@point_at(span.end))
  Stroke<Id, Data>.of_valid(@id, points, @is_locked)
}

fn Stroke.point_at(self, position: F64) -> Point<Data> {
  (index, t) = locate(position)
  point = @points()[index]
  if t == 0.0 { return point }
  next = @points()[index + 1]
  Point {
    x: between(point.x, next.x, t),
    y: between(point.y, next.y, t),
    width: between(point.width, next.width, t),
    pressure: between(point.pressure, next.pressure, t),
    data: point.data.blend(next.data, t),
  }
}

// The clamp keeps rounding from carrying a value past its neighbors, so that a piece's points are
// always ones that `Stroke.new` would accept when they're loaded again.
fn between(a: F64, b: F64, t: F64) -> F64 { (a + (b - a) * t).clamp(min(a, b), max(a, b)) }

// Whether two strokes have the same id, lock and points.
pub fn Stroke.is_same_as(self, other: Stroke<Id, Data>) -> Bool {
  claim result == @is_like(other)
  claim if identical(self, other) { result }

  if @id != other.id or @is_locked != other.is_locked { return false }
  if @points().size != other.points().size { return false }
  for index, point in @points() {
    if not point.is_same_as(other.points()[index]) { return false }
  }

  true
}

fn Point.is_same_as(self, other: Point<Data>) -> Bool {
  // This is about the whole point, so it also covers a field that's added later.
  claim if self == self { result == (self == other) }

  is_same_float(@x, other.x)
    and is_same_float(@y, other.y)
    and is_same_float(@width, other.width)
    and is_same_float(@pressure, other.pressure)
    and @data.is_same(other.data)
}

pub fn is_position(x: F64, y: F64) -> Bool {
  x.abs() <= max_coordinate and y.abs() <= max_coordinate
}

fn disc_of<Data: PointData>(point: Point<Data>) -> Disc {
  Disc { center: vec2(point.x, point.y), radius: point.width / 2.0 }
}

pub spec fn locked<Id: Key + Copy + Owned, Data: PointData>(
  strokes: [Stroke<Id, Data>],
) -> [Stroke<Id, Data>] {
  strokes.filter(stroke => stroke.is_locked)
}

// Whether one stroke can stand in for another, as after it's been saved and loaded again.
pub spec fn Stroke.is_like(self, other: Stroke<Id, Data>) -> Bool {
  @id == other.id
    and @is_locked == other.is_locked
    and @points().size == other.points().size
    and every index, point in @points() { point.is_like(other.points()[index]) }
}

pub spec fn Point.is_like(self, other: Point<Data>) -> Bool {
  is_like(@x, other.x)
    and is_like(@y, other.y)
    and is_like(@width, other.width)
    and is_like(@pressure, other.pressure)
    and @data.is_same(other.data)
}

spec fn is_like(a: F64, b: F64) -> Bool {
  if a == a { a == b } else { b != b }
}

pub spec fn Point.is_valid(self) -> Bool {
  @x.abs() <= 1e12 and @y.abs() <= 1e12 and 0.0 <= @width <= 1e12 and @pressure.is_finite()
}

pub spec fn Stroke.is_piece_of(self, original: Stroke<Id, Data>) -> Bool {
  any span: Span { @is_cut_from(original, span) }
}

// Whether a piece has the points that a stroke has inside a span, and ends where the span does.
spec fn Stroke.is_cut_from(self, original: Stroke<Id, Data>, span: Span) -> Bool {
  if not (span.inner_points() returns _) { return false }
  (first, after) = span.inner_points()
  last = @points().size - 1
  last >= 1
    and 0 <= first <= after <= original.points().size
    and identical(@points()[1..last], original.points()[first..after])
    and original.passes_through(@points()[0], span.start)
    and original.passes_through(@points()[last], span.end)
}

// Whether a point is the stroke's own at a position, or has numbers that are within those of the
// points on either side, and their data blended.
spec fn Stroke.passes_through(self, point: Point<Data>, position: F64) -> Bool {
  if not (locate(position) returns _) { return false }
  (index, t) = locate(position)
  before = @points().get(index) else return false
  if t == 0.0 { return identical(point, before) }
  after = @points().get(index + 1) else return false
  is_within(point.x, before.x, after.x)
    and is_within(point.y, before.y, after.y)
    and is_within(point.width, before.width, after.width)
    and is_within(point.pressure, before.pressure, after.pressure)
    and identical(point.data, before.data.blend(after.data, t))
}

spec fn is_within(value: F64, a: F64, b: F64) -> Bool {
  not (value < a and value < b) and not (value > a and value > b)
}
