// Short ways for tests to draw strokes, and to look at them.
import eraser { NoData, Point, PointData, Stroke }

pub type Line = Stroke<Text, NoData>

pub fn point(x: F64, y: F64, width: F64 = 2.0, pressure: F64 = 1.0) -> Point<NoData> {
  Point { x, y, width, pressure, data: NoData {} }
}

pub fn line(id: Str, corners: [(F64, F64)], width: F64 = 2.0, is_locked: Bool = false) -> Line {
  Line.new(id, corners.map(((x, y)) => point(x, y, width)), is_locked)
}

// A level line, and an upright one that crosses it.
pub fn rail() -> Line { line("rail", [(0.0, 0.0), (100.0, 0.0)]) }

pub fn post(x: F64) -> Line { line("post", [(x, -20.0), (x, 20.0)]) }

// A line to (50, 0), whose pen trembles in a square of side 0.2 at the origin.
pub fn paused_line(lead_in: [(F64, F64)] = []) -> Line {
  var corners = copy lead_in
  for _ in 0..10 {
    corners.extend([(0.0, 0.0), (0.2, 0.0), (0.2, 0.2), (0.0, 0.2)])
  }

  line("a", corners + [(0.0, 0.0), (50.0, 0.0)])
}

// Lists each stroke's id and points, as in "a 0,0 4.5,0; b 1,1", to six places.
pub fn described(strokes: [Line]) -> Text {
  strokes
    .map(stroke => {
      corners = stroke.points().map(at => "{at.x.round_to(6) + 0.0},{at.y.round_to(6) + 0.0}")
      "{stroke.id} {corners.join(" ")}"
    })
    .join("; ")
}

// This doesn't use `is_same_as`, which is a part of what's being tested.
pub fn are_same<Id: Key + Copy + Owned, Data: PointData>(
  a: [Stroke<Id, Data>],
  b: [Stroke<Id, Data>],
) -> Bool {
  a.map(stroke => (stroke.id, stroke.is_locked, copy stroke.points()))
    == b.map(stroke => (stroke.id, stroke.is_locked, copy stroke.points()))
}

// Builds each stroke again from its parts, as a save and a load would.
pub fn reloaded(strokes: [Line]) -> List<Line> {
  strokes.map(saved => Line.new(saved.id, saved.points(), saved.is_locked))
}

// Returns a stroke's first and last points.
pub fn ends_of<Id: Key + Copy + Owned, Data: PointData>(
  stroke: Stroke<Id, Data>,
) -> [Point<Data>; 2] {
  points = stroke.points()
  [points[0], points[points.size - 1]]
}
