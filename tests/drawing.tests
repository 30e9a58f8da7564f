// Short ways for tests to draw strokes.
import eraser { NoData, Point, Stroke }

pub type Line = Stroke<Text, NoData>

pub fn point(x: F64, y: F64, width: F64 = 2.0, pressure: F64 = 1.0) -> Point<NoData> {
  Point { x, y, width, pressure, data: NoData {} }
}

pub fn line(id: Str, corners: [(F64, F64)], width: F64 = 2.0, is_locked: Bool = false) -> Line {
  Line.new(id, corners.map(((x, y)) => point(x, y, width)), is_locked)
}

// Lists each stroke's id and points, as in "a 0,0 4.5,0; b 1,1", to six places.
pub fn described(strokes: [Line]) -> Text {
  strokes
    .map(stroke => {
      corners = stroke.points().map(at => "{at.x.round_to(6) + 0.0},{at.y.round_to(6) + 0.0}")
      "{stroke.id} {corners.join(" ")}"
    })
    .join("; ")
}
