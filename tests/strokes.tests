import eraser { Rect }
import ./drawing { Line, line, point }

test "a stroke keeps its points, and its bounds include its width" {
  stroke = Line.new("a", [point(0.0, 0.0, width: 2.0), point(10.0, 5.0, width: 6.0)])
  expect stroke.id == "a" and not stroke.is_locked
  expect stroke.points() == [point(0.0, 0.0, width: 2.0), point(10.0, 5.0, width: 6.0)]
  expect stroke.bounds() == Rect { min_x: -1.0, min_y: -1.0, max_x: 13.0, max_y: 8.0 }
}

test "a stroke needs a point" { expect line("a", []) fails :no_points }

test "a point that can't be placed is refused by its index" {
  bad = each(F64.nan(), F64.infinity(), -F64.infinity(), 1.1e12, -1.1e12)
  expect line("a", [(0.0, 0.0), (bad, 0.0)]) fails :position(1)
  expect line("a", [(0.0, bad)]) fails :position(0)
  expect line("a", [(0.0, 0.0)], width: bad) fails :width(0)
}

test "a width can't be negative, and a pressure has to be finite" {
  expect line("a", [(0.0, 0.0)], width: -0.1) fails :width(0)
  expect Line.new("a", [point(0.0, 0.0, pressure: F64.nan())]) fails :pressure(0)
}
