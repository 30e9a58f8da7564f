import eraser { Gesture, NoData, Rect }
import ./drawing { Line, described, line }
import ./erasers { wide_cut }

const everywhere = Rect { min_x: -1e3, min_y: -1e3, max_x: 1e3, max_y: 1e3 }

fn page() -> List<Line> {
  [
    line("under", [(50.0, -20.0), (50.0, 20.0)], is_locked: true),
    line("a", [(0.0, 0.0), (100.0, 0.0)]),
    line("far", [(0.0, 500.0), (100.0, 500.0)]),
  ]
}

fn start() -> Gesture<Text, NoData> { Gesture<Text, NoData>.new(page(), wide_cut) }

test "a move's area is redrawn from just the strokes and pieces that reach it" {
  var gesture = start()
  _ = gesture.move_to(20.0, 0.0)
  area = try gesture.move_to(50.0, 0.0)
  expect described(gesture.strokes_in(area)) == "under 50,-20 50,20; a 55,0 100,0"
}

test "a piece is drawn wherever its ink is, even at the edge of the area" {
  var gesture = start()
  _ = gesture.move_to(20.0, 0.0)
  (x, y) = each((25.0, 0.0), (80.0, 1.0), (80.0, -1.0), (101.0, 0.0))
  spot = Rect { min_x: x, min_y: y, max_x: x, max_y: y }
  expect described(gesture.strokes_in(spot)) == "a 25,0 100,0"
  expect gesture.strokes_in(Rect { min_x: 17.0, min_y: -9.0, max_x: 23.0, max_y: 9.0 }).is_empty()
}

test "what's shown during a gesture is what finishing it would give" {
  var gesture = start()
  for x in [20.0, 30.0, 200.0] {
    _ = gesture.move_to(x, 0.0)
    expect described(gesture.strokes_in(everywhere)) == described(gesture.finish().strokes)
  }
}

test "many small moves leave two points in each piece, and one replacement" {
  var gesture = start()
  for step in 0..=1000 { _ = gesture.move_to(30.0 + F64(step) / 25.0, 0.0) }
  [replacement] = gesture.finish().change.replacements else panic("one stroke was cut")
  expect described(replacement.added) == "a 0,0 25,0; a 75,0 100,0"
}
