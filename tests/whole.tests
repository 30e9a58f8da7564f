import eraser { Eraser, Gesture, NoData, Rect, erase }
import ./drawing { Line, described, line }
import ./erasers { whole }

fn fence() -> List<Line> {
  [
    line("a", [(0.0, 0.0), (0.0, 10.0)]),
    line("b", [(20.0, 0.0), (20.0, 10.0)]),
    line("c", [(40.0, 0.0), (40.0, 10.0)]),
  ]
}

test "a tap removes the stroke under it, and leaves the others in order" {
  erasure = erase(fence(), whole, [(22.9, 5.0)])
  expect described(erasure.strokes) == "a 0,0 0,10; c 40,0 40,10"
  expect erasure.redraw == Rect { min_x: 19.0, min_y: -1.0, max_x: 21.0, max_y: 11.0 }
}

test "a fast swipe removes what lies between its samples" {
  far = each(50.0, 1e6, 1e12)
  expect erase(fence(), whole, [(-far, 5.0), (far, 5.0)]).strokes.is_empty()
}

test "a miss changes nothing" {
  path: List<(F64, F64)> = each([], [(23.1, 5.0)], [(10.0, -50.0), (10.0, 50.0)])
  erasure = erase(fence(), whole, path)
  expect described(erasure.strokes) == described(fence()) and erasure.redraw is none
}

test "an overlap of a millionth of the radius is the least that counts as a touch" {
  expect erase(fence(), whole, [(23.0 - 1.9e-6, 5.0)]).change.is_empty()
  expect erase(fence(), whole, [(23.0 - 2.1e-6, 5.0)]).strokes.size == 2
}

test "a locked stroke stays" {
  var strokes = fence()
  strokes[1].is_locked = true
  erasure = erase(strokes, whole, [(-50.0, 5.0), (50.0, 5.0)])
  expect described(erasure.strokes) == "b 20,0 20,10" and erasure.strokes[0].is_locked
}

test "each move reports only what it changed" {
  var gesture = Gesture<Text, NoData>.new(fence(), whole)
  expect gesture.move_to(0.0, 5.0) == fence()[0].bounds()
  expect gesture.move_to(10.0, 5.0) is none
  expect gesture.move_to(25.0, 5.0) == fence()[1].bounds()
  expect gesture.redraw == Rect { min_x: -1.0, min_y: -1.0, max_x: 21.0, max_y: 11.0 }
}

test "a bad radius is refused" {
  radius = each(0.0, -1.0, 1.1e12, F64.nan(), F64.infinity())
  expect erase(fence(), Eraser { ..whole, radius }, []) fails :radius
}

test "a bad position is refused, and the gesture goes on from the last good one" {
  var gesture = Gesture<Text, NoData>.new(fence(), whole)
  _ = gesture.move_to(10.0, 5.0)
  expect gesture.move_to(each(F64.nan(), F64.infinity(), 1.1e12), 5.0) fails :position
  _ = gesture.move_to(30.0, 5.0)
  expect described(gesture.finish().strokes) == "a 0,0 0,10; c 40,0 40,10"
}
