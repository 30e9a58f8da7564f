// Checks how much a tap or a swipe trims, where strokes plainly cross.
import eraser { erase }
import ../drawing { described, line, post, rail }
import ../erasers { left, tapped, trim }

test "a tap trims back to the nearest crossing on each side" {
  page = [rail(), post(80.0), post(10.0), post(60.0), post(30.0)]
  erasure = erase(page, trim, [(45.0, 0.0)])
  expect described(erasure.strokes[..2]) == "rail 0,0 30,0; rail 60,0 100,0"
  expect described(erasure.strokes[2..]) == described(page[1..])
  expect erasure.redraw?.min_x == 29.0 and erasure.redraw?.max_x == 61.0
}

test "with no crossing on a side, the stroke goes to its end" {
  expect left([rail(), post(70.0)], [(90.0, 0.0)]) == "rail 0,0 70,0"
  expect left([rail(), post(70.0)], [(10.0, 0.0)]) == "rail 70,0 100,0"
  expect left([rail()], [(50.0, 0.0)]) == ""
}

test "a swipe over a crossing trims both sides of it" {
  page = [rail(), post(20.0), post(50.0), post(80.0)]
  expect left(page, [(40.0, 0.0), (60.0, 0.0)]) == "rail 0,0 20,0; rail 80,0 100,0"
}

test "a tap beside a crossing trims both sides of it, if it touches a wide stroke's ink on both" {
  bar = line("bar", [(0.0, 0.0), (200.0, 0.0)], width: 20.0)
  page = [bar, line("post", [(100.0, -50.0), (100.0, 50.0)])]
  expect tapped(page, 110.0, 0.0) == "post 100,-50 100,50"
  expect tapped(page, 113.0, 0.0) == "bar 0,0 100,0; post 100,-50 100,50"
}

test "an eraser that only rests against a crossing doesn't trim past it" {
  for step in 100..900 {
    x = F64(step) / 10.0
    expect left([rail(), post(x)], [(x + 3.0, 0.0)]) == "rail 0,0 {x},0"
    expect left([rail(), post(x)], [(x - 3.0, 0.0)]) == "rail {x},0 100,0"
  }
}

test "a crossing that's just inside the touch is passed, even on a very long segment" {
  page = [line("rail", [(-1e6, 0.0), (1e6, 0.0)]), post(-50.0), post(0.0), post(50.0)]
  expect left(page, [(each(-2.9, 2.9), 0.0)]) == "rail -1000000,0 -50,0; rail 50,0 1000000,0"
}

test "a locked stroke stops a trim, and isn't trimmed" {
  page = [rail(), line("ruler", [(70.0, -20.0), (70.0, 20.0)], is_locked: true)]
  erasure = erase(page, trim, [(90.0, 0.0), (70.0, 10.0)])
  expect described(erasure.strokes) == "rail 0,0 70,0; ruler 70,-20 70,20"
}

test "one swipe tidies both overshoots of a corner, in either order" {
  page = [rail(), line("wall", [(80.0, -20.0), (80.0, 90.0)])]
  var path: List<(F64, F64)> = [(95.0, 0.0), (80.0, -15.0)]
  if each(true, false) { path.reverse() }
  expect described(erase(page, trim, path).strokes) == "rail 0,0 80,0; wall 80,0 80,90"
}

test "a stroke that the same swipe removes still stops it" {
  page = [rail(), post(70.0)]
  path: List<(F64, F64)> = [(70.0, 10.0), (60.0, 10.0), (60.0, -10.0), (70.0, -10.0)]
  expect described(erase(page, trim, path).strokes) == "rail 70,0 100,0"
}
