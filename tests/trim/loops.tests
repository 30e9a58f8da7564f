// Checks which of a stroke's own loops stop a trim, whether it crosses itself or ends on itself.
import eraser { erase }
import ../drawing { described, line }
import ../erasers { left, tapped, trim }

test "a stroke's own loop is trimmed off" {
  looped = line("e", [(0.0, 0.0), (60.0, 0.0), (60.0, 30.0), (40.0, 30.0), (40.0, -30.0)])
  expect left([looped], [(50.0, 30.0)]) == "e 0,0 40,0; e 40,0 40,-30"
}

test "corners, repeated points and tiny loops aren't crossings" {
  bent = line(
    "a",
    [(0.0, 0.0), (30.0, 0.0), (30.0, 0.0), (31.3, 29.1), (77.7, 3.1)],
    width: each(0.0, 2.0),
  )
  expect left([bent], [(5.0, 0.0)]) == ""

  jittery = line("a", [(0.0, 0.0), (50.5, 0.0), (50.0, 0.5), (50.0, -0.5), (100.0, 0.0)])
  expect left([jittery], [(5.0, 0.0)]) == ""
}

test "a loop stops a trim only if its size is more than the stroke's width" {
  wide = line("a", [(0.0, 0.0), (52.0, 0.0), (52.0, 2.0), (50.0, 2.0), (50.0, -30.0)])
  expect described(erase([wide], trim, [(10.0, 0.0)]).strokes) == "a 50,0 52,0 52,2 50,2 50,-30"

  tight = line("a", [(0.0, 0.0), (51.2, 0.0), (51.2, 1.2), (50.0, 1.2), (50.0, -30.0)])
  expect erase([tight], trim, [(10.0, 0.0)]).strokes.is_empty()
}

test "a loop that's large enough still has to be long enough" {
  // Its end rests on it, and closes a loop whose size is about 2.06 and whose length is 3.5.
  hook = line("a", [(0.0, 0.0), (51.0, 0.0), (51.0, 1.9), (50.2, 1.9)])
  expect erase([hook], trim, [(10.0, 0.0)]).strokes.is_empty()
}

test "a stroke's end can rest on the stroke itself, as in a 6" {
  six = line("6", [(0.0, 0.0), (0.0, 60.0), (30.0, 60.0), (30.0, 30.0), (1.5, 30.0)])
  expect left([six], [(0.0, 0.0)]) == "6 0,30 0,60 30,60 30,30 1.5,30"
}

test "a 6 stops a trim only if its loop leaves the pass that its end is a part of" {
  six = line("6", [(0.0, 0.0), (0.0, 35.0), (5.0, 35.0), (5.0, 30.0), (1.5, 30.0)])
  expect tapped([six], 0.0, 0.0) == "6 0,30 0,35 5,35 5,30 1.5,30"

  small = line("6", [(0.0, 0.0), (0.0, 33.0), (3.0, 33.0), (3.0, 30.0), (1.5, 30.0)])
  expect tapped([small], 0.0, 0.0) == ""
}

test "a small 6 doesn't stop a trim, even if it ends exactly on its own center line" {
  small = line("6", [(0.0, 0.0), (0.0, 32.5), (3.0, 32.5), (3.0, 30.0), (0.0, 30.0)])
  expect tapped([small], 0.0, 0.0) == ""
}

test "a closed shape's seam stops a trim" {
  square = line("square", [(0.0, 0.0), (100.0, 0.0), (100.0, 100.0), (0.0, 100.0), (0.0, 0.0)])
  page = [square, line("line", [(50.0, -20.0), (50.0, 120.0)])]
  expect tapped(page, 0.0, 50.0) == "square 0,0 100,0 100,100 50,100; line 50,-20 50,120"
  expect tapped(page, 100.0, 50.0) == "square 0,0 50,0; square 50,100 0,100 0,0; line 50,-20 50,120"
}
