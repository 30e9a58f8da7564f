// Checks trims along a stretch that two center lines share.
import math { pi }
import ../drawing { Line, described, line, rail }
import ../erasers { left, tapped }

test "a stroke that runs along another doesn't cross it" {
  page = [
    line("a", [(10.1, 30.3), (20.3, 60.9), (30.7, 92.1)]),
    line("b", [(0.0, 0.0), (15.1, 45.3), (25.7, 77.1), (40.0, 120.0)], is_locked: true),
  ]

  expect left(page, [(10.1, 30.3)]) == ""
}

fn step(id: Str, is_locked: Bool = false) -> Line {
  line(id, [(0.0, 0.0), (50.0, 0.0), (50.0, 50.0), (100.0, 50.0)], is_locked: is_locked)
}

test "a trim runs past the bends of a stroke that was pasted in place" {
  expect tapped([step("a"), step("b")], 50.0, 25.0) == ""
  expect tapped([step("a"), step("b", is_locked: true)], 50.0, 25.0) == described([step("b")])

  post = line("post", [(80.0, 30.0), (80.0, 70.0)])
  expect tapped([step("a"), step("b"), post], 50.0, 25.0)
    == "a 80,50 100,50; b 80,50 100,50; post 80,30 80,70"
}

test "a trim takes both copies of a curve" {
  curve = List.filled_by(51, n => (2.0 * F64(n), 20.0 * (pi * F64(n) / 50.0).sin()))
  expect tapped([line("a", curve), line("b", curve)], 50.0, 20.0) == ""
}

test "a trim takes all of a stroke that retraces itself" {
  out = copy step("a").points()
  expect tapped([Line.new("a", out + out.reversed()[each(0, 1)..])], 50.0, 25.0) == ""
}

test "a trim stops where two strokes join or part" {
  bar = line("bar", [(0.0, 0.0), (100.0, 0.0)])
  other = line("other", [(40.0, -30.0), (40.0, 0.0), (60.0, 0.0), (60.0, each(30.0, -30.0))])
  expect tapped([bar, other], 10.0, 0.0) == "bar 40,0 100,0; {described([other])}"
  expect tapped([bar, other], 90.0, 0.0) == "bar 0,0 60,0; {described([other])}"
  expect tapped([bar, other], 50.0, 0.0).starts_with("bar 0,0 40,0; bar 60,0 100,0; other")
}

test "a stroke that comes back around to cross a shared stretch stops a trim there" {
  bar = line("bar", [(0.0, 0.0), (100.0, 0.0)])
  corners: List<(F64, F64)> = [(0.0, 0.0), (80.0, 0.0), (80.0, 30.0), (50.0, 30.0), (50.0, -30.0)]
  other = line("other", corners, is_locked: true)
  expect tapped([bar, other], 10.0, 0.0) == "bar 50,0 100,0; {described([other])}"

  retraced = line("e", corners + corners.reversed()[1..])
  expect tapped([retraced], 10.0, 0.0) == "e 50,0 80,0 80,30 50,30 50,-30 50,30 80,30 80,0 50,0"
}

test "a stroke that comes back around to end on a shared stretch stops a trim there" {
  corners: List<(F64, F64)> = [(0.0, 0.0), (80.0, 0.0), (80.0, 30.0), (50.0, 30.0)]
  reaching = line("other", corners + [(50.0, 0.0)], is_locked: true)
  expect tapped([rail(), reaching], 10.0, 0.0) == "rail 50,0 100,0; {described([reaching])}"

  short = line("other", corners + [(50.0, 2.5)], is_locked: true)
  expect tapped([rail(), short], 10.0, 0.0) == "rail 80,0 100,0; {described([short])}"
}

test "a stroke that turns straight back along another only stops a trim if that one bends there" {
  back = line("back", [(0.0, 0.0), (50.0, 0.0), (0.0, 0.0)], is_locked: true)
  expect tapped([rail(), back], 10.0, 0.0) == described([back])

  bent = line("bent", [(0.0, 0.0), (50.0, 0.0), (50.0, 50.0)])
  expect tapped([bent, back], 10.0, 0.0) == "bent 50,0 50,50; {described([back])}"
}
