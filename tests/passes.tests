// Checks that an end stops a trim once on each pass that a stroke makes by it.
import eraser { Eraser, erase }
import random { Rng }
import ./drawing { Line, ends_of, line, point }
import ./erasers { tapped, trim }

// How far a hand has gone, from 0 to 1, when the fraction t of its time has passed.
fn eased(t: F64) -> F64 { 10.0 * t.powi(3) - 15.0 * t.powi(4) + 6.0 * t.powi(5) }

test "a lone line leaves no dot if its pen stepped aside just before it paused" {
  var corners: List<(F64, F64)> = [(0.0, 0.0), (98.1, 0.0), (98.1, 0.1)]
  for _ in 0..10 {
    corners.extend([(100.0, 0.0), (100.2, 0.0), (100.2, 0.2), (100.0, 0.2)])
  }

  corners.push((100.0, 0.0))
  if each(false, true) { corners.reverse() }
  expect tapped([line("a", corners)], 50.0, 0.0) == ""
}

test "a trim clears each of 300 lines whose pen trembled as it slowed down" {
  var rng = random.new(1)
  for _ in 0..300 {
    corners = List.filled_by(241, step => {
      (100.0 * eased(F64(step) / 240.0) + 0.1 * rng.normal(), 0.1 * rng.normal())
    })

    expect tapped([line("a", corners)], 50.0, 0.0) == ""
  }
}

test "a 6 stops a trim only if its loop leaves the pass that its end is a part of" {
  six = line("6", [(0.0, 0.0), (0.0, 35.0), (5.0, 35.0), (5.0, 30.0), (1.5, 30.0)])
  expect tapped([six], 0.0, 0.0) == "6 0,30 0,35 5,35 5,30 1.5,30"

  small = line("6", [(0.0, 0.0), (0.0, 33.0), (3.0, 33.0), (3.0, 30.0), (1.5, 30.0)])
  expect tapped([small], 0.0, 0.0) == ""
}

// A line that starts and stops slowly. Its pen trembles by up to 0.15 of its width along and across
// it, and may thin toward the ends. The middle point has the full width.
fn trembling_line(edit rng: Rng, width: F64) -> Line {
  (length, heading) = (width * (1.0 + 50.0 * rng.float()), 7.0 * rng.float())
  (steps, pause) = (2 * rng.between(1, 100), rng.below(40))
  (tremble, thinning) = (0.3 * width * rng.float(), if rng.chance(0.5) { rng.float() } else { 0.0 })
  points = List.filled_by(steps + 2 * pause + 1, step => {
    t = (F64(step - pause) / F64(steps)).clamp(0.0, 1.0)
    along = length * eased(t) + tremble * (rng.float() - 0.5)
    across = tremble * (rng.float() - 0.5)
    point(
      along * heading.cos() - across * heading.sin(),
      along * heading.sin() + across * heading.cos(),
      width * (1.0 - thinning * (2.0 * t - 1.0).powi(8)),
    )
  })

  Line.new("a", points)
}

test "a trim takes all of a lone line, however its pen trembled as it started or stopped" (
  seed: Int,
) {
  var rng = random.new(seed)
  lone = trembling_line(edit rng, each(0.5, 2.0, 20.0))
  at = lone.points()[rng.below(lone.points().size)]
  expect erase([lone], Eraser { ..trim, crumb_length: 0.0 }, [(at.x, at.y)]).strokes.is_empty()
}

fn expect_copies_to_go(seed: Int) {
  var rng = random.new(seed)
  lone = trembling_line(edit rng, 2.0)
  out = copy lone.points()
  thin = Line.new("b", out.map(at => point(at.x, at.y, at.width * 0.1)), is_locked: true)
  page =
    each([lone, lone].list(), [lone, thin].list(), [Line.new("a", out + out.reversed())].list())
  at = out[rng.below(out.size)]
  left = erase(page, Eraser { ..trim, crumb_length: 0.0 }, [(at.x, at.y)]).strokes
  expect left.all(stroke => stroke.is_locked)
}

test "a trim takes all of such a line, even if it's pasted in place or retraced" (seed: Int) {
  expect_copies_to_go(seed)
}

test "a retraced line goes even if it trembled just a width from where it turned back" {
  expect_copies_to_go(2815)
}

test "a trim runs past a step in a bar, and stops at the stem of a T" {
  bar = line("bar", [(0.0, 0.0), (91.0, 0.0), (91.0, 1.0), (200.0, 1.0)], width: 10.0)
  stem = line("stem", [(100.0, -50.0), (100.0, 1.0)], width: 10.0)
  expect tapped([bar, stem], 10.0, 0.0) == "bar 100,1 200,1; stem 100,-50 100,1"
  expect tapped([bar, stem], 190.0, 1.0) == "bar 0,0 91,0 91,1 100,1; stem 100,-50 100,1"
}

// Its bend is the given way to the right of x = 50.
fn hairpin(reach: F64) -> Line {
  line("a", [(0.0, 0.0), (50.0 + reach, 0.0), (50.0 + reach, 3.0), (0.0, 3.0)])
}

test "a dot stops a trim on each pass that touches it" {
  page = [hairpin(50.0), line("dot", [(50.0, 1.25)])]
  expect tapped(page, 100.0, 1.5) == "a 0,0 50,0; a 50,3 0,3; dot 50,1.25"
}

test "a pass goes on while it's no further than the two widths" {
  dot = line("dot", [(50.0, 1.0)])
  within = line("a", [(0.0, 0.0), (52.0, 0.0), (54.0, 1.0), (52.0, 2.5), (0.0, 2.5)])
  beyond = line("a", [(0.0, 0.0), (52.0, 0.0), (54.001, 1.0), (52.0, 2.5), (0.0, 2.5)])
  expect tapped([within, dot], 0.0, 4.5) == "a 0,0 50,0; dot 50,1"
  expect tapped([beyond, dot], 0.0, 4.5) == "a 0,0 52,0 54.001,1 52,2.5 50,2.5; dot 50,1"
}

test "each of a pass's equally near spots stops a trim" {
  page = [hairpin(2.0), line("dot", [(50.0, 1.5)])]
  expect tapped(page, 0.0, -2.0) == "a 50,0 52,0 52,3 0,3; dot 50,1.5"
  expect tapped(page, 0.0, 5.0) == "a 0,0 52,0 52,3 50,3; dot 50,1.5"
}

test "a trim stops at the spot nearest to a T's stem, however uneven the bar is" (seed: Int) {
  var rng = random.new(seed)
  (tremble, is_mouse) = (rng.float(), rng.chance(0.5))
  corners = List.filled_by(401, step => {
    y = 2.0 * tremble * rng.float()
    (F64(step) / 2.0 + tremble * rng.float(), if is_mouse { y.round() } else { y })
  })

  (x, y) = (90.0 + 20.0 * rng.float(), -15.0 * rng.float())
  page = [line("bar", corners, width: 20.0), line("stem", [(x, -90.0), (x, y)], width: 20.0)]
  tap = each(10.0, 190.0)
  [piece, _] = erase(page, trim, [(tap, 0.0)]).strokes else panic("both strokes are left")
  end = ends_of(piece)[if tap < x { 0 } else { 1 }]
  for index in 1..corners.size {
    ((x1, y1), (x2, y2)) = (corners[index - 1], corners[index])
    for t in [0.0, 0.25, 0.5, 0.75] {
      distance = (x1 + t * (x2 - x1) - x).hypot(y1 + t * (y2 - y1) - y)
      expect (end.x - x).hypot(end.y - y) <= distance + 1e-9
    }
  }
}
