// Checks that an end stops a trim once on each pass that a stroke makes by it.
import eraser { Eraser, erase }
import random { Rng }
import ./drawing { Line, line, point }
import ./erasers { tapped, trim }

// How far a hand has gone, from 0 to 1, when the fraction t of its time has passed.
fn eased(t: F64) -> F64 { 10.0 * t.powi(3) - 15.0 * t.powi(4) + 6.0 * t.powi(5) }

test "a lone line leaves no dot if its pen stepped aside just before it paused" {
  var corners: List<(F64, F64)> = [(0.0, 0.0), (98.1, 0.0), (98.1, 0.1)]
  for _ in 0..10 {
    corners.extend([(100.0, 0.0), (100.2, 0.0), (100.2, 0.2), (100.0, 0.2)])
  }

  corners.push((100.0, 0.0))
  if each(false, true) { corners.reverse() }
  expect tapped([line("a", corners)], 50.0, 0.0) == ""
}

test "a trim clears each of 300 lines whose pen trembled as it slowed down" {
  var rng = random.new(1)
  for _ in 0..300 {
    corners = List.filled_by(241, step => {
      (100.0 * eased(F64(step) / 240.0) + 0.1 * rng.normal(), 0.1 * rng.normal())
    })

    expect tapped([line("a", corners)], 50.0, 0.0) == ""
  }
}

test "a 6 stops a trim only if its loop leaves the pass that its end is a part of" {
  six = line("6", [(0.0, 0.0), (0.0, 35.0), (5.0, 35.0), (5.0, 30.0), (1.5, 30.0)])
  expect tapped([six], 0.0, 0.0) == "6 0,30 0,35 5,35 5,30 1.5,30"

  small = line("6", [(0.0, 0.0), (0.0, 33.0), (3.0, 33.0), (3.0, 30.0), (1.5, 30.0)])
  expect tapped([small], 0.0, 0.0) == ""
}

// A line that starts and stops slowly. Its pen trembles by up to 0.15 of its width along and across
// it, and may thin toward the ends. The middle point has the full width.
fn trembling_line(edit rng: Rng, width: F64) -> Line {
  (length, heading) = (width * (1.0 + 50.0 * rng.float()), 7.0 * rng.float())
  (steps, pause) = (2 * rng.between(1, 100), rng.below(40))
  (tremble, thinning) = (0.3 * width * rng.float(), if rng.chance(0.5) { rng.float() } else { 0.0 })
  points = List.filled_by(steps + 2 * pause + 1, step => {
    t = (F64(step - pause) / F64(steps)).clamp(0.0, 1.0)
    along = length * eased(t) + tremble * (rng.float() - 0.5)
    across = tremble * (rng.float() - 0.5)
    point(
      along * heading.cos() - across * heading.sin(),
      along * heading.sin() + across * heading.cos(),
      width * (1.0 - thinning * (2.0 * t - 1.0).powi(8)),
    )
  })

  Line.new("a", points)
}

test "a trim takes all of a lone line, however its pen trembled as it started or stopped" (
  seed: Int,
) {
  var rng = random.new(seed)
  lone = trembling_line(edit rng, each(0.5, 2.0, 20.0))
  at = lone.points()[rng.below(lone.points().size)]
  expect erase([lone], Eraser { ..trim, crumb_length: 0.0 }, [(at.x, at.y)]).strokes.is_empty()
}

fn expect_copies_to_go(seed: Int) {
  var rng = random.new(seed)
  lone = trembling_line(edit rng, 2.0)
  out = copy lone.points()
  thin = Line.new("b", out.map(at => point(at.x, at.y, at.width * 0.1)), is_locked: true)
  page =
    each([lone, lone].list(), [lone, thin].list(), [Line.new("a", out + out.reversed())].list())
  at = out[rng.below(out.size)]
  left = erase(page, Eraser { ..trim, crumb_length: 0.0 }, [(at.x, at.y)]).strokes
  expect left.all(stroke => stroke.is_locked)
}

test "a trim takes all of such a line, even if it's pasted in place or retraced" (seed: Int) {
  expect_copies_to_go(seed)
}

test "a retraced line goes even if it trembled just a width from where it turned back" {
  expect_copies_to_go(2815)
}
