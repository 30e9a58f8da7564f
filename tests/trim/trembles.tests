// A real pen trembles as it slows down or rests, which adds length to its line but covers little
// ground. That mustn't stop a trim.
import eraser { Eraser, erase }
import random { Rng }
import ../drawing { Line, line, paused_line, point }
import ../erasers { cut, tapped, trim }

// Returns samples within a square that has one corner at the origin.
fn tremble(edit rng: Rng, samples: Size, side: F64) -> List<(F64, F64)> {
  List.filled_by(samples, _ => (side * rng.float(), side * rng.float()))
}

test "a trim leaves no dot where the pen paused" {
  expect erase([paused_line()], trim, [(25.0, 0.0)]).strokes.is_empty()
  expect erase([paused_line([(-50.0, 0.0)])], trim, [(25.0, 0.0)]).strokes.is_empty()
}

test "a trim clears each of 200 lines that began with a tremble" {
  var rng = random.new(1)
  for _ in 0..200 {
    // In a square of this side, each coordinate has a standard deviation of about 0.1.
    page = [line("a", tremble(edit rng, 30, 0.35) + [(50.0, 0.0)])]
    expect erase(page, trim, [(25.0, 0.0)]).strokes.is_empty()
  }
}

test "a lone line leaves no dot, wherever and however long its pen paused" (seed: Int) {
  var rng = random.new(seed), corners = List<(F64, F64)>()
  for stop in 0..2 + rng.below(4) {
    pause = tremble(edit rng, 1 + rng.below(100), 0.3 * rng.float())
    corners.append(pause.map(((x, y)) => (x + 20.0 * F64(stop), y)))
  }

  if rng.chance(0.5) { corners.reverse() }
  page = [line("a", corners)]
  expect erase(page, trim, [(20.0 * rng.float(), 0.0)]).strokes.is_empty()
  expect erase(page, cut, [(3.5, 0.0), (200.0, 0.0)]).strokes.is_empty()
}

test "a lone line leaves no dot if its pen stepped aside just before it paused" {
  var corners: List<(F64, F64)> = [(0.0, 0.0), (98.1, 0.0), (98.1, 0.1)]
  for _ in 0..10 {
    corners.extend([(100.0, 0.0), (100.2, 0.0), (100.2, 0.2), (100.0, 0.2)])
  }

  corners.push((100.0, 0.0))
  if each(false, true) { corners.reverse() }
  expect tapped([line("a", corners)], 50.0, 0.0) == ""
}

// How far a hand has gone, from 0 to 1, when the fraction t of its time has passed.
fn eased(t: F64) -> F64 { 10.0 * t.powi(3) - 15.0 * t.powi(4) + 6.0 * t.powi(5) }

test "a trim clears each of 300 lines whose pen trembled as it slowed down" {
  var rng = random.new(1)
  for _ in 0..300 {
    corners = List.filled_by(241, step => {
      (100.0 * eased(F64(step) / 240.0) + 0.1 * rng.normal(), 0.1 * rng.normal())
    })

    expect tapped([line("a", corners)], 50.0, 0.0) == ""
  }
}

// A line that starts and stops slowly. Its pen trembles by up to 0.15 of its width along and across
// it, and may thin toward the ends. The middle point has the full width.
fn trembling_line(edit rng: Rng, width: F64) -> Line {
  (length, heading) = (width * (1.0 + 50.0 * rng.float()), 7.0 * rng.float())
  (steps, pause) = (2 * rng.between(1, 100), rng.below(40))
  (tremble, thinning) = (0.3 * width * rng.float(), if rng.chance(0.5) { rng.float() } else { 0.0 })
  points = List.filled_by(steps + 2 * pause + 1, step => {
    t = (F64(step - pause) / F64(steps)).clamp(0.0, 1.0)
    along = length * eased(t) + tremble * (rng.float() - 0.5)
    across = tremble * (rng.float() - 0.5)
    point(
      along * heading.cos() - across * heading.sin(),
      along * heading.sin() + across * heading.cos(),
      width * (1.0 - thinning * (2.0 * t - 1.0).powi(8)),
    )
  })

  Line.new("a", points)
}

test "a trim takes all of a lone line, however its pen trembled as it started or stopped" (
  seed: Int,
) {
  var rng = random.new(seed)
  lone = trembling_line(edit rng, each(0.5, 2.0, 20.0))
  at = lone.points()[rng.below(lone.points().size)]
  expect erase([lone], Eraser { ..trim, crumb_length: 0.0 }, [(at.x, at.y)]).strokes.is_empty()
}

fn expect_copies_to_go(seed: Int) {
  var rng = random.new(seed)
  lone = trembling_line(edit rng, 2.0)
  out = copy lone.points()
  thin = Line.new("b", out.map(at => point(at.x, at.y, at.width * 0.1)), is_locked: true)
  page =
    each([lone, lone].list(), [lone, thin].list(), [Line.new("a", out + out.reversed())].list())
  at = out[rng.below(out.size)]
  left = erase(page, Eraser { ..trim, crumb_length: 0.0 }, [(at.x, at.y)]).strokes
  expect left.all(stroke => stroke.is_locked)
}

test "a trim takes all of such a line, even if it's pasted in place or retraced" (seed: Int) {
  expect_copies_to_go(seed)
}

test "a retraced line goes even if it trembled just a width from where it turned back" {
  expect_copies_to_go(2815)
}
