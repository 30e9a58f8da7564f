// Checks that an end stops a trim once on each pass that a stroke makes by it.
import eraser { Eraser, erase }
import random
import ./drawing { Line, described, line }

const trim = Eraser { mode: :trim, radius: 2.0 }

fn tapped(page: [Line], x: F64, y: F64) -> Text { described(erase(page, trim, [(x, y)]).strokes) }

// How far a hand has gone, from 0 to 1, when the fraction t of its time has passed.
fn eased(t: F64) -> F64 { 10.0 * t.powi(3) - 15.0 * t.powi(4) + 6.0 * t.powi(5) }

test "a lone line leaves no dot if its pen stepped aside just before it paused" {
  var corners: List<(F64, F64)> = [(0.0, 0.0), (98.1, 0.0), (98.1, 0.1)]
  for _ in 0..10 {
    corners.extend([(100.0, 0.0), (100.2, 0.0), (100.2, 0.2), (100.0, 0.2)])
  }

  corners.push((100.0, 0.0))
  if each(false, true) { corners.reverse() }
  expect tapped([line("a", corners)], 50.0, 0.0) == ""
}

test "a trim clears each of 300 lines whose pen trembled as it slowed down" {
  var rng = random.new(1)
  for _ in 0..300 {
    corners = List.filled_by(241, step => {
      (100.0 * eased(F64(step) / 240.0) + 0.1 * rng.normal(), 0.1 * rng.normal())
    })

    expect tapped([line("a", corners)], 50.0, 0.0) == ""
  }
}

test "a 6 stops a trim only if its loop leaves the pass that its end is a part of" {
  six = line("6", [(0.0, 0.0), (0.0, 35.0), (5.0, 35.0), (5.0, 30.0), (1.5, 30.0)])
  expect tapped([six], 0.0, 0.0) == "6 0,30 0,35 5,35 5,30 1.5,30"

  small = line("6", [(0.0, 0.0), (0.0, 33.0), (3.0, 33.0), (3.0, 30.0), (1.5, 30.0)])
  expect tapped([small], 0.0, 0.0) == ""
}
