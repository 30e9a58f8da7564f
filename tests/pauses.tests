// A real pen trembles as it rests, which adds length to its line but covers little ground.
import eraser { Eraser, erase }
import random { Rng }
import ./drawing { Line, described, line }
import ./erasers { cut, trim }

fn paused_line(lead_in: [(F64, F64)] = []) -> Line {
  var corners = copy lead_in
  for _ in 0..10 {
    corners.extend([(0.0, 0.0), (0.2, 0.0), (0.2, 0.2), (0.0, 0.2)])
  }

  line("a", corners + [(0.0, 0.0), (50.0, 0.0)])
}

// Returns samples within a square that has one corner at the origin.
fn tremble(edit rng: Rng, samples: Size, side: F64) -> List<(F64, F64)> {
  List.filled_by(samples, _ => (side * rng.float(), side * rng.float()))
}

test "a trim leaves no dot where the pen paused" {
  expect erase([paused_line()], trim, [(25.0, 0.0)]).strokes.is_empty()
  expect erase([paused_line([(-50.0, 0.0)])], trim, [(25.0, 0.0)]).strokes.is_empty()
}

test "a trim clears each of 200 lines that began with a tremble" {
  var rng = random.new(1)
  for _ in 0..200 {
    // In a square of this side, each coordinate has a standard deviation of about 0.1.
    page = [line("a", tremble(edit rng, 30, 0.35) + [(50.0, 0.0)])]
    expect erase(page, trim, [(25.0, 0.0)]).strokes.is_empty()
  }
}

test "what a cut leaves of a pause is a crumb or not by its size" {
  swipe: List<(F64, F64)> = [(3.5, 0.0), (60.0, 0.0)]
  expect erase([paused_line()], cut, swipe).strokes.is_empty()
  expect erase([paused_line()], Eraser { ..cut, crumb_length: 0.6 }, swipe).strokes.is_empty()

  left = erase([paused_line()], Eraser { ..cut, crumb_length: 0.5 }, swipe).strokes
  expect left.size == 1 and described(left).ends_with(" 0,0.2 0,0 0.5,0")
}

test "a loop stops a trim only if its size is more than the stroke's width" {
  wide = line("a", [(0.0, 0.0), (52.0, 0.0), (52.0, 2.0), (50.0, 2.0), (50.0, -30.0)])
  expect described(erase([wide], trim, [(10.0, 0.0)]).strokes) == "a 50,0 52,0 52,2 50,2 50,-30"

  tight = line("a", [(0.0, 0.0), (51.2, 0.0), (51.2, 1.2), (50.0, 1.2), (50.0, -30.0)])
  expect erase([tight], trim, [(10.0, 0.0)]).strokes.is_empty()
}

test "a loop that's large enough still has to be long enough" {
  // Its end rests on it, and closes a loop whose size is about 2.06 and whose length is 3.5.
  hook = line("a", [(0.0, 0.0), (51.0, 0.0), (51.0, 1.9), (50.2, 1.9)])
  expect erase([hook], trim, [(10.0, 0.0)]).strokes.is_empty()
}

test "a lone line leaves no dot, wherever and however long its pen paused" (seed: Int) {
  var rng = random.new(seed), corners = List<(F64, F64)>()
  for stop in 0..2 + rng.below(4) {
    pause = tremble(edit rng, 1 + rng.below(100), 0.3 * rng.float())
    corners.append(pause.map(((x, y)) => (x + 20.0 * F64(stop), y)))
  }

  if rng.chance(0.5) { corners.reverse() }
  page = [line("a", corners)]
  expect erase(page, trim, [(20.0 * rng.float(), 0.0)]).strokes.is_empty()
  expect erase(page, cut, [(3.5, 0.0), (200.0, 0.0)]).strokes.is_empty()
}
