// Times the jobs that have a deadline in an optimized build, and fails if one misses it.
import eraser { Eraser, NoData, Point, Stroke, erase }
import random

type Line = Stroke<Int, NoData>

fn point(x: F64, y: F64) -> Point<NoData> { Point { x, y, width: 2.0, data: NoData {} } }

fn trim_past_a_long_pause() -> Duration {
  var rng = random.new(1)
  pause = List.filled_by(4000, _ => point(0.2 * rng.float(), 0.2 * rng.float()))
  page = [Line.new(1, pause + [point(0.0, 0.0), point(50.0, 0.0)])]

  began = Clock.monotonic()
  erasure = erase(page, Eraser { mode: :trim, radius: 2.0 }, [(25.0, 0.0)])
  taken = Clock.monotonic() - began
  if not erasure.strokes.is_empty() { panic("the trim left something") }
  taken
}

fn undo_of_many_strokes() -> Duration {
  page = List.filled_by(40_000, id => Line.new(id, [point(F64(id), 0.0), point(F64(id), 5.0)]))
  erasure = erase(page, Eraser { mode: :whole, radius: 2.0 }, [(0.0, 0.0), (40_000.0, 0.0)])
  var strokes = copy erasure.strokes
  if not strokes.is_empty() { panic("the swipe left something") }

  began = Clock.monotonic()
  erasure.change.undo(edit strokes)
  taken = Clock.monotonic() - began
  if strokes.map(stroke => stroke.id) != page.map(stroke => stroke.id) {
    panic("the undo is wrong")
  }

  taken
}

// Every second stroke is a row lower, where one swipe takes them all.
fn dash(id: Int) -> Line {
  y = if id % 2 == 1 { 0.0 } else { 50.0 }
  Line.new(id, [point(F64(id), y), point(F64(id), y + 5.0)])
}

fn fitted_undo_of_many_strokes() -> Duration {
  page = List.filled_by(80_000, id => dash(id))
  erasure = erase(page, Eraser { mode: :whole, radius: 2.0 }, [(0.0, 0.0), (80_000.0, 0.0)])
  if erasure.strokes.size != 40_000 { panic("the swipe didn't take every second stroke") }
  var strokes = [dash(-1)] + erasure.strokes + [dash(80_000)]

  began = Clock.monotonic()
  fit = erasure.change.reversed().fit_to(strokes)
  fit.change.apply(edit strokes)
  taken = Clock.monotonic() - began
  if strokes.map(stroke => stroke.id) != List.filled_by(80_002, index => index - 1) {
    panic("the fitted undo is wrong")
  }

  if not fit.skipped.is_empty() { panic("the fit skipped something") }
  taken
}

fn main() -> u8 {
  // The best of a few runs leaves out the time that a busy machine gave to other work.
  var trim = trim_past_a_long_pause(), undo = undo_of_many_strokes()
  var fit = fitted_undo_of_many_strokes()
  for _ in 0..4 {
    trim = min(trim, trim_past_a_long_pause())
    undo = min(undo, undo_of_many_strokes())
    fit = min(fit, fitted_undo_of_many_strokes())
  }

  Console.print("a trim past a pause of 4,000 points: {trim}")
  Console.print("an undo of 40,000 strokes: {undo}")
  Console.print("a fitted undo of 40,000 strokes among 80,000: {fit}")
  if max(trim, undo) < 100ms and fit < 250ms { 0 } else { 1 }
}
