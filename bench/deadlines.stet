// Times large undos in an optimized build, and fails if one is slow or wrong.
import eraser { Eraser, erase }
import ./timing { Line, check_deadline, point }

fn undo_of_many_strokes() -> Duration {
  page = List.filled_by(40_000, id => Line.new(id, [point(F64(id), 0.0), point(F64(id), 5.0)]))
  erasure = erase(page, Eraser { mode: :whole, radius: 2.0 }, [(0.0, 0.0), (40_000.0, 0.0)])
  var strokes = copy erasure.strokes
  if not strokes.is_empty() { panic("the swipe left something") }

  began = Clock.monotonic()
  erasure.change.undo(edit strokes)
  taken = Clock.monotonic() - began
  if strokes.map(stroke => stroke.id) != page.map(stroke => stroke.id) {
    panic("the undo is wrong")
  }

  taken
}

// Every second stroke is a row lower, where one swipe takes them all.
fn dash(id: Int) -> Line {
  y = if id % 2 == 1 { 0.0 } else { 50.0 }
  Line.new(id, [point(F64(id), y), point(F64(id), y + 5.0)])
}

fn fitted_undo_of_many_strokes() -> Duration {
  page = List.filled_by(80_000, id => dash(id))
  erasure = erase(page, Eraser { mode: :whole, radius: 2.0 }, [(0.0, 0.0), (80_000.0, 0.0)])
  if erasure.strokes.size != 40_000 { panic("the swipe didn't take every second stroke") }
  var strokes = [dash(-1)] + erasure.strokes + [dash(80_000)]

  began = Clock.monotonic()
  fit = erasure.change.reversed().fit_to(strokes)
  fit.change.apply(edit strokes)
  taken = Clock.monotonic() - began
  if strokes.map(stroke => stroke.id) != List.filled_by(80_002, index => index - 1) {
    panic("the fitted undo is wrong")
  }

  if not fit.skipped.is_empty() { panic("the fit skipped something") }
  taken
}

fn main() {
  check_deadline("an undo of 40,000 strokes", 100ms, undo_of_many_strokes)
  check_deadline("a fitted undo of 40,000 strokes among 80,000", 250ms, fitted_undo_of_many_strokes)
}
