// Times the jobs that have to take under 0.1 s in an optimized build, and fails if one doesn't.
import eraser { Eraser, NoData, Point, Stroke, erase }
import random

type Line = Stroke<Int, NoData>

fn point(x: F64, y: F64) -> Point<NoData> { Point { x, y, width: 2.0, data: NoData {} } }

fn trim_past_a_long_pause() -> Duration {
  var rng = random.new(1)
  pause = List.filled_by(4000, _ => point(0.2 * rng.float(), 0.2 * rng.float()))
  page = [Line.new(1, pause + [point(0.0, 0.0), point(50.0, 0.0)])]

  began = Clock.monotonic()
  erasure = erase(page, Eraser { mode: :trim, radius: 2.0 }, [(25.0, 0.0)])
  taken = Clock.monotonic() - began
  if not erasure.strokes.is_empty() { panic("the trim left something") }
  taken
}

fn undo_of_many_strokes() -> Duration {
  page = List.filled_by(40_000, id => Line.new(id, [point(F64(id), 0.0), point(F64(id), 5.0)]))
  erasure = erase(page, Eraser { mode: :whole, radius: 2.0 }, [(0.0, 0.0), (40_000.0, 0.0)])
  var strokes = copy erasure.strokes
  if not strokes.is_empty() { panic("the swipe left something") }

  began = Clock.monotonic()
  erasure.change.undo(edit strokes)
  taken = Clock.monotonic() - began
  if strokes.map(stroke => stroke.id) != page.map(stroke => stroke.id) {
    panic("the undo is wrong")
  }

  taken
}

fn main() -> u8 {
  // The best of a few runs leaves out the time that a busy machine gave to other work.
  var trim = trim_past_a_long_pause(), undo = undo_of_many_strokes()
  for _ in 0..4 {
    trim = min(trim, trim_past_a_long_pause())
    undo = min(undo, undo_of_many_strokes())
  }

  Console.print("a trim past a pause of 4,000 points: {trim}")
  Console.print("an undo of 40,000 strokes: {undo}")
  if max(trim, undo) < 100ms { 0 } else { 1 }
}
