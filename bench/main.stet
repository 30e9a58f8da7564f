// Times the eraser on pages of about a million points.
import eraser { Eraser, Gesture, Mode, NoData, Point, Stroke }
import random { Rng }

type Line = Stroke<Int, NoData>

// A wandering line that's kept within a square of this size around its start.
fn scrawl(edit rng: Rng, id: Int, start_x: F64, start_y: F64, points: Size, size: F64) -> Line {
  var line = List<Point<NoData>>(), x = start_x, y = start_y, heading = rng.float() * 6.0
  for _ in 0..points {
    line.push(Point { x, y, width: 1.0 + rng.float(), data: NoData {} })
    heading += rng.float() - 0.5
    if max((x - start_x).abs(), (y - start_y).abs()) > size / 2.0 {
      heading = (start_y - y).atan2(start_x - x)
    }

    x += heading.cos()
    y += heading.sin()
  }

  Line.new(id, line)
}

// Drags the eraser across the page's diagonal, and fetches what to draw after each move.
fn time_drag(strokes: [Line], mode: Mode, size: F64, moves: Int) {
  began = Clock.monotonic()
  var gesture = Gesture<Int, NoData>.new(copy strokes, Eraser { mode, radius: 5.0 })
  started = Clock.monotonic()
  var drawn = 0
  for step in 0..=moves {
    along = size * F64(step) / F64(moves)
    if gesture.move_to(along, along) is some(area) { drawn += gesture.strokes_in(area).size }
  }

  moved = Clock.monotonic()
  erasure = gesture.finish()
  finished = Clock.monotonic()
  var restored = erasure.strokes
  erasure.change.undo(edit restored)
  Console.print(
    "  {mode}, {moves} moves: start {started - began}, each move {(moved - started) / moves}, "
      + "finish {finished - moved}, undo {Clock.monotonic() - finished} "
      + "({erasure.change.replacements.size} of {restored.size} changed, {drawn} redrawn)"
  )
}

fn time_page(title: Str, strokes: [Line], size: F64) {
  Console.print(title)
  for mode in Mode.all {
    for moves in [1, 1000] { time_drag(strokes, mode, size, moves) }
  }
}

fn main() {
  var rng = random.new(1), letters = List<Line>()
  for id in 0..40_000 {
    letters.push(scrawl(edit rng, id, F64(id % 200) * 10.0, F64(id / 200) * 10.0, 25, 12.0))
  }

  time_page("40,000 short strokes, written in rows", letters, 2000.0)
  rng.shuffle(edit letters)
  time_page("The same, drawn in a random order", letters, 2000.0)
  time_page("One scribble", [scrawl(edit rng, 0, 1000.0, 1000.0, 1_000_000, 2000.0)], 2000.0)
}
