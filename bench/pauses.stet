// Times a trim past each kind of small pause, with each kind of ink beside it, and fails if one is
// slow or wrong. Quadratic time would take over 10 s.
import eraser { Eraser, NoData, Point, Stroke, erase }
import random

type Line = Stroke<Int, NoData>

type Fidget = tremble | flicker | toggle | creep | circle

// Where the pause is drawn twice, the trim goes through both, and compares each with both.
table Beside    | deadline: Duration {
  nothing       | 1s
  dot           | 1s
  touching_dot  | 1s
  row_of_dots   | 1s
  stem          | 1s
  paused_dot    | 1s
  paused_line   | 1s
  own_end       | 1s
  own_hook      | 1s
  own_pause     | 1s
  pasted_copy   | 4s
  reversed_copy | 4s
  longer_copy   | 4s
  retracing     | 4s
}

fn point(x: F64, y: F64) -> Point<NoData> { Point { x, y, width: 2.0, data: NoData {} } }

// Returns 32,000 points in a square of side 0.2, and then its corner.
fn pause(fidget: Fidget, x: F64, y: F64) -> List<Point<NoData>> {
  var rng = random.new(1)
  points = List.filled_by(32_000, step => {
    (across, down) = match fidget {
      :tremble => (rng.float(), rng.float())
      :flicker => (F64(rng.below(2)), F64(rng.below(2)))
      :toggle => (F64(rng.below(2)), 0.0)
      :creep => (F64(step) / 32_000.0, 0.0)
      :circle => (0.5 + 0.5 * F64(step).cos(), 0.5 + 0.5 * F64(step).sin())
    }

    point(x + 0.2 * across, y + 0.2 * down)
  })

  points + [point(x, y)]
}

// Stroke 0 runs along y = 0, and pauses at x = 50. Its wide start makes it look further for ends.
fn page_with(fidget: Fidget, beside: Beside) -> List<Line> {
  lead_in: List<Point<NoData>> = [Point { ..point(0.0, 0.0), width: 4.0 }, point(20.0, 0.0)]
  start = lead_in + pause(fidget, 50.0, 0.0)
  straight = start + [point(100.0, 0.0)]
  strokes: List<List<Point<NoData>>> = match beside {
    :nothing => [straight]
    :dot => [straight, [point(51.8, 2.1)]]
    :touching_dot => [straight, [point(51.0, 0.5)]]
    :row_of_dots => [straight] + List.filled_by(10, n => [point(51.8 + 0.01 * F64(n), 2.1)].list())
    :stem => [straight, [point(51.8, 30.0), point(51.8, 2.1)]]
    :paused_dot => [straight, pause(fidget, 51.8, 2.1)]
    :paused_line => [straight, [point(0.0, 30.0)] + pause(fidget, 50.0, 1.0) + [point(99.0, 30.0)]]
    :own_end => [straight + [point(100.0, 30.0), point(51.8, 2.1)]]
    :own_hook => [start + [point(55.0, 0.0), point(55.0, 1.5), point(50.1, 1.5)]]
    :own_pause => [straight + [point(99.0, 30.0)] + pause(fidget, 50.0, 1.0) + [point(0.0, 30.0)]]
    :pasted_copy => [straight, straight]
    :reversed_copy => [straight, straight.reversed()]
    :longer_copy => [straight, [point(-40.0, 0.0)] + straight]
    :retracing => [straight + straight.reversed()]
  }

  List.filled_by(strokes.size, id => Line.new(id, strokes[id]))
}

fn time_trim(fidget: Fidget, beside: Beside) -> Duration {
  page = page_with(fidget, beside)
  began = Clock.monotonic()
  erasure = erase(page, Eraser { mode: :trim, radius: 2.0 }, [(10.0, 0.0)])
  taken = Clock.monotonic() - began
  left = erasure.strokes.filter(piece => piece.id == 0).map(piece => piece.points()[0].x.round())
  if left != if beside is :touching_dot { [51.0].list() } else { [] } {
    panic("the trim is wrong for {fidget} beside {beside}")
  }

  taken
}

fn main() -> u8 {
  for beside in Beside.all {
    for fidget in Fidget.all {
      // A second run leaves out the time that a busy machine gave to other work.
      var taken = time_trim(fidget, beside)
      if beside.deadline <= taken < 10s { taken = time_trim(fidget, beside) }
      Console.print("{fidget} beside {beside}: {taken}")
      if taken >= beside.deadline { return 1 }
    }
  }

  0
}
