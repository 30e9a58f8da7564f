// Times the eraser on each kind of long pause in an optimized build, and fails if it's slow or
// wrong. A search for crossings that took quadratic time would miss these deadlines by far.
import eraser { Eraser, Mode, NoData, Point, erase }
import random
import ./timing { Line, check_deadline, point }

// What a pen does while it pauses.
type Fidget =
  | rest     // It repeats one point.
  | press    // It stays at one point, but its width changes.
  | tremble  // It jumps about in a square.
  | flicker  // It jumps among that square's corners.
  | toggle   // It jumps between two of them.
  | creep    // It moves slowly along one side.
  | circle   // It goes around inside the square, in a few steps each time.
  | whirl    // It goes smoothly around the first corner, a side's length away.

// Returns the points of a pause in a square whose first corner is (x, y), and then that corner.
fn pause(
  fidget: Fidget,
  x: F64,
  y: F64,
  count: Size = 32_000,
  side: F64 = 0.2,
) -> List<Point<NoData>> {
  var rng = random.new(1)
  points = List.filled_by(count, step => {
    (across, down) = match fidget {
      :rest | :press => (0.0, 0.0)
      :tremble => (rng.float(), rng.float())
      :flicker => (F64(rng.below(2)), F64(rng.below(2)))
      :toggle => (F64(rng.below(2)), 0.0)
      :creep => (F64(step) / F64(count), 0.0)
      :circle => (0.5 + 0.5 * F64(step).cos(), 0.5 + 0.5 * F64(step).sin())
      :whirl => ((0.1 * F64(step)).cos(), (0.1 * F64(step)).sin())
    }

    at = point(x + side * across, y + side * down)
    if fidget is :press { Point { ..at, width: 4.0 * rng.float() } } else { at }
  })

  points + [point(x, y)]
}

// Times one gesture. `is_right` is given the pieces that are left of the page's first stroke.
fn check_gesture(
  title: Str,
  deadline: Duration,
  strokes: [List<Point<NoData>>],
  eraser: Eraser,
  path: [(F64, F64)],
  is_right: fn([Line]) -> Bool,
) {
  page = List.filled_by(strokes.size, id => Line.new(id, strokes[id]))
  check_deadline(title, deadline, () => {
    began = Clock.monotonic()
    erasure = erase(page, eraser, path)
    taken = Clock.monotonic() - began
    if not is_right(erasure.strokes.filter(piece => piece.id == 0)) { panic("{title} is wrong") }
    taken
  })
}

const trim = Eraser { mode: :trim, radius: 2.0 }

fn check_lone_lines() {
  starting = pause(:tremble, 0.0, 0.0, count: 4000) + [point(50.0, 0.0)]
  check_all_goes("a trim past a tremble at the start", 100ms, starting, trim, [(25.0, 0.0)])

  resting = [point(0.0, 0.0)] + pause(:rest, 50.0, 0.0, count: 100_000) + [point(100.0, 0.0)]
  check_all_goes("a trim past a rest", 1s, resting, Eraser { ..trim, radius: 1.0 }, [(0.0, 0.0)])

  tremble = pause(:tremble, 50.0, 0.0, count: 100_000, side: 0.1)
  trembling = [point(0.0, 0.0)] + tremble + [point(100.0, 0.0)]
  swipe = [(50.0, -20.0), (50.0, 20.0)]
  check_all_goes("a trim over a tremble", 1s, trembling, Eraser { ..trim, radius: 5.0 }, swipe)
}

fn check_all_goes(
  title: Str,
  deadline: Duration,
  points: List<Point<NoData>>,
  eraser: Eraser,
  path: [(F64, F64)],
) {
  check_gesture(title, deadline, [points], eraser, path, left => left.is_empty())
}

// Ink that's all under the eraser goes quickly in every mode, however dense it is.
fn check_under_eraser(fidget: Fidget, side: F64, mode: Mode) {
  dense = pause(fidget, 50.0, 0.0, count: 100_000, side: side)
  line = [point(0.0, 0.0), point(40.0, 0.0)] + dense + [point(60.0, 0.0), point(100.0, 0.0)]
  posts = [20.0, 80.0].map(x => [point(x, -9.0), point(x, 9.0)].list())
  wanted: List<List<(F64, F64)>> = match mode {
    :whole => []
    :cut => [[(0.0, 0.0), (35.0, 0.0)], [(65.0, 0.0), (100.0, 0.0)]]
    :trim => [[(0.0, 0.0), (20.0, 0.0)], [(80.0, 0.0), (100.0, 0.0)]]
  }

  (eraser, swipe) = (Eraser { mode, radius: 14.0 }, [(50.0, -50.0), (50.0, 50.0)])
  check_gesture("{mode} over {fidget}", 1s, [line] + posts, eraser, swipe, left => {
    left.map(piece => piece.points().map(at => (at.x.round_to(6), at.y.round_to(6)))) == wanted
  })
}

// Where the pause is drawn twice, the trim goes through both, and compares each with both.
table Beside    | deadline: Duration {
  nothing       | 1s
  dot           | 1s
  touching_dot  | 1s
  row_of_dots   | 1s
  stem          | 1s
  paused_dot    | 1s
  paused_line   | 1s
  own_end       | 1s
  own_hook      | 1s
  own_pause     | 1s
  pasted_copy   | 4s
  reversed_copy | 4s
  longer_copy   | 4s
  retracing     | 4s
}

// A trim runs past a small pause, whatever ink lies beside it.
fn check_beside(fidget: Fidget, beside: Beside) {
  wanted: List<F64> = if beside is :touching_dot { [51.0] } else { [] }
  strokes = strokes_with(fidget, beside)
  check_gesture("{fidget} beside {beside}", beside.deadline, strokes, trim, [(10.0, 0.0)], left => {
    left.map(piece => piece.points()[0].x.round()) == wanted
  })
}

// Stroke 0 runs along y = 0, and pauses at x = 50. Its wide start makes it look further for ends.
fn strokes_with(fidget: Fidget, beside: Beside) -> List<List<Point<NoData>>> {
  lead_in: List<Point<NoData>> = [Point { ..point(0.0, 0.0), width: 4.0 }, point(20.0, 0.0)]
  start = lead_in + pause(fidget, 50.0, 0.0)
  straight = start + [point(100.0, 0.0)]
  match beside {
    :nothing => [straight]
    :dot => [straight, [point(51.8, 2.1)]]
    :touching_dot => [straight, [point(51.0, 0.5)]]
    :row_of_dots => [straight] + List.filled_by(10, n => [point(51.8 + 0.01 * F64(n), 2.1)].list())
    :stem => [straight, [point(51.8, 30.0), point(51.8, 2.1)]]
    :paused_dot => [straight, pause(fidget, 51.8, 2.1)]
    :paused_line => [straight, [point(0.0, 30.0)] + pause(fidget, 50.0, 1.0) + [point(99.0, 30.0)]]
    :own_end => [straight + [point(100.0, 30.0), point(51.8, 2.1)]]
    :own_hook => [start + [point(55.0, 0.0), point(55.0, 1.5), point(50.1, 1.5)]]
    :own_pause => [straight + [point(99.0, 30.0)] + pause(fidget, 50.0, 1.0) + [point(0.0, 30.0)]]
    :pasted_copy => [straight, straight]
    :reversed_copy => [straight, straight.reversed()]
    :longer_copy => [straight, [point(-40.0, 0.0)] + straight]
    :retracing => [straight + straight.reversed()]
  }
}

fn main() {
  check_lone_lines()
  for mode in Mode.all {
    for fidget in [Fidget.press, :tremble, :flicker] { check_under_eraser(fidget, 0.1, mode) }
    for fidget in [Fidget.creep, :whirl] { check_under_eraser(fidget, 1.0, mode) }
  }

  for beside in Beside.all {
    for fidget in [Fidget.tremble, :flicker, :toggle, :creep, :circle] {
      check_beside(fidget, beside)
    }
  }
}
