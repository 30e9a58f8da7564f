// Checks that center lines which meet at one spot stop a trim only if one goes through the other.
import eraser { erase }
import random { Rng }
import ../drawing { Line, described, ends_of, line, rail }
import ../erasers { left, tapped, trim }

test "a crossing at a point of both strokes counts" {
  page = [
    line("a", [(0.1, 0.7), (50.3, 10.1), (100.0, 0.0)]),
    line("b", [(41.0, -20.0), (50.3, 10.1), (47.0, 40.0)]),
  ]

  expect left(page, [(100.0, 0.0)]) == "a 0.1,0.7 50.3,10.1"
}

test "a bend that only touches, as in a K, doesn't stop a trim" {
  arms = line("arms", [(50.0, 30.0), (70.0, 0.5), (90.0, 30.0)])
  expect left([rail(), arms], [(90.0, 0.0)]) == ""
}

fn stem() -> Line { line("stem", [(0.0, 0.0), (0.0, 100.0)]) }

// Their bend is on the stem's center line, and may be there twice in a row.
fn arms(last: (F64, F64)) -> Line {
  line("arms", [(40.0, 0.0)].list() + List.filled(each(1, 2), (0.0, 50.0)) + [last])
}

test "a K doesn't stop a trim, even if its bend is exactly on the stem's center line" {
  page = [stem(), arms((40.0, 100.0))]
  expect tapped(page, 0.0, 10.0) == described([page[1]])
  expect tapped(page, 40.0, 0.0) == described([page[0]])
}

test "a stroke that bends as it goes through another stops a trim" {
  page = [stem(), arms((-40.0, 60.0))]
  expect tapped(page, 0.0, 10.0) == "stem 0,50 0,100; {described([page[1]])}"
}

// A clock face with some position and tilt, whose hands are parts of strokes.
data Dial { x: F64, y: F64, tilt: F64 }

fn Dial.at(self, hour: Int, distance: F64) -> (F64, F64) {
  heading = @tilt + F64(hour) * 30.0.to_radians()
  (@x + distance * heading.cos(), @y + distance * heading.sin())
}

// Comes in from one hour and goes out to another. It may repeat the middle, or if it's straight,
// have no point there.
fn Dial.hands(self, edit rng: Rng, from: Int, to: Int) -> List<(F64, F64)> {
  repeats = rng.between(if (from - to).abs() == 6 { 0 } else { 1 }, 3)
  [@at(from, 50.0), @at(from, 40.0 * rng.float())].list()
    + List.filled(repeats, (@x, @y))
    + [@at(to, 40.0 * rng.float()), @at(to, 50.0)]
}

test "center lines that meet at one spot stop a trim just if one goes through the other" (
  seed: Int,
  is_one_stroke: Bool,
) {
  var rng = random.new(seed)
  dial = Dial { x: each(0.0, 70.0, 1e6) * rng.float(), y: 9.0, tilt: each(0.0, rng.float()) }
  [a, b, c, d] = rng.sample(List.filled_by(12, hour => hour), 4) else panic("there are four")
  var first = dial.hands(edit rng, a, b)
  second = dial.hands(edit rng, c, d)
  if is_one_stroke {
    for hour in b..=c + 12 * Int(c < b) { first.push(dial.at(hour, 90.0)) }
    first.extend(second)
  }

  if rng.chance(0.5) { first.reverse() }
  width = each(0.0, 2.0)
  var page: List<Line> = [line("a", first, width)]
  if not is_one_stroke { page.push(line("b", second, width)) }

  left = erase(page, trim, [dial.at(a, 50.0)]).strokes.filter(piece => piece.id == "a")
  goes_through = [c, d].count(hour => min(a, b) < hour < max(a, b)) == 1
  expect left.size == Int(goes_through)
  for piece in left {
    expect ends_of(piece).any(at => (at.x - dial.x).hypot(at.y - dial.y) < 1e-6)
  }
}
