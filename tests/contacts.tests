// Checks trims where two center lines meet without plainly crossing.
import eraser { erase }
import math { pi }
import random { Rng }
import ./drawing { Line, described, ends_of, line }
import ./erasers { tapped, trim }

fn stem() -> Line { line("stem", [(0.0, 0.0), (0.0, 100.0)]) }

// Their bend is on the stem's center line, and may be there twice in a row.
fn arms(last: (F64, F64)) -> Line {
  line("arms", [(40.0, 0.0)].list() + List.filled(each(1, 2), (0.0, 50.0)) + [last])
}

test "a K doesn't stop a trim, even if its bend is exactly on the stem's center line" {
  page = [stem(), arms((40.0, 100.0))]
  expect tapped(page, 0.0, 10.0) == described([page[1]])
  expect tapped(page, 40.0, 0.0) == described([page[0]])
}

test "a stroke that bends as it goes through another stops a trim" {
  page = [stem(), arms((-40.0, 60.0))]
  expect tapped(page, 0.0, 10.0) == "stem 0,50 0,100; {described([page[1]])}"
}

// A clock face with some position and tilt, whose hands are parts of strokes.
data Dial { x: F64, y: F64, tilt: F64 }

fn Dial.at(self, hour: Int, distance: F64) -> (F64, F64) {
  heading = @tilt + F64(hour) * 30.0.to_radians()
  (@x + distance * heading.cos(), @y + distance * heading.sin())
}

// Comes in from one hour and goes out to another. It may repeat the middle, or if it's straight,
// have no point there.
fn Dial.hands(self, edit rng: Rng, from: Int, to: Int) -> List<(F64, F64)> {
  repeats = rng.between(if (from - to).abs() == 6 { 0 } else { 1 }, 3)
  [@at(from, 50.0), @at(from, 40.0 * rng.float())].list()
    + List.filled(repeats, (@x, @y))
    + [@at(to, 40.0 * rng.float()), @at(to, 50.0)]
}

test "center lines that meet at one spot stop a trim just if one goes through the other" (
  seed: Int,
  is_one_stroke: Bool,
) {
  var rng = random.new(seed)
  dial = Dial { x: each(0.0, 70.0, 1e6) * rng.float(), y: 9.0, tilt: each(0.0, rng.float()) }
  [a, b, c, d] = rng.sample(List.filled_by(12, hour => hour), 4) else panic("there are four")
  var first = dial.hands(edit rng, a, b)
  second = dial.hands(edit rng, c, d)
  if is_one_stroke {
    for hour in b..=c + 12 * Int(c < b) { first.push(dial.at(hour, 90.0)) }
    first.extend(second)
  }

  if rng.chance(0.5) { first.reverse() }
  width = each(0.0, 2.0)
  var page: List<Line> = [line("a", first, width)]
  if not is_one_stroke { page.push(line("b", second, width)) }

  left = erase(page, trim, [dial.at(a, 50.0)]).strokes.filter(piece => piece.id == "a")
  goes_through = [c, d].count(hour => min(a, b) < hour < max(a, b)) == 1
  expect left.size == Int(goes_through)
  for piece in left {
    expect ends_of(piece).any(at => (at.x - dial.x).hypot(at.y - dial.y) < 1e-6)
  }
}

fn step(id: Str, is_locked: Bool = false) -> Line {
  line(id, [(0.0, 0.0), (50.0, 0.0), (50.0, 50.0), (100.0, 50.0)], is_locked: is_locked)
}

test "a trim runs past the bends of a stroke that was pasted in place" {
  expect tapped([step("a"), step("b")], 50.0, 25.0) == ""
  expect tapped([step("a"), step("b", is_locked: true)], 50.0, 25.0) == described([step("b")])

  post = line("post", [(80.0, 30.0), (80.0, 70.0)])
  expect tapped([step("a"), step("b"), post], 50.0, 25.0)
    == "a 80,50 100,50; b 80,50 100,50; post 80,30 80,70"
}

test "a trim takes both copies of a curve" {
  curve = List.filled_by(51, n => (2.0 * F64(n), 20.0 * (pi * F64(n) / 50.0).sin()))
  expect tapped([line("a", curve), line("b", curve)], 50.0, 20.0) == ""
}

test "a trim takes all of a stroke that retraces itself" {
  out = copy step("a").points()
  expect tapped([Line.new("a", out + out.reversed()[each(0, 1)..])], 50.0, 25.0) == ""
}

test "a trim stops where two strokes join or part" {
  bar = line("bar", [(0.0, 0.0), (100.0, 0.0)])
  other = line("other", [(40.0, -30.0), (40.0, 0.0), (60.0, 0.0), (60.0, each(30.0, -30.0))])
  expect tapped([bar, other], 10.0, 0.0) == "bar 40,0 100,0; {described([other])}"
  expect tapped([bar, other], 90.0, 0.0) == "bar 0,0 60,0; {described([other])}"
  expect tapped([bar, other], 50.0, 0.0).starts_with("bar 0,0 40,0; bar 60,0 100,0; other")
}

test "a stroke that comes back around to cross a shared stretch stops a trim there" {
  bar = line("bar", [(0.0, 0.0), (100.0, 0.0)])
  corners: List<(F64, F64)> = [(0.0, 0.0), (80.0, 0.0), (80.0, 30.0), (50.0, 30.0), (50.0, -30.0)]
  other = line("other", corners, is_locked: true)
  expect tapped([bar, other], 10.0, 0.0) == "bar 50,0 100,0; {described([other])}"

  retraced = line("e", corners + corners.reversed()[1..])
  expect tapped([retraced], 10.0, 0.0) == "e 50,0 80,0 80,30 50,30 50,-30 50,30 80,30 80,0 50,0"
}
