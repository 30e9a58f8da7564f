// Checks trims where two center lines meet without plainly crossing.
import eraser { Eraser, erase }
import ./drawing { Line, described, line }

const trim = Eraser { mode: :trim, radius: 2.0 }

fn tapped(page: [Line], x: F64, y: F64) -> Text { described(erase(page, trim, [(x, y)]).strokes) }

fn stem() -> Line { line("stem", [(0.0, 0.0), (0.0, 100.0)]) }

// Their bend is on the stem's center line, and may be there twice in a row.
fn arms(last: (F64, F64)) -> Line {
  line("arms", [(40.0, 0.0)].list() + List.filled(each(1, 2), (0.0, 50.0)) + [last])
}

test "a K doesn't stop a trim, even if its bend is exactly on the stem's center line" {
  page = [stem(), arms((40.0, 100.0))]
  expect tapped(page, 0.0, 10.0) == described([page[1]])
  expect tapped(page, 40.0, 0.0) == described([page[0]])
}

test "a stroke that bends as it goes through another stops a trim" {
  page = [stem(), arms((-40.0, 60.0))]
  expect tapped(page, 0.0, 10.0) == "stem 0,50 0,100; {described([page[1]])}"
}

test "a small 6 doesn't stop a trim, even if it ends exactly on its own center line" {
  small = line("6", [(0.0, 0.0), (0.0, 33.0), (3.0, 33.0), (3.0, 30.0), (0.0, 30.0)])
  expect tapped([small], 0.0, 0.0) == ""
}
