// Undoes and redoes a change out of turn, or after other edits to the page.
import eraser { Change, NoData, StaleChange }
import ./bars { bars, part_of_bar, tap }
import ./drawing { Line, described }
import ./erasers { cut, whole }

fn expect_refused(change: Change<Text, NoData>, page: [Line]) {
  var strokes = copy page
  expect change.apply(edit strokes) fails StaleChange {}
  expect described(strokes) == described(page)
}

test "an undo that's repeated out of turn doesn't double a stroke" {
  var page = bars([1, 2])
  first = tap(edit page, whole, 1)
  first.undo(edit page)
  _ = tap(edit page, whole, 2)
  expect first.undo(edit page) fails StaleChange {}
  expect described(page) == described(bars([1]))
}

test "an undo is refused if its stroke is back anywhere on the page" {
  var page = bars([1, 2, 3, 4])
  expect_refused(tap(edit page, whole, 2).reversed(), bars([1, 3, 2]))
}

test "an undo that's repeated out of turn doesn't double a piece" {
  var page = bars([1])
  _ = tap(edit page, cut, 1)
  expect described(page) == "1 0,20 47,20; 1 53,20 100,20"
  left = tap(edit page, whole, 1, x: 10.0)
  left.undo(edit page)
  _ = tap(edit page, whole, 1, x: 90.0)
  expect left.undo(edit page) fails StaleChange {}
  expect described(page) == "1 0,20 47,20"
}

test "a stroke that left no pieces doesn't come back between other neighbors" {
  var page = bars([1, 2, 3, 4, 5])
  undo = tap(edit page, whole, 2).reversed()
  expect_refused(undo, bars(each([3, 4, 5, 9], [1, 4, 3, 5], [9, 3, 4, 5])))
}

test "a piece doesn't come back between other pieces of its stroke, though they have the same id" {
  var page = bars([0, 1])
  for x in [25.0, 50.0, 75.0] { _ = tap(edit page, cut, 1, x) }
  undo = tap(edit page, whole, 1, x: 35.0).reversed()
  expect_refused(undo, page[1..] + bars([9]))
}

test "an undo and a redo keep edits to the neighbors, and to strokes further off" {
  var page = bars([1, 2, 3, 4, 5])
  change = tap(edit page, whole, 2)
  page[0].is_locked = true
  page[1] = part_of_bar(3, 7.0, 107.0)
  page[3] = part_of_bar(9, 0.0, 100.0)
  edited = described(page)

  change.undo(edit page)
  expect described(page) == described(bars([1, 2]) + [part_of_bar(3, 7.0, 107.0)] + bars([4, 9]))
  expect page[0].is_locked
  change.apply(edit page)
  expect described(page) == edited and page[0].is_locked
}

test "a stroke that left pieces comes back in their place, whatever is beside them" {
  var page = bars([1, 2, 3, 4, 5])
  change = tap(edit page, cut, 2)
  page = bars([9]) + page[1..3] + bars([4, 3, 5])
  change.undo(edit page)
  expect described(page) == described(bars([9, 2, 4, 3, 5]))
}

test "a change doesn't grow with the unrelated strokes on the page" {
  var page = bars(List.filled_by(each(3, 1000), n => n))
  _ = tap(edit page, cut, 1)
  change = tap(edit page, whole, 1, x: 10.0)
  expect (change.replacements.size, change.before.gaps.size, change.after.gaps.size) == (1, 1, 1)
  expect described(change.before.kin) == "1 0,20 47,20; 1 53,20 100,20"
  expect described(change.after.kin) == "1 53,20 100,20"
}
