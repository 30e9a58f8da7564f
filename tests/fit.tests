// Fits changes and their reverses to pages that have moved on.
import eraser { Change, NoData, Rect, StaleChange, erase }
import ./bars { bars, part_of_bar, tap }
import ./drawing { Line, are_same, described }
import ./erasers { cut, whole }

// Like `bars`, but a number that's repeated is a bar that was cut at x = 50.
fn page_of(numbers: [Int]) -> List<Line> {
  List.filled_by(numbers.size, index => {
    n = numbers[index]
    from = if numbers[..index].has(n) { 53.0 } else { 0.0 }
    part_of_bar(n, from, if numbers[index + 1..].has(n) { 47.0 } else { 100.0 })
  })
}

// Bar 2's pieces, after taps at x = 25, 50 and 75.
fn four_pieces() -> (Line, Line, Line, Line) {
  var page = bars([2])
  for x in [25.0, 50.0, 75.0] { _ = tap(edit page, cut, 2, x) }
  [a, b, c, d] = page else panic("three taps should leave four pieces")
  (a, b, c, d)
}

fn bar(n: Int) -> Line { part_of_bar(n, 0.0, 100.0) }

fn undo_of_erasing(page: [Line], n: Int, x: F64 = 50.0) -> Change<Text, NoData> {
  erase(page, whole, [(x, 20.0 * F64(n))]).change.reversed()
}

// Checks the page that a fit gives, what it skips, and that undoing it gives the first page back.
fn expect_fit(change: Change<Text, NoData>, page: [Line], gives: [Line], skips: Str = "") {
  fit = change.fit_to(page)
  expect fit.skipped.map(skip => "{skip.id} {skip.reason}").join(", ") == skips
  expect fit.change.is_empty() == are_same(page, gives)
  expect fit.change.redraw == if are_same(page, gives) { none } else { change.redraw }

  var strokes = copy page
  fit.change.apply(edit strokes)
  expect described(strokes) == described(gives) and are_same(strokes, gives)
  fit.change.undo(edit strokes)
  expect are_same(strokes, page)
}

test "an undo is fitted after a stroke is drawn, and only brings its stroke back once" {
  undo = undo_of_erasing(bars([1, 2, 3]), 2)
  var page = bars([1, 3, 9])
  expect undo.apply(edit page) fails StaleChange {}
  expect_fit(undo, page, bars([1, 2, 3, 9]))
  expect_fit(undo, bars([1, 2, 3, 9]), bars([1, 2, 3, 9]), skips: "2 edited")
}

test "an erasure skips what's been locked or deleted, and spares new strokes in its path" {
  change = erase(bars([1, 2, 3]), cut, [(50.0, 10.0), (50.0, 190.0)]).change
  var page = bars([8, 1, 2, 9]), gives = page_of([8, 1, 1, 2, 9])
  page[2].is_locked = true
  gives[3].is_locked = true
  expect_fit(change, page, gives, skips: "2 edited, 3 edited")

  fitted = change.fit_to(page).change
  expect fitted.redraw == Rect { min_x: 46.0, min_y: 19.0, max_x: 54.0, max_y: 61.0 }
  expect_fit(fitted.reversed(), gives + [bar(7)], page + [bar(7)])
}

test "pieces are joined where they now lie, unless they've been parted or cut again" {
  undo = erase(bars([1, 2]), cut, [(50.0, 10.0), (50.0, 50.0)]).change.reversed()
  expect_fit(undo, page_of([2, 2, 9, 1, 1]), bars([2, 9, 1]))
  expect_fit(undo, page_of([1, 9, 1, 2, 2]), page_of([1, 9, 1, 2]), skips: "1 reordered")

  var page = page_of([1, 1, 2, 2])
  _ = tap(edit page, cut, 2, x: 75.0)
  expect page.size == 5
  expect_fit(undo, page, [bar(1)] + page[2..], skips: "2 edited")
}

test "strokes that left no pieces come back by whichever neighbors remain, in their old order" {
  undo = erase(bars([1, 2, 3, 4, 5]), whole, [(50.0, 40.0), (50.0, 60.0)]).change.reversed()
  expect_fit(undo, page_of([1, 1, 9, 4, 5]), page_of([1, 1, 2, 3, 9, 4, 5]))
  expect_fit(undo, page_of([9, 4, 4, 5]), page_of([9, 2, 3, 4, 4, 5]))
  expect_fit(undo, bars([5, 9]), bars([5, 9, 2, 3]))
  expect_fit(undo, bars([4, 5, 1]), bars([4, 5, 1]), skips: "2 reordered, 3 reordered")
  expect_fit(undo, [], bars([2, 3]))
}

test "the bottom stroke comes back at the bottom, and the top one above all of its neighbor" {
  expect_fit(undo_of_erasing(bars([1, 2]), 1), bars([9, 2]), bars([1, 9, 2]))
  expect_fit(undo_of_erasing(bars([1, 2, 3]), 3), page_of([1, 2, 2]), page_of([1, 2, 2, 3]))
}

test "two undos that bring strokes back to one place can change their order" {
  var page = bars([1, 2, 3, 4])
  first = tap(edit page, whole, 2).reversed()
  second = tap(edit page, whole, 3).reversed()
  expect_fit(first, page, bars([1, 2, 4]))
  expect_fit(second, bars([1, 2, 4]), bars([1, 3, 2, 4]))

  expect_fit(second, page, bars([1, 3, 4]))
  expect_fit(first, bars([1, 3, 4]), bars([1, 2, 3, 4]))
}

test "a piece comes back beside the very piece that was its neighbor" {
  (a, b, c, d) = four_pieces()
  undo = undo_of_erasing([bar(1), a, b, c, d], 2, x: 35.0)
  var page: List<Line> = [a, c, d, bar(9)]
  expect undo.apply(edit page) fails StaleChange {}
  expect_fit(undo, page, [a, b, c, d, bar(9)])
  expect_fit(undo, [a, bar(9), c, d], [a, b, bar(9), c, d])

  undo_first = undo_of_erasing([bar(1), a, b, c, d], 2, x: 10.0)
  expect_fit(undo_first, [bar(1), bar(9), b, c, d], [bar(1), bar(9), a, b, c, d])
  expect_fit(undo_of_erasing([a, b], 2, x: 10.0), [bar(9), b], [bar(9), a, b])
}

test "under new strokes, a stroke comes back between two pieces of another" {
  (a, b, _, _) = four_pieces()
  undo = undo_of_erasing([a, bar(3), b], 3)
  expect_fit(undo, [a, b], [a, bar(3), b])
  expect_fit(undo, [a, b, bar(9)], [a, bar(3), b, bar(9)])
  expect_fit(undo, [a, b] + page_of([9, 8, 9]), [a, bar(3), b] + page_of([9, 8, 9]))
  expect_fit(undo, [bar(9), a, b], [bar(9), a, b], skips: "3 reordered")
}

test "a stroke on top isn't new if the change or a stroke beneath has its id" {
  (a, b, c, _) = four_pieces()
  undo = undo_of_erasing([a, bar(3), b], 3)
  expect_fit(undo, [a, b, bar(9), bar(3)], [a, b, bar(9), bar(3)], skips: "3 edited")
  expect_fit(undo, [a, b, bar(9), c], [a, b, bar(9), c], skips: "3 reordered")
}

test "a change that does nothing fits any page" {
  page = bars(each([], [1], [1, 2], [2, 1, 9]))
  expect_fit(undo_of_erasing(bars([1, 2]), 7), page, page)
}

test "an id is skipped wholly if one of its strokes has no place" {
  (a, b, _, _) = four_pieces()
  path = [(10.0, 40.0), (35.0, 40.0), (35.0, 60.0)]
  undo = erase([a, bar(3), bar(4), b, bar(5)], whole, path).change.reversed()
  expect_fit(undo, bars([5, 4]), bars([3, 5, 4]), skips: "2 reordered")
}

test "a piece is told from a stroke that's just like it" {
  piece = erase(bars([1]), cut, [(100.0, 20.0)]).strokes[0]
  twins = [piece, bar(2), bar(1)]
  undo = erase(twins, cut, [(100.0, 20.0)]).change.reversed()
  expect_fit(undo, [bar(9), piece, bar(2), piece], [bar(9)] + twins)
}

test "a change whose parts contradict each other is skipped" {
  var undo = erase(bars([1, 2]), cut, [(50.0, 10.0), (50.0, 50.0)]).change.reversed()
  match each(0..4) {
    0 => undo.before.gaps.clear()
    1 => undo.after.kin.clear()
    2 => undo.replacements.reverse()
    else => undo.replacements[0].added.push(bar(2))
  }

  page = page_of([9, 1, 1, 2, 2])
  fit = undo.fit_to(page)
  expect fit.change.is_empty() and fit.skipped.map(skip => skip.reason) == [:edited, :edited]
}
