# eraser

This Stet package is the eraser for a note-taking or drawing program that stores handwriting as lines
of points. You give it the strokes on a page and the positions of a round eraser. It returns the
pieces that survive, the area to redraw, and one change that undoes or redoes the whole gesture. The
space between the eraser's samples is swept too, so a fast swipe misses nothing.

The eraser has three modes:

| Mode | What goes when a stroke's ink is touched |
|-|-|
| `:whole` | All of the stroke. |
| `:cut` | The touched part. |
| `:trim` | That part, and the rest as far as the nearest crossing on each side, or to the stroke's end. |

It's proved that erasing leaves locked and untouched strokes alone, and that undoing a gesture on the
strokes that it left gives back exactly the originals. That the eraser takes the right ink is only
tested. "What's proved" and "What's only tested", below, have the details.

## Erasing

Add the package to your program with `stet add PATH_TO_THIS_FOLDER ink/eraser`. Start a gesture when
the eraser goes down, give it each position, and finish it when the eraser is lifted. This program
cuts a stroke in two, and then undoes that. Save it as src/main.stet, and run `stet run src/main.stet`.

```stet
import ink/eraser { Eraser, Gesture, NoData, Point, Stroke }

fn main() {
  // The strokes are in drawing order. Their ids are Ints here, but can be any Map key.
  var strokes: List<Stroke<Int, NoData>> = [
    Stroke<Int, NoData>.new(7, [
      Point { x: 0.0, y: 0.0, width: 2.0, pressure: 0.0, data: NoData {} },
      Point { x: 64.0, y: 0.0, width: 2.0, pressure: 1.0, data: NoData {} },
    ]),
  ]

  // The eraser goes down, and moves.
  var gesture = Gesture<Int, NoData>.new(strokes, Eraser { mode: :cut, radius: 7.0 })
  for (x, y) in [(24.0, -50.0), (24.0, 50.0)] {
    area = gesture.move_to(x, y) else continue
    Console.print("clear x = {area.min_x} to {area.max_x}, and draw {gesture.strokes_in(area).size}")
  }

  // It's lifted. Keep the change on your undo stack.
  erasure = gesture.finish()
  strokes = erasure.strokes
  for piece in strokes {
    Console.print("piece of {piece.id}: {piece.points().map(point => (point.x, point.pressure))}")
  }

  erasure.change.undo(edit strokes)
  Console.print("{strokes.size} stroke again")
}
```
```text
clear x = 15 to 33, and draw 2
piece of 7: [(0, 0), (16, 0.25)]
piece of 7: [(32, 0.5), (64, 1)]
1 stroke again
```

Each piece is a stroke with its original's id, in its original's place in the list. It keeps the
original's points, and only a new end is interpolated. Tiny leftover pieces, called *crumbs*, are
dropped. A locked stroke is never erased.

These are the calls that you'll use:

| Call | What it does |
|-|-|
| `Stroke.new(id, points, is_locked)` | Checks the points. A stroke has `id`, `is_locked`, `points()` and `bounds()`, and is cheap to copy. |
| `Gesture.new(strokes, eraser)` | Starts a gesture. To cancel one, drop it, and redraw its `redraw`. |
| `gesture.move_to(x, y)` | Erases along the way there, and returns the area that changed, if any. |
| `gesture.strokes_in(area)` | Returns what to draw there now, in drawing order. |
| `gesture.finish()` | Returns the surviving `strokes`, the `redraw` area and the `change`. |
| `erase(strokes, eraser, path)` | Makes a whole gesture from a list of `(x, y)`. |
| `Gesture.in_view(strokes, eraser, view)`, `erase_in_view(strokes, eraser, view, path)` | Like `Gesture.new` and `erase`, but nothing is erased from outside the view. |
| `change.undo(edit strokes)`, `change.apply(edit strokes)` | Undoes or redoes it. Then redraw `change.redraw`. |
| `change.fit_to(strokes)` | Returns a `change` that fits the page as it is now, and the ids that it `skipped`. |
| `change.replacements` | Lists each stroke that was replaced and its pieces, for saving or syncing. To save a change itself, keep its other fields too. |

To see one swipe in each mode as a picture, run this in the package's folder:

    stet build demo/main.stet -o tmp/demo && tmp/demo > tmp/demo.svg

## Keeping your own data

To keep your own data with each point, say how to blend it, and use its type in place of `NoData`:

```stet
import ink/eraser { PointData }

data Timing { ms: F64 }

Timing is PointData {
  fn blend(self, next: Timing, t: F64) -> Timing { Timing { ms: @ms + (next.ms - @ms) * t } }
}
```

An undo compares your data part by part, and takes a NaN to be the same as a NaN. That needs nothing
more for numbers, texts, times, variants and records with public fields, or for optionals, tuples,
arrays, Lists, Deques, Maps, Sets, their sorted forms, Boxes and Frozens of those. A record with
private fields has to say how it's compared, even if it's only a part of your data, or your program
doesn't compile. Only a key of a Map or a Set needn't, since it can't hold a NaN.

```stet
import ink/eraser { Same }

type Reading { tilt: F64, ms: Int }

// This lets an undo compare the private fields.
pub Reading is Same { may read }
```

Or give the trait's one method, `is_same(self, other: Self) -> Bool`, in those braces. For such a type
from another package, declare a `distinct` type over it, and give that the method. If your data is
generic, its type parameters need `Same` too.

## Off the canvas

If you keep getting the pen's positions when it's dragged off the canvas, give the eraser a *view*.
That's an upright rectangle in the strokes' coordinates, which is fixed for the gesture. **While the
eraser's center is outside the view, it erases nothing.** The edge counts as inside.

```stet
import ink/eraser { Eraser, Gesture, NoData, Point, Rect, Stroke }

fn main() {
  points = [0.0, 128.0].map(x => Point { x, y: 20.0, width: 2.0, data: NoData {} })
  bar = Stroke<Int, NoData>.new(1, points)
  view = Rect { min_x: 10.0, min_y: 10.0, max_x: 60.0, max_y: 50.0 }
  var gesture = Gesture<Int, NoData>.in_view([bar], Eraser { mode: :cut, radius: 2.0 }, view)

  // The eraser is dragged along the bar, and out past the view's edge.
  for x in [30.0, 90.0, 120.0] { _ = gesture.move_to(x, 20.0) }
  for piece in gesture.finish().strokes { Console.print("{piece.points().map(point => point.x)}") }
}
```
```text
[0, 27]
[63, 128]
```

- **Pass on every position,** even those outside. They aren't errors, and a gesture may begin there.
  A move erases along the part of its way that's inside, even if both of its ends are outside. It's
  all still one change, which doesn't remember the view.
- **Ink outside the view can still go.** While its center is inside, the eraser works as usual, with
  its whole disc. A whole stroke or a trim may run out of the view, and so may the area to redraw. A
  crossing out there still stops a trim.

## On a shared page

A plain undo or redo fails with `StaleChange` if the page has moved on too far, and one new stroke is
enough for that. So if others can edit the page, *fit* each change to it first, whether it's an
erasure, a redo or the reverse that undoes one. A fit alters nothing and never fails. It returns an
ordinary change, which you can apply, undo, save or fit again, and the ids that it had to skip.

**The fitted change belongs on your undo stack,** and not the original, since it's what was done.

```stet
import ink/eraser { Change, Eraser, NoData, Point, Stroke, erase }

type Line = Stroke<Int, NoData>

fn bar(id: Int) -> Line {
  y = 20.0 * F64(id)
  Line.new(id, [0.0, 100.0].map(x => Point { x, y, width: 2.0, data: NoData {} }))
}

// Makes as much of a change as still fits, and returns what was done.
fn make(change: Change<Int, NoData>, edit page: List<Line>) -> Change<Int, NoData> {
  fit = change.fit_to(page)
  fit.change.apply(edit page)
  for skip in fit.skipped { Console.print("skipped {skip.id}: {skip.reason}") }
  Console.print("the page is {page.map(stroke => stroke.id)}")
  fit.change
}

fn main() {
  var page: List<Line> = [bar(1), bar(2), bar(3)]
  var undo_stack = List<Change<Int, NoData>>(), redo_stack = List<Change<Int, NoData>>()

  // While I erase 2 and 3, someone locks 3.
  erasure = erase(page, Eraser { mode: :whole, radius: 2.0 }, [(50.0, 40.0), (50.0, 60.0)])
  page[2].is_locked = true
  undo_stack.push(make(erasure.change, edit page))

  // Someone draws 9, and then I undo.
  page.push(bar(9))
  if undo_stack.pop() is some(done) { redo_stack.push(make(done.reversed(), edit page).reversed()) }
}
```
```text
skipped 3: edited
the page is [1, 3]
the page is [1, 2, 3, 9]
```

## The exact rules

You don't need these to get started. NOTES.md has the rules that must always hold, and a few finer
points.

### Crumbs

A crumb is a leftover piece whose size is no more than half of its stroke's greatest width, or than
the Eraser's `crumb_length` if you give one. A stretch's *size* is the diagonal of the smallest upright
rectangle that holds its center line, so a pen that trembled as it paused leaves no dot.

### Where a trim stops

- **A crossing is where center lines cross,** or where a stroke's end rests on the ink, as in a T.
  Center lines that meet at just one spot only cross if one goes through to the other side of the
  other. So a trim runs past a bend that only touches, as in a K, even if it's exactly on the line.
- **A stroke's own loop is a crossing only if it's large enough.** It has to be longer than twice the
  stroke's greatest width, and its size has to be more than that width.
- **Strokes that run along each other don't cross** inside the stretch that their center lines share,
  even at a bend. Nor does a stroke that retraces itself. A trim stops where they join or part.
- **A stroke that comes back around to cross a shared stretch, or to end on it, stops a trim there.**
  So a real loop still stops one if it's retraced. A loop that's too small for the pen of the stroke
  that's trimmed doesn't.
- **An end or a dot rests once on each pass.** A stroke makes one *pass* by an end for as long as its
  center line stays within a distance of that point. The distance is the stroke's greatest width plus
  the end's width, and exactly that far counts as within. If their inks touch in a pass, a trim stops
  at the spot of that pass that's nearest to the end, or at each of several that are equally near.
  A stroke's own end doesn't rest on the pass that it's a part of.

### Which views are refused

A view may have no width or no height. It's refused with `InvalidView` if a minimum is over its
maximum, or if a number is NaN or over 1e12 in size. A bad radius or `crumb_length` is refused first,
with `InvalidEraser`. A position that's NaN or over 1e12 in size is refused as usual.

### When a change is stale

A plain undo or redo keeps later edits to other strokes, and accepts strokes that were saved and
loaded again. It fails with `StaleChange`, and alters nothing, if any of these is so:
- The list has another length than it expects, or a stroke that it would remove isn't in its place.
- The strokes that share an id with one that it removes or brings back aren't just those that it
  expects, unedited and in order.
- It would bring back a stroke that left no pieces, and a neighbor of that place has another id
  than the gesture left there. A neighbor that shares an id with a stroke that the gesture
  changed also has to be the same piece.

### What a fit does

A fitted change has the original's `redraw` area, or none if it changes nothing. It erases nothing
anew, so a stroke that has arrived since stays, even in the eraser's path.

**If strokes have only been drawn on top,** the fit does just what the change would, under them, and
skips nothing. That's so if the page accepts the change, or would without some strokes at its top,
whose ids neither the change lists nor any stroke beneath them has.

**Otherwise it goes id by id.** All the strokes of a skipped id stay as they are, and the other ids
go ahead. Each skipped id is listed once, in the change's order, with the first reason that applies:
- `:edited`: The page's strokes with that id aren't just those that the change expects, unedited and
  in order. Where they now lie doesn't matter.
- `:reordered`: Another stroke now lies between the pieces that would be joined into one. Or a stroke
  that left no pieces would come back, and both of its neighbors remain, but the lower isn't wholly
  below the upper.

Those *neighbors* are the strokes just below and just above its place, on the page that the change
expects. One with the stroke's own id means that very piece. Any other means all the strokes that
now have its id.

Pieces take their stroke's place as it is now, and a stroke takes its pieces'. One that left no
pieces goes in the first of these places that applies, and those that go to the same place keep
their old order:
1. Right beside a neighbor with its own id, trying the lower one first.
2. At the bottom, if it had no lower neighbor.
3. Just above its lower neighbor, if that remains.
4. Just below its upper neighbor, if that remains.
5. On top.

## Limits

### Ink and numbers

- **Ink is taken to be straight between its points,** with round ends, and `width` is the width as
  it's drawn. If you smooth or antialias it, pad the area to redraw with `area.grown(margin)`.
- **Coordinates, widths and the radius can't be over 1e12 in size,** since an F64 is too coarse there
  to place a cut well. A NaN in any of those is refused too.
- **Keep the radius over 1e-13 of your largest coordinate.** A finer eraser is accepted, but it can
  miss a stroke of width 0, as a radius of 1e-12 can at x = 1e6.

These three faults are known, though they only show with very large numbers:
- On a line of 1e10 or longer, a trim can stop where nothing crosses.
- A cut can miss, or be misplaced on, a segment of 1e12 that follows many points.
- At 1e9 from the origin, repeating a fine cut can make a second change that can't be seen.

### Answers that can surprise a user

- **A closed shape's seam stops a trim,** though nobody can see it. If a line divides a square, a trim
  of the half where the square begins and ends stops at that corner.
- **A trim beside a crossing can take both sides of a wide stroke,** since the eraser touches its ink
  on both. On a bar of width 20, an eraser of radius 2 does that from 10 away, and not from 13.
- **A fine cut can take all of a short, wide stroke.** If one is 60 long and 30 wide, a tap at its
  middle leaves two crumbs, and both go. One blot sets that limit for its whole stroke. Give a
  `crumb_length` of 0 to keep such pieces.
- **A very small turn is taken for a tremble,** since no rule can always tell them apart. That's any
  turn within one pass by an end. So a very small 6 doesn't stop a trim, and a tight hairpin around a
  dot only stops one on its nearer side.
- **Fitted undos can change the drawing order, and report nothing.** If both of a stroke's neighbors
  have gone, or two changes bring strokes back to one place, those may not be in the order that they
  once had, even if they're pieces of one stroke. Erase 2 and then 3 from the page 1, 2, 3, 4. If the
  first erasure is undone first, the page ends up as 1, 3, 2, 4.
- **Any later cut of a stroke blocks your fitted undo of another part of it.** The fit skips that id
  as `:edited`. If someone else's cut lands before your erasure, yours is skipped in the same way.

### Slow jobs

- **Trimming across many nested circles is slow.** One swipe across 1,000 circles of 200 segments took
  about 10 s.
- **So is dragging a trim along one long slanted segment on a full page.** Among 40,000 strokes, a
  drag of 1,000 moves took 7 to 17 s. It's quick if the same line has many points.
- **So is cutting along a million-point stroke.** That took 20 to 60 ms a move, nearly all of it in
  `strokes_in`.
- **A trim can take quadratic time where the bounds of many segments overlap.** It doesn't within a
  pause whose size is within the pen's width, or between that and a copy with the same points.
  Trimming along 16,000 slanted passes of shading took 1 s, and along 16,000 over one line 2 s.

## Speed

bench/main.stet times pages of a million points. With 40,000 strokes, starting or finishing a gesture
took about 1 ms, an average small move 0.01 ms, and a swipe across the page 2 to 9 ms. With all the
points in one stroke, an average move took about 10 ms and a swipe 100 ms in the slowest mode. The
times for moves include fetching the pieces to draw.

The tests also hold these jobs to a deadline, by bench/deadlines.stet and bench/pauses.stet:

| Job | Deadline | It took about |
|-|-|-|
| An undo that brings back 40,000 strokes | 0.1 s | 5 ms |
| A fitted undo that puts 40,000 strokes back between 40,000 others | 0.25 s | 50 ms |
| A trim past a pause of 4,000 points | 0.1 s | 1 ms |
| A trim past a pause of 32,000 points, with a dot, an end or another pause near it | 1 s | 0.1 s |
| The same, where the pause is pasted in place or retraced | 4 s | 0.5 s |
| A trim past one point that's repeated 100,000 times | 1 s | 2 ms |
| A swipe in any mode over a pause of 100,000 points | 1 s | 3 to 10 ms |

## What's proved

The proofs are about what erasing, undoing and fitting must leave alone. That the eraser takes the
right ink is only tested.

Erasing:
- **Locked and untouched strokes come back identical,** and in the same order. A stroke only changes
  if it's unlocked, and its ink overlaps the ground that the eraser covered.
- **A stroke that changes is replaced, in its own place, by pieces that have its id.** A piece's inner
  points are a run of the stroke's own. Each end is one of the stroke's points, or is made from two
  neighboring ones: its x, y, width and pressure lie between theirs, and its data is their blend.
- **What a move erases, crumbs included, is inside the area that it returns.** A move that returns
  none erases nothing, and no move brings ink back. The gesture's area holds each move's, and its
  change and that change's reverse have the same area.
- **A tap outside the view erases nothing,** and nor does a move whose ends are both past the same
  edge. A move that's cut off at an edge keeps any end that's inside. Whatever the path,
  `erase_in_view` only changes a stroke that the eraser could reach from somewhere in the view.
- **Bad input is refused, and nothing else is.** That means a stroke with no points, a number that's
  NaN or out of range, or a view with a minimum over its maximum. A refused position alters nothing.

A plain undo or redo:
- **A gesture's change is accepted by the strokes that it was made for.** Applying it gives exactly
  the survivors, undoing it gives exactly the originals, and redoing it gives the survivors again.
- **An undo or a redo overwrites no later work.** It's refused in just the cases that "When a change is
  stale" lists, and then alters nothing. A stroke counts as edited if its id, lock or points differ.
  Every stroke that the change doesn't replace stays as it is, in order.
- **An undo leaves each id with the right number of strokes,** whatever the page has become. If it's
  accepted, an id that the gesture changed has as many as before the gesture. Any other keeps its
  number.

Fitting:
- **A page accepts the change that was fitted to it,** and undoing that gives the page back exactly.
  The fitted change has the original's area, or none if it's empty.
- **A fit overwrites no later work.** It only makes the original's replacements, on strokes that are
  unedited. The strokes whose ids it skips, or that the change doesn't list, stay identical and in
  order.
- **A fit leaves each id with the right number of strokes.** An id that goes ahead ends up with as
  many as the original change would have left it, and any other keeps its number. That's so for a
  gesture's change, a fitted one and the reverse of either.
- **If strokes with new ids have only been drawn on top, a fit skips nothing,** and makes the same
  replacements in the same places. So a gesture's fitted undo gives exactly the originals, under
  those strokes.

### Where the proofs stop

- They're checked for Int ids, with point data that's a record of two floats (proved.stet). Only some
  are also checked for `NoData`. Other types run the same code, but aren't proved.
- They cover calls that return, so they don't rule out a panic or a search that never ends.
- They trust the package's own geometry, which is only tested. That means where a stroke's ink lies,
  the rectangle around it, its distance from a swipe, and the part of a move that's inside a view.
  That an area has no NaN is only tested too.
- The rules about a move go by the gesture's own record of what's left of each stroke. That `finish`
  and `strokes_in` return just those parts as pieces is only tested.

## What's only tested

- That all the touched ink goes, and that a touched stroke loses no more than its mode takes.
- Where cuts and crossings fall, a new end's exact numbers, and which pieces are crumbs.
- Where a move enters and leaves a view, and that one which passes by a corner erases nothing.
- That a view which holds every position gives exactly the same answers as none.
- That a stroke's pieces are in order along it, and don't overlap.
- That a redo doubles no ink, and that no order of undos and redos does.
- When a fit goes id by id, which ids it skips, why and in what order, and where it puts the strokes.
- That a fit never panics, and that it doubles no ink, alone or in any order of fitted changes. The
  proof only counts each id's strokes.
- That an area is no larger than it has to be, and what `strokes_in` returns for one.

Those have examples, and are compared on random pages with slow models that share no geometry with
the package. Random trims also check that a trembling line goes wholly, that it makes no difference to
reverse a stroke or paste it in place, and that the quick search for crossings finds just what the
rules do. The comparison of other kinds of point data, such as lists, maps and variants, is only tested
too. test/hidden_data.sh checks that data with private fields doesn't compile without its line.

## Working on the package

To check a change, run `stet prove --thorough`, and then `stet test --thorough --scripts`.

| To find | Look in |
|-|-|
| What callers can use | eraser.stet |
| How a gesture erases | ink/gesture.stet, then ink/sweep.stet, ink/view.stet and ink/spans.stet |
| The rules for where a trim stops | ink/trim.stet, then ink/crossings.stet, ink/contacts.stet and ink/passes.stet |
| The tricks that make a trim fast | ink/search.stet |
| Which allowance for rounding to use | ink/rounding.stet |
| How a change is undone or fitted | ink/change.stet and ink/fit.stet |
| The laws about changes, and their terms | proved.stet and ink/change_terms.stet |
| The tests of trimming, by topic | tests/trim/ |
| The tests' shared helpers | drawing, erasers, bars, rows, scenes and model, in tests/ |
