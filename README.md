# eraser

A Stet package that sweeps a round eraser across pen strokes. It returns the pieces that survive,
the area to redraw, and one change that undoes or redoes the whole gesture. The space between the
eraser's samples is swept too, so a fast swipe misses nothing.

| Mode | What goes when a stroke's ink is touched |
|-|-|
| `:whole` | All of the stroke. |
| `:cut` | The touched part. |
| `:trim` | That part, and the rest as far as the nearest crossing on each side, or to the stroke's end. |

## Using it

Add it to your program with `stet add PATH_TO_THIS_FOLDER ink/eraser`.

```stet
import ink/eraser { Eraser, Gesture, NoData, Point, Stroke }

fn main() {
  // The strokes are in drawing order. Their ids are Ints here, but can be Texts or records.
  var strokes: List<Stroke<Int, NoData>> = [
    Stroke<Int, NoData>.new(7, [
      Point { x: 0.0, y: 0.0, width: 2.0, pressure: 0.0, data: NoData {} },
      Point { x: 64.0, y: 0.0, width: 2.0, pressure: 1.0, data: NoData {} },
    ]),
  ]

  // The eraser goes down, and moves.
  var gesture = Gesture<Int, NoData>.new(strokes, Eraser { mode: :cut, radius: 7.0 })
  for (x, y) in [(24.0, -50.0), (24.0, 50.0)] {
    area = gesture.move_to(x, y) else continue
    Console.print("clear x = {area.min_x} to {area.max_x}, and draw {gesture.strokes_in(area).size}")
  }

  // It's lifted. Keep the change on your undo stack.
  erasure = gesture.finish()
  strokes = erasure.strokes
  for piece in strokes {
    Console.print("piece of {piece.id}: {piece.points().map(point => (point.x, point.pressure))}")
  }

  erasure.change.undo(edit strokes)
  Console.print("{strokes.size} stroke again")
}
```
```text
clear x = 15 to 33, and draw 2
piece of 7: [(0, 0), (16, 0.25)]
piece of 7: [(32, 0.5), (64, 1)]
1 stroke again
```

| Call | What it does |
|-|-|
| `Stroke.new(id, points, is_locked)` | Checks the points. A stroke has `id`, `is_locked`, `points()` and `bounds()`, and is cheap to copy. |
| `Gesture.new(strokes, eraser)` | Starts a gesture. To cancel one, drop it, and redraw its `redraw`. |
| `gesture.move_to(x, y)` | Erases along the way there, and returns the area that changed, if any. |
| `gesture.strokes_in(area)` | Returns what to draw there now, in drawing order. |
| `gesture.finish()` | Returns the surviving `strokes`, the `redraw` area and the `change`. |
| `erase(strokes, eraser, path)` | Makes a whole gesture from a list of `(x, y)`. |
| `change.undo(edit strokes)`, `change.apply(edit strokes)` | Undoes or redoes it. Then redraw `change.redraw`. |
| `change.replacements` | Lists each stroke that was replaced and its pieces, for saving or syncing. |

- **A piece is a stroke** with its original's id, in its original's place in the list. It keeps the
  original's points, and only a new end is interpolated.
- **Crumbs are dropped.** Those are leftover pieces no longer than half of their stroke's greatest
  width, or than the Eraser's `crumb_length` if you give one.
- **Ink** is taken to be straight between points, with round ends, and `width` is the width as it's
  drawn. If you smooth or antialias it, pad the area with `area.grown(margin)`.
- **Undo in order.** A change fails with `StaleChange`, and alters nothing, if the list has another
  length than it expects, or a stroke that it would remove is different.
- **Coordinates, widths and the radius** can't be over 1e12 in size, since an F64 is too coarse there
  to place a cut well. A NaN in any of those is refused too.

To keep your own data with each point, say how to blend it, and use its type in place of `NoData`:

```stet
import ink/eraser { PointData }

data Timing { ms: F64 }

Timing is PointData {
  fn blend(self, next: Timing, t: F64) -> Timing { Timing { ms: @ms + (next.ms - @ms) * t } }
}
```

An undo compares your data field by field, and takes a NaN to be the same as a NaN. It can't see
inside a Map or a record with private fields, so two of those that both hold a NaN count as the
same. To tell them apart, write `YourType is Same { fn is_same(self, other: YourType) -> Bool { … } }`.
If your data is generic, its type parameters need the trait `Same` too.

demo/main.stet draws one swipe in each mode:

    stet build demo/main.stet -o tmp/demo && tmp/demo > tmp/demo.svg

## Speed

bench/main.stet times pages of a million points. With 40,000 strokes, starting or finishing a gesture
took about 1 ms, an average small move 0.01 ms, and a swipe across the page 2 to 9 ms. With all the
points in one stroke, an average move took 8 ms and a swipe 100 ms in the slowest mode. The times for
moves include fetching the pieces to draw.

## What's proved

- Locked strokes come back identical, and in the same order.
- So does every stroke that a gesture's change doesn't list. Each one that it does list is replaced,
  in its own place, by pieces that have its id.
- A gesture's change is accepted by the strokes that it was made for. Applying it gives exactly the
  survivors, undoing it gives exactly the originals, and redoing it gives the survivors again.
- A refused change or eraser position alters nothing, and `erase` refuses only an eraser or a
  position that's out of range.

The proofs are checked for Int ids, with no point data and with a float (proved.stet). They cover
calls that return: some indexes are checked at run time, and not proved.

## What's only tested

All of the geometry: which ink is touched, where cuts and crossings fall, the new ends' pressure and
data, crumbs, and the area to redraw. Those have examples, and all but the crumb limit are also
compared on random pages with a slow model that shares no geometry with the package
(tests/model.tests). `strokes_in`, the checks on a stroke's points and the refusal of a stale change
are tested by example.
