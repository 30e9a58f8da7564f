# Notes

## Open questions about the spec
There are none.

## Rules that must always hold
README.md's "Limits" says where very large numbers or a very fine eraser are known to break these.

1. A swipe erases everything along its path, however far apart its samples or a stroke's points are.
2. With a view, a swipe erases along all of its path that's inside, even between two samples that are
   outside, and erases nothing while its center is outside. A view that holds all of the gesture's
   positions gives exactly the same answers as none.
3. Ink that I didn't touch stays, apart from crumbs and what the chosen mode takes with the touch.
   Untouched and locked strokes come back exactly as they were, however small they are.
4. A trim runs on to the nearest crossing on each side, and no further, whichever way the strokes
   were drawn. So it takes all of a lone line, even if my pen trembled by a small part of its width as
   it started or stopped.
5. Every piece names its original stroke, keeps that stroke's place in the drawing order, and has
   the pressure and data that the stroke had there.
6. Nothing changes outside the area that I'm told to redraw.
7. A page always accepts an undo or a redo that's made in turn, and a change that was fitted to it.
   One undo brings back exactly what I had before the gesture, or before the fitted change.
8. No undo, redo or fit doubles ink or overwrites later work. A fit alters nothing and never fails.
   Each id is either changed wholly, or left alone and reported, and every other stroke stays exactly
   as it is, in order.
9. A stroke that's brought back goes in its pieces' place, or between its old neighbors. For a fit,
   that means the first place that applies in README.md's list. If others have only drawn new strokes
   on top, my fitted undo brings back all that I erased, where it was.

## Other rules
Touching and cutting:
- Touching goes by the ink, and not by the line through its points. A graze of a thick stroke's edge
  cuts through its whole width.
- An overlap of less than about a millionth of the eraser's radius isn't a touch, so going over the
  same path again erases nothing more, except far from the origin. Within one gesture it can still
  move a cut end by a rounding error, and return a small area for that.
- A cut end stops where its round cap just clears the eraser.
- A gesture's first position erases on the spot if it's in the view, so a tap works.
- A swipe that meets the view at just one spot, such as a corner, erases there as a tap would. One
  that misses it by any amount erases nothing.

Trimming:
- Trimming goes by the crossings that were there when the gesture began. Locked strokes make
  crossings too.
- Center lines share a spot or a stretch only if they coincide to within rounding, which is about
  2e-15 of the two strokes' largest coordinate. A line that's traced by hand crosses as usual.
- A stroke that turns straight back along a straight part of another, or of itself, doesn't stop a
  trim where it turns.
- A stroke's ends are its first and last points. If the last points are hidden under a wider one, as
  when a pen thins as it's lifted, that one counts as an end too.

Undoing and fitting:
- A change doesn't grow with the unrelated strokes on the page. It knows an unrelated neighbor only
  by its id, so it can't tell two pieces of such a stroke apart.
- A redo brings nothing back, so it doesn't check any neighbors.
- For a fit, a *place* is a gap in the page as it is now. So "just above" one stroke and "just below"
  the next are the same place.
- A fit reports an id where the change first lists it, whichever of its strokes is the cause.
- The new strokes on top of a page may share an id with each other, as when one has been cut since.
- If a change was damaged while it was saved, and a fit can't make sense of it, the fit skips the ids
  as edited or reordered.
