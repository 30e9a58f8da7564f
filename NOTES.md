# Notes

## Open questions about the spec
- A stroke runs along another, leaves it, and comes back around to cross it or end on it in the
  middle of the stretch that they share. Does that stop a trim? "Nothing inside a stretch that two
  center lines share is a crossing between them" could mean that it doesn't. For now it does, since
  the part that crosses isn't shared, and I can see the X or the T. So a real loop still stops a trim
  if it's retraced. A loop that's too small for the pen of the stroke that's trimmed doesn't.

## Rules that must always hold
1. A swipe erases everything along its path, however far apart its samples or a stroke's points are.
   With a view, that's all of the path that's inside it, even between two samples that are outside.
2. Ink that I didn't touch stays, apart from crumbs and what the chosen mode takes with the touch.
3. Untouched and locked strokes come back exactly as they were.
4. Every piece names its original stroke, keeps that stroke's place in the drawing order, and has
   the pressure and data that the stroke had there.
5. One undo brings back exactly what I had before the gesture. An undo or a redo never doubles ink or
   overwrites later work, and one that's made in turn is always accepted.
6. A stroke that's brought back goes in its pieces' place, or between its old neighbors. For a fit,
   that means the first place that applies in README.md's list.
7. Nothing changes outside the area that I'm told to redraw.
8. A fit alters nothing, never fails, and never doubles ink or overwrites later work. Each id is
   either changed wholly, or left alone and reported, and every other stroke stays exactly as it is,
   in order.
9. A page always accepts the change that was fitted to it, and undoing that gives the page back
   exactly.
10. If others have only drawn new strokes on top, my fitted undo brings back all that I erased, where
    it was.
11. The eraser erases nothing while its center is outside the view.
12. With no view, or one that holds all of the gesture's positions, every answer is exactly the same,
    and a program that gives no view needs no edit.
13. A trim runs on to the nearest crossing on each side, and no further, whichever way the strokes
    were drawn.
14. A trim takes all of a lone line, even if my pen trembled by a small part of its width as it
    started or stopped.

## Other rules
- Touching goes by the ink, and not by the line through its points. A graze of a thick stroke's edge
  cuts through its whole width.
- All the pieces of a stroke carry its id, and are told apart by their place in the list.
- An eraser that's finer than its coordinates is accepted, and rule 1 holds only within README.md's
  limit. A radius of 1e-12 can miss a stroke of width 0 at x = 1e6.
- An overlap of less than about a millionth of the eraser's radius isn't a touch, so going over the
  same path again erases nothing more. Within one gesture it can still move a cut end by a rounding
  error, and return a small area for that.
- A cut end stops where its round cap just clears the eraser.
- A gesture's first position erases on the spot if it's in the view, so a tap works. A refused
  position changes nothing.
- A swipe that meets the view at just one spot, such as a corner, erases there as a tap would. One
  that misses it by any amount erases nothing.
- A stroke that wasn't touched is never a crumb, however small it is.
- Trimming goes by the crossings that were there when the gesture began. With none on one side of
  the touch, the stroke is removed up to that end.
- Other strokes make crossings, whether or not they're locked. A T is a crossing, and a bend that
  only touches, as in a K, isn't.
- A stroke's own loop is a crossing only if it's longer than twice the stroke's greatest width, and
  its size, as README.md defines that, is more than that width.
- Center lines share a spot or a stretch only if they coincide to within rounding, which is about
  2e-15 of the two strokes' largest coordinate. A line that's traced by hand crosses as usual.
- A stroke that turns straight back along a straight part of another, or of itself, doesn't stop a
  trim where it turns.
- A stroke's ends are its first and last points. If the last points are hidden under a wider one, as
  when a pen thins as it's lifted, that one counts as an end too.
- A change doesn't grow with the unrelated strokes on the page. It knows an unrelated neighbor only
  by its id, so it can't tell two pieces of such a stroke apart.
- A plain undo is refused if it would put a piece between other pieces of its stroke than before,
  though those have the right id. Cut a stroke in four, erase the second piece, delete a stroke below
  them and draw one on top: the place is now between the third and fourth. This only applies where a
  neighbor shares an id with a stroke that the gesture changed.
- A redo brings nothing back, so it doesn't check any neighbors.
- For a fit, a *place* is a gap in the page as it is now. So "just above" one stroke and "just below"
  the next are the same place, and the strokes that come back there keep their old order.
- A fit reports an id where the change first lists it, whichever of its strokes is the cause.
- The new strokes on top of a page may share an id with each other, as when one has been cut since.
- A fit doesn't fail even on a change that was damaged while it was saved. If it can't make sense of
  one, it skips the ids as edited or reordered.
