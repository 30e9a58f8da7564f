# Notes

## Open questions about the spec
- **Does the eraser touch the ink, or only the line through its points?** We chose the ink, since
  strokes have widths. A graze of a thick stroke's edge cuts through its whole width.
- **What is a crumb?** We chose a leftover piece that's no longer than half of its stroke's greatest
  width, which works in any units. The caller can give a length instead.
- **What is a crossing?** We count other strokes, locked or not, the stroke's own loops, and the end
  of a stroke that rests on it, as in a T. In doubt, trimming stops early and erases less.
- **Does a piece need an id of its own?** The spec only asks that it name its original, so all the
  pieces of a stroke carry that stroke's id, and are told apart by their place in the list.

## Rules that must always hold
1. A swipe erases everything along its path, however far apart its samples or a stroke's points are.
2. Ink that I didn't touch stays, apart from crumbs and what the chosen mode takes with the touch.
3. Untouched and locked strokes come back exactly as they were.
4. Every piece names its original stroke, keeps that stroke's place in the drawing order, and has
   the pressure and data that the stroke had there.
5. One undo brings back exactly what I had before the gesture, and never overwrites later work.
6. Nothing changes outside the area that I'm told to redraw.

## Other rules
- An overlap of less than about a millionth of the eraser's radius isn't a touch, so going over the
  same path again erases nothing more.
- A cut end stops where its round cap just clears the eraser.
- A gesture's first position erases on the spot, so a tap works. A refused position changes nothing.
- A stroke that wasn't touched is never a crumb, however small it is.
- Trimming goes by the crossings that were there when the gesture began. With none on one side of
  the touch, the stroke is removed up to that end.
- A stroke's own loop is a crossing only if it's longer than twice the stroke's greatest width.
  Strokes that run along each other don't cross.
- A stroke's end, or a dot, rests on a stroke if their inks touch. Trimming then stops at the spot
  nearest to it. If the last points are hidden under a wider one, as when a pen thins as it's
  lifted, that one counts as the end too.
- An undo checks only the list's length and the pieces that it would remove. If other strokes were
  swapped or reordered since, it keeps them, and puts each original back by its old index.
