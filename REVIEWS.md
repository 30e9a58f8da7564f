# Reviews

## 2027-01-09, at 8448b13

### What I tried
Everything went through a separate program that imports the package.
- 20,000 random gestures in all modes, on and off a grid, with and without a view, and as far as 1e9
  from the origin, against a model that clips a move by exact fractions. No touched ink stayed, no
  cut took untouched ink, each area held what went, and each undo was exact.
- 15,000 random histories of 25 erasures, fits, undos, redos, deletions, moves and new strokes. None
  panicked or doubled ink. Fitting 100,000 pieces of one stroke took about 0.1 s.
- README.md's three programs, ids that are texts, tuples or optionals, and nested data with NaNs.
- Trims by hand: doubled strokes, exact ties, very long lines, long pauses and each gap that's named.

Four of the five bugs are in trimming. None loses ink for good.

### Bugs, worst first
Widths and the eraser's radius are 2, unless others are given.

**1. Strokes that run along each other stop a trim at every bend.**
- Input: two strokes, each (0, 0), (50, 0), (50, 50), (100, 50), as when one is pasted in place.
  Trim by a tap at (50, 25).
- Right: both go wholly, as one alone would. NOTES.md says "Strokes that run along each other don't
  cross", and two straight ones don't.
- Seen: each loses only its middle segment, and leaves (0, 0) to (50, 0) and (50, 50) to (100, 50).
  It's the same if one is locked, or if one stroke goes out and back along those points.
- On a curve, a trim becomes little more than a cut. Take y = 20 sin(πx / 100), at x = 0, 2, … 100,
  and tap at (50, 20). One copy goes wholly, but two lose only x = 46 to 54.

**2. A K stops a trim if its bend is exactly on the stem's center line,** as on a grid or with a mouse.
- Input: a stem from (0, 0) to (0, 100), and arms (40, 0), (0, 50), (40, 100). Trim by a tap at (0, 10).
- Right: the whole stem goes. README.md and NOTES.md say that a bend that only touches, as in a K,
  isn't a crossing, "so a trim runs past it".
- Seen: (0, 50) to (0, 100) stays. A tap at (40, 0) likewise leaves the arm from (0, 50) to (40, 100).
  A bend that's 0.001 short of the line is passed, as it should be.

**3. A trim past a small pause takes quadratic time, up to minutes, if another stroke is close by.**
- Input: a stroke with (0, 0) at width 4, then (20, 0), then n random points with x = 50 to 50.2 and
  y = 0 to 0.2, then (50, 0) and (100, 0). There's a dot at (51.8, 2.1), which doesn't touch it. Trim
  by a tap at (10, 0).
- Right: about as fast as with no dot. README.md says that the search can take quadratic time
  "except in a pause whose size is within the pen's width", and this one's size is under 0.3.
- Seen: the answer is right, but it took these times in an optimized build.

  | n | No dot | With the dot |
  |-|-|-|
  | 4,000 | under 0.05 s | 0.17 s |
  | 32,000 | 0.1 s | 15 s |
  | 100,000 | 0.4 s | 246 s |

  It also took 10 s at n = 32,000 with no dot, where a second stroke had the same pause 1 unit away.

**4. A very long straight line makes or finds crossings that aren't there.** All of these numbers are
within README.md's limits.
- Input: a line from (-1e10, 0) to (1e10, 0), and a stroke from (50, 10) to (50, 40). Trim by a tap
  at (0, 0). Right: the whole line goes, since their inks are 8 apart. Seen: x = 50 to 1e10 stays.
- Input: a line from (-1e12, 0) to (1e12, 0), crossed at x = -50 and x = 50 by strokes from y = -10
  to 40. Trim by a tap at (0, 0). Right: x = -50 to 50 goes. Seen: only x = -3 to 3 goes.
- Input: a stroke from (0, 0) to (100, 100), and a line from (20, 80) to (20, 1e12). Trim by a tap at
  (90, 90). Right: the whole stroke goes. Seen: (0, 0) to (20, 20) stays.

**5. Far from the origin, going over the same path again makes a second change.**
- Input: a stroke from (1e9, 0) to (1e9 + 100, 37). With radius 0.01, cut from (1e9 + 50, -50) to
  (1e9 + 53, 50), and then make the same gesture on what's left.
- Right: the second changes nothing. NOTES.md says so, and allows for rounding only within a gesture.
- Seen: it returns an area of about 4 by 3, so there's an undo step with nothing to see. No random
  gesture within 1e6 of the origin did that.

### For the owner to decide
These are as README.md or NOTES.md says, but could hurt a user.
- **A tap can cut away all of a short, wide stroke.** With width 30, from (0, 0) to (60, 0), a cut of
  radius 0.5 at (30, 0) leaves nothing, since both halves are crumbs. And one blot sets the limit for
  its whole stroke: a line of width 1 that began at width 30 lost 13.5 units that weren't touched.
- **A trim on a wide stroke can jump a crossing that the eraser didn't touch.** With width 20, from
  (0, 0) to (200, 0), and crossed at x = 100, a tap at (110, 0) removes both sides.
- **Fitted undos can change the drawing order, and report nothing.** On the page [1, 2, 3, 4], I erase
  2 and you erase 3. If I undo and then you do, the page is [1, 3, 2, 4]. If 1 and 3 have both gone
  when I undo, 2 comes back above 4.
- **A trim through dense drawings is slow.** One swipe across 1,000 nested circles of 200 segments
  took 8 s, though none of them overlap. README.md only warns of segments that do.
