# Reviews

## 2027-01-09, at 8448b13

### What I tried
Everything went through a separate program that imports the package.
- 20,000 random gestures in all modes, on and off a grid, with and without a view, and as far as 1e9
  from the origin, against a model that clips a move by exact fractions. No touched ink stayed, no
  cut took untouched ink, each area held what went, and each undo was exact.
- 15,000 random histories of 25 erasures, fits, undos, redos, deletions, moves and new strokes. None
  panicked or doubled ink. Fitting 100,000 pieces of one stroke took about 0.1 s.
- README.md's three programs, ids that are texts, tuples or optionals, and nested data with NaNs.
- Trims by hand: doubled strokes, exact ties, very long lines, long pauses and each gap that's named.

Four of the five bugs are in trimming. None loses ink for good.

### Bugs, worst first
Widths and the eraser's radius are 2, unless others are given.

**1. Strokes that run along each other stop a trim at every bend.**
- Input: two strokes, each (0, 0), (50, 0), (50, 50), (100, 50), as when one is pasted in place.
  Trim by a tap at (50, 25).
- Right: both go wholly, as one alone would. NOTES.md says "Strokes that run along each other don't
  cross", and two straight ones don't.
- Seen: each loses only its middle segment, and leaves (0, 0) to (50, 0) and (50, 50) to (100, 50).
  It's the same if one is locked, or if one stroke goes out and back along those points.
- On a curve, a trim becomes little more than a cut. Take y = 20 sin(πx / 100), at x = 0, 2, … 100,
  and tap at (50, 20). One copy goes wholly, but two lose only x = 46 to 54.

**2. A K stops a trim if its bend is exactly on the stem's center line,** as on a grid or with a mouse.
- Input: a stem from (0, 0) to (0, 100), and arms (40, 0), (0, 50), (40, 100). Trim by a tap at (0, 10).
- Right: the whole stem goes. README.md and NOTES.md say that a bend that only touches, as in a K,
  isn't a crossing, "so a trim runs past it".
- Seen: (0, 50) to (0, 100) stays. A tap at (40, 0) likewise leaves the arm from (0, 50) to (40, 100).
  A bend that's 0.001 short of the line is passed, as it should be.

**3. A trim past a small pause takes quadratic time, up to minutes, if another stroke is close by.**
- Input: a stroke with (0, 0) at width 4, then (20, 0), then n random points with x = 50 to 50.2 and
  y = 0 to 0.2, then (50, 0) and (100, 0). There's a dot at (51.8, 2.1), which doesn't touch it. Trim
  by a tap at (10, 0).
- Right: about as fast as with no dot. README.md says that the search can take quadratic time
  "except in a pause whose size is within the pen's width", and this one's size is under 0.3.
- Seen: the answer is right, but it took these times in an optimized build.

  | n | No dot | With the dot |
  |-|-|-|
  | 4,000 | under 0.05 s | 0.17 s |
  | 32,000 | 0.1 s | 15 s |
  | 100,000 | 0.4 s | 246 s |

  It also took 10 s at n = 32,000 with no dot, where a second stroke had the same pause 1 unit away.

**4. A very long straight line makes or finds crossings that aren't there.** All of these numbers are
within README.md's limits.
- Input: a line from (-1e10, 0) to (1e10, 0), and a stroke from (50, 10) to (50, 40). Trim by a tap
  at (0, 0). Right: the whole line goes, since their inks are 8 apart. Seen: x = 50 to 1e10 stays.
- Input: a line from (-1e12, 0) to (1e12, 0), crossed at x = -50 and x = 50 by strokes from y = -10
  to 40. Trim by a tap at (0, 0). Right: x = -50 to 50 goes. Seen: only x = -3 to 3 goes.
- Input: a stroke from (0, 0) to (100, 100), and a line from (20, 80) to (20, 1e12). Trim by a tap at
  (90, 90). Right: the whole stroke goes. Seen: (0, 0) to (20, 20) stays.

**5. Far from the origin, going over the same path again makes a second change.**
- Input: a stroke from (1e9, 0) to (1e9 + 100, 37). With radius 0.01, cut from (1e9 + 50, -50) to
  (1e9 + 53, 50), and then make the same gesture on what's left.
- Right: the second changes nothing. NOTES.md says so, and allows for rounding only within a gesture.
- Seen: it returns an area of about 4 by 3, so there's an undo step with nothing to see. No random
  gesture within 1e6 of the origin did that.

### For the owner to decide
These are as README.md or NOTES.md says, but could hurt a user.
- **A tap can cut away all of a short, wide stroke.** With width 30, from (0, 0) to (60, 0), a cut of
  radius 0.5 at (30, 0) leaves nothing, since both halves are crumbs. And one blot sets the limit for
  its whole stroke: a line of width 1 that began at width 30 lost 13.5 units that weren't touched.
- **A trim on a wide stroke can jump a crossing that the eraser didn't touch.** With width 20, from
  (0, 0) to (200, 0), and crossed at x = 100, a tap at (110, 0) removes both sides.
- **Fitted undos can change the drawing order, and report nothing.** On the page [1, 2, 3, 4], I erase
  2 and you erase 3. If I undo and then you do, the page is [1, 3, 2, 4]. If 1 and 3 have both gone
  when I undo, 2 comes back above 4.
- **A trim through dense drawings is slow.** One swipe across 1,000 nested circles of 200 segments
  took 8 s, though none of them overlap. README.md only warns of segments that do.

## 2027-01-09, at d30de1e

### What I tried
I looked where the review above didn't, and didn't retry its bugs, since the code is the same.
- Trims of ink as a device gives it: pens that tremble as they slow down, and a mouse's pixel steps.
- 40,000 random cuts and trims, each repeated with the strokes reversed, subdivided and with doubled
  points, the page turned, and the path resampled. Off the grid they all agreed. On it, 8 differed.
  The six that I looked at were exact ties with a limit, such as a piece just as long as a crumb.
- A separate program with Uuid ids, which saved a page and a change as JSON and undid it, used
  recursive point data, and erased one page in four tasks at once. That all worked, and it released.
- The project's tests as JavaScript and as Wasm, which pass.
- Times for long strokes, wide pens, grazed pauses, and a long straight line on a full page.

None of the three bugs loses ink. Each leaves some that should go.

### Bugs, worst first
Widths and the eraser's radius are 2, unless others are given.

**1. A trim of a lone line leaves a dot at its end, if the pen trembled as it slowed down.**
- Input: one stroke, with (0, 0), (98.1, 0), (98.1, 0.1), then ten times (100, 0), (100.2, 0),
  (100.2, 0.2), (100, 0.2), and last (100, 0). Trim by a tap at (50, 0).
- Right: it all goes, since nothing crosses it. Its only loops are in the pause, whose size is under
  0.3, and README.md says that those aren't crossings.
- Seen: a piece of 43 points stays, from (98.1, 0) to the end. It does if the stroke is reversed too.
  Without the step of 0.1, or without the pause, it all goes.
- This is common, and needs no pause. Take x = 100 (10t³ - 15t⁴ + 6t⁵) and y = 0, at 241 even steps
  of t from 0 to 1, and add normal noise to both. With a standard deviation of 0.1, 95 of 300 lines
  left a dot at an end. With 0.2, 286 of 295 did. None of those had a loop as large as its width.

**2. A trim stops up to a width short of a T, if the bar isn't smooth.**
- Input: with widths of 10, a bar (0, 0), (91, 0), (91, 1), (200, 1), as a mouse draws it, and a stem
  from (100, -50) to (100, 1). Trim by a tap at (10, 0).
- Right: the bar is left from (100, 1), where the stem ends on its center line. NOTES.md says that
  trimming stops at the spot nearest to the end.
- Seen: it's left from (91, 1), so a stub sticks out past the stem, and it takes a second tap to
  remove it. A tap at (190, 1) stops at x = 100, as it should.
- A pen does it too. Take widths of 20, a bar along y = 0 with a point every 0.5 and normal noise of
  0.2, and a stem that ends at (100, 5). Half of 200 trims stopped over 12 short, and the worst 19.

**3. A cut misses a very long segment that comes late in a long stroke.** This is unlikely input, but
it's within README.md's limits, including the one on the radius.
- Input: a stroke with (i / 1000, 0) for i = 0 to 99,999, and then (1e12, 0). Cut by a swipe from
  (200, -10) to (200, 10).
- Right: x = 197 to 203 goes, by NOTES.md's rule 1. It does if only two points come before the last.
- Seen: nothing goes. The stroke becomes two pieces that meet at x = 201.86, under the eraser. With
  10,000 points (i / 100, 0), a swipe at x = 205 cuts 201.85 to 207.31, and not 202 to 208.

### For the owner to decide
These don't contradict README.md or NOTES.md, but could hurt a user.
- **On a shared page, any cut of a stroke blocks my undo of another part of it.** On a line from
  x = 0 to 1000, I cut out 100 to 400, and then you tap at 900. My fitted undo brings nothing back,
  and reports `:edited`. If your tap lands first, my erasure is skipped in the same way.
- **A closed shape's seam stops a trim, though nobody can see it.** Draw a circle of radius 50 from
  (50, 0), and a line down x = 0. A tap on the left half removes that half, but one on the right half
  removes only a quarter.
- **A trim along a long slanted segment is slow on a full page.** Take 40,000 strokes of 25 points,
  and a line of two points along the diagonal, which crosses 200 of them. A drag along it in 1,000
  moves took 7 s, against 0.02 s if the same line has 1,001 points.
- **README.md's 8 ms for a move on a million-point stroke isn't the worst case.** Cutting along a
  straight one from its end took 58 ms a move, nearly all of it in `strokes_in`.
