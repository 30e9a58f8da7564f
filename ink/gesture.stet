// Follows an eraser from when it's put down until it's lifted.
import vectors { vec2 }
import ./box_tree { BoxTree }
import ./change { Change, Replacement, all_match, size_after, size_before }
import ./rect { Rect, holds, include }
import ./rounding { least_overlap }
import ./shape { Shape }
import ./spans { Span, has_ink, joined, split }
import ./stroke { PointData, Stroke, is_position, locked, max_coordinate }
import ./sweep { Sweep }
import ./view {
  InvalidView, are_past_one_edge, check_view, is_valid_view, part_inside, stays_in_view,
}
import ./trim { split_at_crossings }
import ./vec { Vec }

// What goes when the eraser touches a stroke.
pub type Mode =
  | whole  // All of the stroke.
  | cut    // Only the part that's touched.
  | trim   // That part, and the rest as far as the nearest crossing on each side.

// A round eraser. Its sizes are in the same units as the strokes.
pub data Eraser {
  mode: Mode,
  radius: F64,
  // A leftover piece is dropped if its size is no more than this. That's the diagonal of the
  // smallest upright rectangle that holds its center line. The default is half of its stroke's
  // greatest width, and 0 keeps every piece that has any length.
  crumb_length: F64? = none,
}

pub spec fn Eraser.is_valid(self) -> Bool {
  0.0 < @radius <= 1e12 and (@crumb_length else 0.0) >= 0.0
}

// The limit is the same all along a stroke. If it went by each piece's own width, part of a crumb
// might not be one, and what's left would depend on the order of the cuts.
fn Eraser.crumb_length_for(self, shape: Shape) -> F64 {
  // Rounding can leave a sliver between a stroke's end and a crossing that's at that end.
  max(@crumb_length else shape.greatest_radius, @radius * least_overlap)
}

pub type InvalidEraser = radius | crumb_length | position

pub InvalidEraser is Shown {
  fn text(self) -> Text {
    match self {
      :radius => "the eraser's radius must be over 0 and at most 1e12"
      :crumb_length => "the eraser's crumb_length must be 0 or more"
      :position => "the eraser's x and y must be from -1e12 to 1e12"
    }
  }
}

// What a gesture did.
pub data Erasure<Id: Key + Copy + Owned, Data: PointData> {
  // All that survives, in drawing order.
  strokes: List<Stroke<Id, Data>>,
  // Holds all the ink that was removed, and is none if there wasn't any.
  redraw: Rect?,
  // Turns the strokes that the gesture began with into those that survive, and back.
  change: Change<Id, Data>,
}

// Whether the survivors are the original strokes, identical and in order, except that each one that
// the change lists was unlocked, and has its own pieces in its place.
pub spec fn Erasure.is_made_from(self, originals: [Stroke<Id, Data>]) -> Bool {
  @change.turns(originals, @strokes)
    and every replacement in @change.replacements { replacement.is_erasure() }
}

// Whether the eraser touched each stroke that the change lists.
pub spec fn Erasure.lists_only_touched(self, path: [(F64, F64)], radius: F64) -> Bool {
  @lists_only_touched_in(path, radius, none)
}

// Whether it did so while its center was in the view, if there is one.
pub spec fn Erasure.lists_only_touched_in(
  self,
  path: [(F64, F64)],
  radius: F64,
  view: Rect?,
) -> Bool {
  every replacement in @change.replacements {
    every stroke in replacement.removed { is_touched(stroke.shape, path, radius, view) }
  }
}

// Whether the eraser could reach each stroke that the change lists without its center leaving a
// view. This goes by neither the path nor how the code cuts it off.
pub spec fn Erasure.lists_only_in_reach(self, view: Rect, radius: F64) -> Bool {
  every replacement in @change.replacements {
    every stroke in replacement.removed {
      any sweep: Sweep {
        identical(sweep.radius, radius)
          and stays_in_view(sweep, view)
          and sweep.overlaps(stroke.shape)
      }
    }
  }
}

// One movement of the eraser, from when it's put down until it's lifted.
pub type Gesture<Id: Key + Copy + Owned, Data: PointData> {
  eraser: Eraser,
  // If there is one, the eraser only erases while its center is inside it.
  view: Rect? = none,
  // The strokes as they were when the gesture began.
  pub readonly originals: List<Stroke<Id, Data>>,
  tree: BoxTree,
  // What's left of each stroke that's been touched, by its index. Pieces are only ever cut from an
  // original, so rounding doesn't build up over many small moves.
  remains: Map<Int, List<Span>> = Map(),
  last_position: Vec? = none,
  // Every position so far, which only the claims need.
  pub readonly path: ProofOnly<List<(F64, F64)>> = proof_only([]),
  // Holds all the ink that's been removed so far.
  pub readonly redraw: Rect? = none,
}
  claim every index, _ in @remains {
    0 <= index < @originals.size and not @originals[index].is_locked
  }
  claim every index, _ in @remains {
    is_touched(@originals[index].shape, @path, @eraser.radius, @view)
  }
  claim @eraser.is_valid()
  claim identical(@last_position, @path.last().map(((x, y)) => vec2(x, y)))
  claim every method {
    identical(@originals, old @originals)
      and identical(@eraser, old @eraser)
      and identical(@view, old @view)
  }

// The strokes are in drawing order, with the bottom one first.
pub fn Gesture.new(take originals: List<Stroke<Id, Data>>, eraser: Eraser) -> Gesture<Id, Data>
    fails InvalidEraser {
  claim succeeds == eraser.is_valid()
  claim if succeeds {
    identical(result.originals, old originals)
      and identical(result.eraser, eraser)
      and result.view is none
      and result.remains.is_empty()
      and result.path.is_empty()
  }

  if not (0.0 < eraser.radius <= max_coordinate) { fail InvalidEraser.radius }
  if eraser.crumb_length is some(length) and not (length >= 0.0) { fail InvalidEraser.crumb_length }
  tree = BoxTree.by_place(originals.map(stroke => stroke.bounds()))
  Gesture { eraser, originals, tree }
}

// Like `new`, but the eraser erases nothing while its center is outside the view.
pub fn Gesture.in_view(
  take originals: List<Stroke<Id, Data>>,
  eraser: Eraser,
  view: Rect,
) -> Gesture<Id, Data> fails InvalidEraser | InvalidView {
  claim succeeds == (eraser.is_valid() and is_valid_view(view))
  claim if not eraser.is_valid() { fails InvalidEraser }
  claim if succeeds {
    identical(result.originals, old originals)
      and identical(result.eraser, eraser)
      and identical(result.view, some(view))
      and result.remains.is_empty()
      and result.path.is_empty()
  }

  gesture = Gesture<Id, Data>.new(originals, eraser)
  check_view(view)
  Gesture { ..gesture, view }
}

// Erases along a straight line from the last position, or on the spot if this is the first.
// Returns the area that this move changed, or none if it changed nothing.
pub fn Gesture.move_to(edit self, x: F64, y: F64) -> Rect? fails InvalidEraser {
  claim succeeds == (x.abs() <= 1e12 and y.abs() <= 1e12)
  claim if fails { identical(self, old self) }
  claim if succeeds { identical(@path, old @path + [(x, y)]) }

  // A move erases nothing outside the area that it returns, and the gesture's area takes that in.
  claim if succeeds { @differs_only_in(result, old @remains) }
  claim if succeeds and result is none { identical(@remains, old @remains) }
  claim if succeeds and result is some(area) { holds(@redraw, area) }
  claim if old @redraw is some(area) { holds(@redraw, area) }

  // A tap outside the view erases nothing, and nor does a move that stays past one of its edges.
  claim if succeeds
      and @view is some(view)
      and are_past_one_edge((old @last_position) else vec2(x, y), vec2(x, y), view) {
    result is none
  }

  if not is_position(x, y) { fail InvalidEraser.position }
  position = vec2(x, y)
  way = Sweep { start: @last_position else position, end: position, radius: @eraser.radius }
  @last_position = position
  @path = proof_only(@path + [(x, y)])
  sweep = if @view is some(view) { try part_inside(view, way) } else { way }

  var changed: Rect? = none
  for index in @tree.find(box => sweep.may_reach(box)) {
    invariant @differs_only_in(changed, old @remains)

    if @erase_from(index, sweep) is some(area) { include(edit changed, area) }
  }

  if changed is some(area) { include(edit @redraw, area) }
  changed
}

// Sweeps one stroke, and returns the bounds of the ink that it lost.
fn Gesture.erase_from(edit self, index: Int, sweep: Sweep) -> Rect? {
  proved require not @path.is_empty()
  proved require identical(some(sweep), sweep_to(@path, @path.size - 1, @eraser.radius, @view))

  claim identical(@path, old @path) and identical(@redraw, old @redraw)
  claim @differs_only_in(result, old @remains)
  claim if result is none { identical(@remains, old @remains) }

  stroke = @originals[index]
  if stroke.is_locked { return none }
  touches = sweep.touches(stroke.shape)
  if touches.is_empty() { return none }

  // A crumb between two touches goes anyway. Joining them saves a trim from searching for crossings
  // at every segment under the eraser, which takes quadratic time on dense ink.
  crumb_length = @eraser.crumb_length_for(stroke.shape)
  runs = joined(touches, gap => stroke.shape.fits_within(gap, crumb_length))

  before: List<Span> = @remains.get(index) else [stroke.shape.extent()]
  var parts = match @eraser.mode {
    :whole => split(before, runs, (_, stretch) => stretch)
    :cut => split(before, runs, (touch, _) => touch)
    :trim => split_at_crossings(before, runs, @originals, @tree, index)
  }

  if parts.lost.is_empty() { return none }

  parts.drop_where(span => stroke.shape.fits_within(span, crumb_length))

  var area: Rect? = none
  for done, span in parts.lost {
    invariant every at: F64 {
      if has_ink(parts.lost[..done], at) { holds_ink(area, stroke.shape, at) }
    }

    invariant done == 0 or area is not none

    include(edit area, stroke.shape.bounds_of(span))
  }

  @remains[index] = parts.kept
  area
}

// Returns what to draw in an area while the gesture is under way: the strokes and pieces whose
// bounds overlap it, in drawing order.
pub fn Gesture.strokes_in(self, area: Rect) -> List<Stroke<Id, Data>> {
  var found = List<Stroke<Id, Data>>()
  for index in @tree.find(box => box.overlaps(area)) {
    stroke = @originals[index]
    if @remains.get(index) is some(spans) {
      for span in spans {
        if stroke.shape.bounds_of(span).overlaps(area) { found.push(stroke.piece(span)) }
      }
    } else {
      found.push(stroke)
    }
  }

  found
}

// Returns all that the gesture has done. To cancel a gesture instead, drop it, and redraw its
// `redraw` from its `originals`.
pub fn Gesture.finish(self) -> Erasure<Id, Data> {
  claim result.is_made_from(@originals)
  claim identical(result.redraw, @redraw) and identical(result.change.redraw, @redraw)
  claim result.lists_only_touched_in(@path, @eraser.radius, @view)
  claim identical(locked(result.strokes), locked(@originals))

  var survivors = List<Stroke<Id, Data>>(), replacements = List<Replacement<Id, Data>>(), kept = 0
  for index, stroke in @originals {
    invariant kept >= 0 and index == size_before(replacements) + kept
    invariant survivors.size == size_after(replacements) + kept
    invariant identical(@originals[index - kept..index], survivors[survivors.size - kept..])
    invariant all_match(replacements, @originals, survivors)
    invariant every replacement in replacements { replacement.is_erasure() }
    invariant every replacement in replacements {
      every removed in replacement.removed {
        is_touched(removed.shape, @path, @eraser.radius, @view)
      }
    }

    invariant identical(locked(survivors), locked(@originals[..index]))

    if @remains.get(index) is some(spans) {
      pieces = spans.map(span => stroke.piece(span))
      survivors.extend(pieces)
      replacements.push(Replacement { kept_before: kept, removed: [stroke], added: pieces })
      kept = 0
    } else {
      survivors.push(stroke)
      kept += 1
    }
  }

  change = Change<Id, Data>.between(@originals, survivors, replacements, kept, @redraw)
  Erasure { strokes: survivors, redraw: @redraw, change }
}

// The claims above are written in terms of these definitions, which are never compiled.

pub spec fn is_touched(shape: Shape, path: [(F64, F64)], radius: F64, view: Rect?) -> Bool {
  any index in 0..path.size {
    sweep_to(path, index, radius, view) is some(sweep) and sweep.overlaps(shape)
  }
}

// The ground that the eraser covers on its way to one of a path's positions, while its center is in
// the view.
spec fn sweep_to(path: [(F64, F64)], index: Int, radius: F64, view: Rect?) -> Sweep? {
  require 0 <= index < path.size

  (start, end) = (path[max(index - 1, 0)], path[index])
  way = Sweep { start: vec2(start.0, start.1), end: vec2(end.0, end.1), radius }
  if view is some(rect) { part_inside(rect, way) } else { way }
}

// Whether no ink has come back since an earlier state, and an area holds all that has gone.
spec fn Gesture.differs_only_in(self, area: Rect?, earlier: Map<Int, List<Span>>) -> Bool {
  every index, stroke in @originals {
    every at: F64 {
      if is_left(earlier.get(index), stroke.shape, at) {
        is_left(@remains.get(index), stroke.shape, at) or holds_ink(area, stroke.shape, at)
      } else {
        not is_left(@remains.get(index), stroke.shape, at)
      }
    }
  }
}

spec fn is_left(remains: List<Span>?, shape: Shape, at: F64) -> Bool {
  if remains is some(spans) { has_ink(spans, at) } else { shape.extent().has(at) }
}

// Whether an area holds the bounds of some stretch of a stroke that includes a position.
spec fn holds_ink(area: Rect?, shape: Shape, at: F64) -> Bool {
  any span: Span {
    span.has(at) and shape.bounds_of(span) returns _ and holds(area, shape.bounds_of(span))
  }
}
