// Follows an eraser from when it's put down until it's lifted.
import vectors { vec2 }
import ./change { Change, Replacement }
import ./rect { Rect, include }
import ./shape { Vec }
import ./stroke { PointData, Stroke, is_position, max_coordinate }
import ./sweep { Sweep }

// What goes when the eraser touches a stroke.
pub type Mode = whole

// A round eraser. Its radius is in the same units as the strokes.
pub data Eraser { mode: Mode, radius: F64 }

pub type InvalidEraser = radius | position

pub InvalidEraser is Shown {
  fn text(self) -> Text {
    match self {
      :radius => "the eraser's radius must be over 0 and at most 1e12"
      :position => "the eraser's x and y must be from -1e12 to 1e12"
    }
  }
}

// What a gesture did.
pub data Erasure<Id: Equal + Copy + Owned, Data: PointData> {
  // All that survives, in drawing order.
  strokes: List<Stroke<Id, Data>>,
  // Holds all the ink that was removed, and is none if there wasn't any.
  redraw: Rect?,
  // Turns the strokes that the gesture began with into those that survive, and back.
  change: Change<Id, Data>,
}

// One movement of the eraser, from when it's put down until it's lifted.
pub type Gesture<Id: Equal + Copy + Owned, Data: PointData> {
  eraser: Eraser,
  originals: List<Stroke<Id, Data>>,
  erased: Set<Int> = Set(),
  last_position: Vec? = none,
  // Holds all the ink that's been removed so far.
  pub readonly redraw: Rect? = none,
}

// The strokes are in drawing order, with the bottom one first.
pub fn Gesture.new(take originals: List<Stroke<Id, Data>>, eraser: Eraser) -> Gesture<Id, Data>
    fails InvalidEraser {
  if not (0.0 < eraser.radius <= max_coordinate) { fail InvalidEraser.radius }
  Gesture { eraser, originals }
}

// Erases along a straight line from the last position, or on the spot if this is the first.
// Returns the area that this move changed, or none if it changed nothing.
pub fn Gesture.move_to(edit self, x: F64, y: F64) -> Rect? fails InvalidEraser {
  if not is_position(x, y) { fail InvalidEraser.position }
  position = vec2(x, y)
  sweep = Sweep { start: @last_position else position, end: position, radius: @eraser.radius }
  @last_position = position

  var changed: Rect? = none
  for index, stroke in @originals {
    if stroke.is_locked or @erased.has(index) or sweep.touches(stroke.shape).is_empty() { continue }
    @erased.add(index)
    include(edit changed, stroke.bounds())
  }

  if changed is some(area) { include(edit @redraw, area) }
  changed
}

pub fn Gesture.finish(self) -> Erasure<Id, Data> {
  var survivors = List<Stroke<Id, Data>>()
  for index, stroke in @originals {
    if not @erased.has(index) { survivors.push(stroke) }
  }

  Erasure { strokes: survivors, redraw: @redraw, change: @change() }
}

fn Gesture.change(self) -> Change<Id, Data> {
  var replacements = List<Replacement<Id, Data>>(), done = 0
  for index, stroke in @originals {
    if not @erased.has(index) { continue }
    replacements.push(Replacement { kept_before: index - done, removed: [stroke], added: [] })
    done = index + 1
  }

  Change { replacements, kept_after: @originals.size - done, redraw: @redraw }
}
