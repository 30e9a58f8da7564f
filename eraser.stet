// Sweeps an eraser across pen strokes.
//
// Start a Gesture when the eraser goes down, give it each position, and finish it when the eraser
// is lifted. If you already have the whole path, call `erase`. To keep it from erasing while it's
// off the canvas, use `Gesture.in_view` or `erase_in_view`.

pub module

import ./ink/change
import ./ink/gesture
import ./ink/rect
import ./ink/same
import ./ink/stroke
import ./ink/view as views

pub trait PointData = stroke.PointData
pub trait Same = same.Same
pub type NoData = stroke.NoData
pub type Point<Data: PointData> = stroke.Point<Data>
pub type Stroke<Id: Key + Copy + Owned, Data: PointData> = stroke.Stroke<Id, Data>
pub type InvalidStroke = stroke.InvalidStroke
pub type Rect = rect.Rect

pub type Mode = gesture.Mode
pub type Eraser = gesture.Eraser
pub type InvalidEraser = gesture.InvalidEraser
pub type InvalidView = views.InvalidView
pub type Gesture<Id: Key + Copy + Owned, Data: PointData> = gesture.Gesture<Id, Data>
pub type Erasure<Id: Key + Copy + Owned, Data: PointData> = gesture.Erasure<Id, Data>

pub type Change<Id: Key + Copy + Owned, Data: PointData> = change.Change<Id, Data>
pub type Replacement<Id: Key + Copy + Owned, Data: PointData> = change.Replacement<Id, Data>
pub type Landmarks<Id: Key + Copy + Owned, Data: PointData> = change.Landmarks<Id, Data>
pub type Gap<Id: Key + Copy + Owned> = change.Gap<Id>
pub type StaleChange = change.StaleChange

pub type Fit<Id: Key + Copy + Owned, Data: PointData> = change.Fit<Id, Data>
pub type Skipped<Id: Key + Copy + Owned> = change.Skipped<Id>
pub type SkipReason = change.SkipReason

// Makes a whole gesture, along a path of (x, y) positions.
pub fn erase<Id: Key + Copy + Owned, Data: PointData>(
  take strokes: List<Stroke<Id, Data>>,
  eraser: Eraser,
  path: [(F64, F64)],
) -> Erasure<Id, Data> fails InvalidEraser {
  claim succeeds
    == (eraser.is_valid() and path.all(((x, y)) => x.abs() <= 1e12 and y.abs() <= 1e12))
  claim if succeeds { result.is_made_from(old strokes) }
  claim if succeeds { result.lists_only_touched(path, eraser.radius) }
  claim if succeeds { identical(result.change.redraw, result.redraw) }
  claim if succeeds {
    identical(stroke.locked(result.strokes), stroke.locked(old strokes))
  }

  var movement = Gesture<Id, Data>.new(strokes, eraser)
  for index, (x, y) in path {
    invariant identical(movement.path, path[..index])

    _ = movement.move_to(x, y)
  }

  movement.finish()
}

// Like `erase`, but the eraser erases nothing while its center is outside the view.
pub fn erase_in_view<Id: Key + Copy + Owned, Data: PointData>(
  take strokes: List<Stroke<Id, Data>>,
  eraser: Eraser,
  view: Rect,
  path: [(F64, F64)],
) -> Erasure<Id, Data> fails InvalidEraser | InvalidView {
  claim succeeds
    == (eraser.is_valid()
      and views.is_valid_view(view)
      and path.all(((x, y)) => x.abs() <= 1e12 and y.abs() <= 1e12))
  claim if succeeds { result.is_made_from(old strokes) }
  claim if succeeds { result.lists_only_touched_in(path, eraser.radius, view) }
  claim if succeeds { result.lists_only_in_reach(view, eraser.radius) }
  claim if succeeds { identical(result.change.redraw, result.redraw) }
  claim if succeeds {
    identical(stroke.locked(result.strokes), stroke.locked(old strokes))
  }

  var movement = Gesture<Id, Data>.in_view(strokes, eraser, view)
  for index, (x, y) in path {
    invariant identical(movement.path, path[..index])

    _ = movement.move_to(x, y)
  }

  movement.finish()
}
