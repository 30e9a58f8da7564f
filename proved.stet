// The package's laws. This file is only here for its proofs, and can't be imported.
import ./eraser { Change, PointData, Stroke }

// Generic code is proved for the types that it's given. This one has a float, which may be NaN.
pub data Tilt { degrees: F64 }

pub Tilt is PointData {
  fn blend(self, next: Tilt, t: F64) -> Tilt {
    Tilt { degrees: @degrees + (next.degrees - @degrees) * t }
  }
}

pub type Ink = List<Stroke<Int, Tilt>>

pub fn apply(change: Change<Int, Tilt>, edit strokes: Ink) { change.apply(edit strokes) }

pub fn undo(change: Change<Int, Tilt>, edit strokes: Ink) { change.undo(edit strokes) }
