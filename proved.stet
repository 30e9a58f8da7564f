// The package's laws. This file is only here for its proofs, and can't be imported.
import ./eraser { Eraser, PointData, Stroke, erase }

// Generic code is proved for the types that it's given. This one's floats may be NaN.
pub data Tilt { degrees: F64, heading: F64 }

pub Tilt is PointData {
  fn blend(self, next: Tilt, t: F64) -> Tilt {
    Tilt { degrees: @degrees + (next.degrees - @degrees) * t, heading: @heading }
  }
}

pub type Ink = List<Stroke<Int, Tilt>>

// A gesture's change is never refused by the strokes that it was made for. It gives exactly the
// survivors, its undo gives exactly the originals, and a redo gives the survivors again.
pub fn apply_undo_redo(original: Ink, eraser: Eraser, path: [(F64, F64)]) -> ProofOnly<Bool> {
  claim result

  erasure = erase(original, eraser, path) catch _ { return proof_only(true) }
  var strokes = copy original
  erasure.change.apply(edit strokes) catch _ { return proof_only(false) }
  spec applied = strokes
  erasure.change.undo(edit strokes) catch _ { return proof_only(false) }
  spec undone = strokes
  erasure.change.apply(edit strokes) catch _ { return proof_only(false) }
  proof_only(
    identical(applied, erasure.strokes)
      and identical(undone, original)
      and identical(strokes, erasure.strokes)
  )
}

// A NaN in one field of a point's data doesn't hide an edit to another.
pub proof fn data_is_compared_by_field(a: Stroke<Int, Tilt>, b: Stroke<Int, Tilt>, index: Size) {
  require a.is_same_as(b), index < a.points().size, index < b.points().size

  claim is_unedited(a.points()[index].data.degrees, b.points()[index].data.degrees)
  claim is_unedited(a.points()[index].data.heading, b.points()[index].data.heading)
}

spec fn is_unedited(a: F64, b: F64) -> Bool { a == b or (a.is_nan() and b.is_nan()) }
