// The package's laws. This file is only here for its proofs, and can't be imported. The lemmas that
// they use are in ink/lemmas.stet.
import ./eraser { Eraser, Erasure, PointData, Rect, Stroke, erase, erase_in_view }
import ./ink/change {
  Change, count_of, counts_follow, goes_ahead, ids_are_not_invented, is_listed, kin_are_counted,
  rest_is_kept_up_to, rest_of, same_is_written_up_to,
}

// Generic code is proved for the types that it's given. This one's floats may be NaN.
pub data Tilt { degrees: F64, heading: F64 }

pub Tilt is PointData {
  fn blend(self, next: Tilt, t: F64) -> Tilt {
    Tilt { degrees: @degrees + (next.degrees - @degrees) * t, heading: @heading }
  }
}

pub type Ink = List<Stroke<Int, Tilt>>

// Makes a gesture with or without a view, so that each law covers both.
fn erased(original: Ink, eraser: Eraser, view: Rect?, path: [(F64, F64)]) -> Erasure<Int, Tilt> {
  if view is some(rect) {
    erase_in_view(original, eraser, rect, path)
  } else {
    erase(original, eraser, path)
  }
}

// A gesture's change is never refused by the strokes that it was made for. It gives exactly the
// survivors, its undo gives exactly the originals, and a redo gives the survivors again.
pub fn apply_undo_redo(
  original: Ink,
  eraser: Eraser,
  view: Rect?,
  path: [(F64, F64)],
) -> ProofOnly<Bool> {
  claim result

  erasure = erased(original, eraser, view, path) catch _ { return proof_only(true) }
  var strokes = copy original
  erasure.change.apply(edit strokes) catch _ { return proof_only(false) }
  spec applied = strokes
  erasure.change.undo(edit strokes) catch _ { return proof_only(false) }
  spec undone = strokes
  erasure.change.apply(edit strokes) catch _ { return proof_only(false) }
  proof_only(
    identical(applied, erasure.strokes)
      and identical(undone, original)
      and identical(strokes, erasure.strokes)
  )
}

// Whatever the change and the page, the page accepts the change that's fitted to it, and undoing
// that gives the page back exactly.
pub fn fit_apply_undo(change: Change<Int, Tilt>, page: Ink) -> ProofOnly<Bool> {
  claim result

  fitted = change.fit_to(page).change
  var strokes = copy page
  fitted.apply(edit strokes) catch _ { return proof_only(false) }
  fitted.undo(edit strokes) catch _ { return proof_only(false) }
  proof_only(identical(strokes, page))
}

// A NaN in one field of a point's data doesn't hide an edit to another.
pub proof fn data_is_compared_by_field(a: Stroke<Int, Tilt>, b: Stroke<Int, Tilt>, index: Size) {
  require a.is_same_as(b), index < a.points().size, index < b.points().size

  claim is_unedited(a.points()[index].data.degrees, b.points()[index].data.degrees)
  claim is_unedited(a.points()[index].data.heading, b.points()[index].data.heading)
}

spec fn is_unedited(a: F64, b: F64) -> Bool { a == b or (a.is_nan() and b.is_nan()) }

// Whatever a page has become since a gesture, an undo that's accepted doubles no stroke. An id that
// the gesture changed has as many strokes as it had before that, and any other keeps its number.
pub fn undo_doubles_nothing(
  original: Ink,
  eraser: Eraser,
  view: Rect?,
  path: [(F64, F64)],
  page: Ink,
  id: Int,
) -> ProofOnly<Bool> {
  claim result

  erasure = erased(original, eraser, view, path) catch _ { return proof_only(true) }
  var strokes = copy page
  erasure.change.undo(edit strokes) catch _ { return proof_only(true) }

  // The undo gains as many here as it would on the survivors, which had just as many to begin with.
  spec undo = erasure.change.reversed()
  proof counts_follow(undo, page, strokes, id)
  proof counts_follow(undo, erasure.strokes, original, id)
  proof kin_are_counted(undo.replacements, page, erasure.strokes, id)
  proof_only(
    count_of(id, strokes)
      == count_of(id, if is_listed(id, erasure.change.replacements) { original } else { page })
  )
}

// Take any change that's the difference between two pages, as a gesture's, a fitted one and their
// reverses are. Whatever page it's fitted to, an id that goes ahead ends up with as many strokes as
// the change would have left it, and any other keeps its number.
pub fn fit_doubles_nothing(
  change: Change<Int, Tilt>,
  from: Ink,
  to: Ink,
  page: Ink,
  id: Int,
) -> ProofOnly<Bool> {
  proved require change.turns(from, to)

  claim result

  fit = change.fit_to(page)
  var strokes = copy page
  fit.change.apply(edit strokes) catch _ { return proof_only(false) }

  // An id that goes ahead gains as many here as it did there, and had just as many to begin with.
  proof counts_follow(fit.change, page, strokes, id)
  proof counts_follow(change, from, to, id)
  prove goes_ahead(id, change, fit) or not is_listed(id, fit.change.replacements)
  proof_only(
    count_of(id, strokes) == count_of(id, if goes_ahead(id, change, fit) { to } else { page })
  )
}

// Whatever the change and the page, the strokes whose ids a fit skips, or that the change doesn't
// list, stay exactly as they are, in order.
pub fn fit_keeps_the_rest(change: Change<Int, Tilt>, page: Ink) -> ProofOnly<Bool> {
  claim result

  fit = change.fit_to(page)
  var strokes = copy page
  fit.change.apply(edit strokes) catch _ { return proof_only(false) }
  spec replacements = fit.change.replacements
  proof rest_is_kept_up_to(change, fit, replacements.size, page, strokes)
  proof_only(identical(rest_of(strokes, change, fit), rest_of(page, change, fit)))
}

// If others have only drawn new strokes on top since a gesture, its fitted undo skips nothing, and
// gives exactly the originals, under those strokes.
pub fn fitted_undo_brings_all_back(
  original: Ink,
  eraser: Eraser,
  view: Rect?,
  path: [(F64, F64)],
  drawn: Ink,
) -> ProofOnly<Bool> {
  proved require every top in drawn {
    every stroke in original { stroke.id != top.id }
  }

  claim result

  erasure = erased(original, eraser, view, path) catch _ { return proof_only(true) }
  undo = erasure.change.reversed()
  var page = copy erasure.strokes
  page.extend(drawn)
  fit = undo.fit_to(page)
  var strokes = copy page
  fit.change.apply(edit strokes) catch _ { return proof_only(false) }
  prove every top in drawn {
    not is_listed(top.id, undo.replacements) and count_of(top.id, erasure.strokes) == 0
  } by {
    ids_are_not_invented(erasure.change, original, erasure.strokes, top.id)
  }

  prove undo.fits(erasure.strokes)
  prove undo.fits_under_new_strokes(page, erasure.strokes.size)
  proof same_is_written_up_to(
    fit.change.replacements, undo.replacements, undo.replacements.size, erasure.strokes, original,
    drawn, strokes,
  )
  proof_only(fit.skipped.is_empty() and identical(strokes, original + drawn))
}
