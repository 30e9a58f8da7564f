// The package's laws. This file is only here for its proofs, and can't be imported.
import ./eraser { Eraser, Erasure, Fit, PointData, Rect, Stroke, erase, erase_in_view }
import ./ink/change {
  Change, Replacement, alike_are_counted, all_found, all_match, all_written, are_alike,
  are_made_alike, count_of, gain, is_listed, kin_in, size_after, size_before,
}

// Generic code is proved for the types that it's given. This one's floats may be NaN.
pub data Tilt { degrees: F64, heading: F64 }

pub Tilt is PointData {
  fn blend(self, next: Tilt, t: F64) -> Tilt {
    Tilt { degrees: @degrees + (next.degrees - @degrees) * t, heading: @heading }
  }
}

pub type Ink = List<Stroke<Int, Tilt>>

// Makes a gesture with or without a view, so that each law covers both.
fn erased(original: Ink, eraser: Eraser, view: Rect?, path: [(F64, F64)]) -> Erasure<Int, Tilt> {
  if view is some(rect) {
    erase_in_view(original, eraser, rect, path)
  } else {
    erase(original, eraser, path)
  }
}

// A gesture's change is never refused by the strokes that it was made for. It gives exactly the
// survivors, its undo gives exactly the originals, and a redo gives the survivors again.
pub fn apply_undo_redo(
  original: Ink,
  eraser: Eraser,
  view: Rect?,
  path: [(F64, F64)],
) -> ProofOnly<Bool> {
  claim result

  erasure = erased(original, eraser, view, path) catch _ { return proof_only(true) }
  var strokes = copy original
  erasure.change.apply(edit strokes) catch _ { return proof_only(false) }
  spec applied = strokes
  erasure.change.undo(edit strokes) catch _ { return proof_only(false) }
  spec undone = strokes
  erasure.change.apply(edit strokes) catch _ { return proof_only(false) }
  proof_only(
    identical(applied, erasure.strokes)
      and identical(undone, original)
      and identical(strokes, erasure.strokes)
  )
}

// Whatever the change and the page, the page accepts the change that's fitted to it, and undoing
// that gives the page back exactly.
pub fn fit_apply_undo(change: Change<Int, Tilt>, page: Ink) -> ProofOnly<Bool> {
  claim result

  fitted = change.fit_to(page).change
  var strokes = copy page
  fitted.apply(edit strokes) catch _ { return proof_only(false) }
  fitted.undo(edit strokes) catch _ { return proof_only(false) }
  proof_only(identical(strokes, page))
}

// A NaN in one field of a point's data doesn't hide an edit to another.
pub proof fn data_is_compared_by_field(a: Stroke<Int, Tilt>, b: Stroke<Int, Tilt>, index: Size) {
  require a.is_same_as(b), index < a.points().size, index < b.points().size

  claim is_unedited(a.points()[index].data.degrees, b.points()[index].data.degrees)
  claim is_unedited(a.points()[index].data.heading, b.points()[index].data.heading)
}

spec fn is_unedited(a: F64, b: F64) -> Bool { a == b or (a.is_nan() and b.is_nan()) }

// Whatever a page has become since a gesture, an undo that's accepted doubles no stroke. An id that
// the gesture changed has as many strokes as it had before that, and any other keeps its number.
pub fn undo_doubles_nothing(
  original: Ink,
  eraser: Eraser,
  view: Rect?,
  path: [(F64, F64)],
  page: Ink,
  id: Int,
) -> ProofOnly<Bool> {
  claim result

  erasure = erased(original, eraser, view, path) catch _ { return proof_only(true) }
  var strokes = copy page
  erasure.change.undo(edit strokes) catch _ { return proof_only(true) }

  // The undo gains as many here as it would on the survivors, which had just as many to begin with.
  spec undo = erasure.change.reversed()
  proof counts_follow(undo, page, strokes, id)
  proof counts_follow(undo, erasure.strokes, original, id)
  proof kin_are_counted(undo.replacements, page, erasure.strokes, id)
  proof_only(
    count_of(id, strokes)
      == count_of(id, if is_listed(id, erasure.change.replacements) { original } else { page })
  )
}

// Take any change that's the difference between two pages, as a gesture's, a fitted one and their
// reverses are. Whatever page it's fitted to, an id that goes ahead ends up with as many strokes as
// the change would have left it, and any other keeps its number.
pub fn fit_doubles_nothing(
  change: Change<Int, Tilt>,
  from: Ink,
  to: Ink,
  page: Ink,
  id: Int,
) -> ProofOnly<Bool> {
  proved require change.turns(from, to)

  claim result

  fit = change.fit_to(page)
  var strokes = copy page
  fit.change.apply(edit strokes) catch _ { return proof_only(false) }

  // An id that goes ahead gains as many here as it did there, and had just as many to begin with.
  proof counts_follow(fit.change, page, strokes, id)
  proof counts_follow(change, from, to, id)
  prove goes_ahead(id, change, fit) or not is_listed(id, fit.change.replacements)
  proof_only(
    count_of(id, strokes) == count_of(id, if goes_ahead(id, change, fit) { to } else { page })
  )
}

// Whatever the change and the page, the strokes whose ids a fit skips, or that the change doesn't
// list, stay exactly as they are, in order.
pub fn fit_keeps_the_rest(change: Change<Int, Tilt>, page: Ink) -> ProofOnly<Bool> {
  claim result

  fit = change.fit_to(page)
  var strokes = copy page
  fit.change.apply(edit strokes) catch _ { return proof_only(false) }
  spec replacements = fit.change.replacements
  proof rest_is_kept_up_to(change, fit, replacements.size, page, strokes)
  proof_only(identical(rest_of(strokes, change, fit), rest_of(page, change, fit)))
}

// If others have only drawn new strokes on top since a gesture, its fitted undo skips nothing, and
// gives exactly the originals, under those strokes.
pub fn fitted_undo_brings_all_back(
  original: Ink,
  eraser: Eraser,
  view: Rect?,
  path: [(F64, F64)],
  drawn: Ink,
) -> ProofOnly<Bool> {
  proved require every top in drawn {
    every stroke in original { stroke.id != top.id }
  }

  claim result

  erasure = erased(original, eraser, view, path) catch _ { return proof_only(true) }
  undo = erasure.change.reversed()
  var page = copy erasure.strokes
  page.extend(drawn)
  fit = undo.fit_to(page)
  var strokes = copy page
  fit.change.apply(edit strokes) catch _ { return proof_only(false) }
  prove every top in drawn {
    not is_listed(top.id, undo.replacements) and count_of(top.id, erasure.strokes) == 0
  } by {
    ids_are_not_invented(erasure, original, top.id)
  }

  prove identical(page[..erasure.strokes.size], erasure.strokes)
  prove identical(page[erasure.strokes.size..], drawn)
  prove undo.fits(erasure.strokes)
  prove undo.fits_under_new_strokes(page, erasure.strokes.size)
  proof same_is_written_up_to(
    fit.change.replacements, undo.replacements, undo.replacements.size, erasure.strokes, original,
    drawn, strokes,
  )
  proof_only(fit.skipped.is_empty() and identical(strokes, original + drawn))
}

spec fn goes_ahead(id: Int, change: Change<Int, Tilt>, fit: Fit<Int, Tilt>) -> Bool {
  is_listed(id, change.replacements) and not fit.skips(id)
}

spec fn rest_of(
  strokes: [Stroke<Int, Tilt>],
  change: Change<Int, Tilt>,
  fit: Fit<Int, Tilt>,
) -> [Stroke<Int, Tilt>] {
  strokes.filter(stroke => not goes_ahead(stroke.id, change, fit))
}

proof fn rest_is_kept_up_to(
  change: Change<Int, Tilt>,
  fit: Fit<Int, Tilt>,
  done: Int,
  before: [Stroke<Int, Tilt>],
  after: [Stroke<Int, Tilt>],
) {
  spec replacements = fit.change.replacements

  require 0 <= done <= replacements.size,
    all_written(replacements, before, after),
    all_found(replacements, before)
  require every id: Int {
    if is_listed(id, replacements) { goes_ahead(id, change, fit) }
  }

  claim 0 <= size_before(replacements[..done]) <= before.size
    and 0 <= size_after(replacements[..done]) <= after.size
  claim identical(
    rest_of(after[..size_after(replacements[..done])], change, fit),
    rest_of(before[..size_before(replacements[..done])], change, fit),
  )

  if done > 0 {
    rest_is_kept_up_to(change, fit, done - 1, before, after)
    spec replacement = replacements[done - 1]
    spec from = size_before(replacements[..done - 1])
    spec start = from + replacement.kept_before
    spec removed = before[start..start + replacement.removed.size]
    prove every index, stroke in removed {
      stroke.id == replacement.removed[index].id and is_listed(stroke.id, replacements)
    }

    prove rest_of(removed, change, fit).size == 0
    prove every stroke in replacement.added { is_listed(stroke.id, replacements) }
    prove rest_of(replacement.added, change, fit).size == 0
  }
}

proof fn ids_are_not_invented(erasure: Erasure<Int, Tilt>, original: [Stroke<Int, Tilt>], id: Int) {
  require erasure.is_made_from(original), every stroke in original { stroke.id != id }

  claim not is_listed(id, erasure.change.replacements) and count_of(id, erasure.strokes) == 0

  counts_follow(erasure.change, original, erasure.strokes, id)
}

proof fn same_is_written_up_to(
  made: [Replacement<Int, Tilt>],
  listed: [Replacement<Int, Tilt>],
  done: Int,
  from: [Stroke<Int, Tilt>],
  to: [Stroke<Int, Tilt>],
  drawn: [Stroke<Int, Tilt>],
  after: [Stroke<Int, Tilt>],
) {
  require 0 <= done <= listed.size, are_made_alike(made, listed)
  require all_match(listed, from, to), all_written(made, from + drawn, after)

  claim size_before(made[..done]) == size_before(listed[..done])
  claim size_after(made[..done]) == size_after(listed[..done])
  claim 0 <= size_after(listed[..done]) <= min(to.size, after.size)
  claim identical(after[..size_after(listed[..done])], to[..size_after(listed[..done])])

  if done > 0 {
    same_is_written_up_to(made, listed, done - 1, from, to, drawn, after)
  }
}

proof fn counts_follow(
  change: Change<Int, Tilt>,
  before: [Stroke<Int, Tilt>],
  after: [Stroke<Int, Tilt>],
  id: Int,
) {
  require change.rewrites(before, after), all_found(change.replacements, before)

  claim count_of(id, after) == count_of(id, before) + gain(id, change.replacements)

  counts_follow_up_to(change.replacements, change.replacements.size, before, after, id)
}

proof fn counts_follow_up_to(
  replacements: [Replacement<Int, Tilt>],
  done: Int,
  before: [Stroke<Int, Tilt>],
  after: [Stroke<Int, Tilt>],
  id: Int,
) {
  require 0 <= done <= replacements.size,
    all_written(replacements, before, after),
    all_found(replacements, before)

  claim 0 <= size_before(replacements[..done]) <= before.size
    and 0 <= size_after(replacements[..done]) <= after.size
  claim count_of(id, after[..size_after(replacements[..done])])
    == count_of(id, before[..size_before(replacements[..done])]) + gain(id, replacements[..done])

  if done > 0 {
    counts_follow_up_to(replacements, done - 1, before, after, id)
    spec replacement = replacements[done - 1]
    spec start = size_before(replacements[..done - 1]) + replacement.kept_before
    alike_are_counted(before[start..start + replacement.removed.size], replacement.removed, id)
  }
}

proof fn kin_are_counted(
  replacements: [Replacement<Int, Tilt>],
  a: [Stroke<Int, Tilt>],
  b: [Stroke<Int, Tilt>],
  id: Int,
) {
  require are_alike(kin_in(a, replacements), kin_in(b, replacements))

  claim if is_listed(id, replacements) { count_of(id, a) == count_of(id, b) }
}
