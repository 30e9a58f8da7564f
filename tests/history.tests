// Checks undos and redos on random pages, after random edits and in any order.
import eraser { Change, Erasure, NoData, StaleChange }
import random
import ./drawing { Line, are_same }
import ./rows { drawn_page, edit_page, expect_no_doubled_ink, gesture, row_of }

test "no order of gestures, undos and redos doubles ink" (seed: Int) {
  var rng = random.new(seed), changes = List<Change<Text, NoData>>()
  var page = drawn_page(edit rng)
  for _ in 0..40 {
    if changes.is_empty() or rng.chance(0.15) {
      change = gesture(edit rng, page).change
      change.apply(edit page)
      changes.extend([change, change.reversed()])
    } else {
      changes[rng.below(changes.size)].apply(edit page) catch _ { continue }
    }

    expect_no_doubled_ink(page)
  }
}

// The slow model. Returns what a page becomes under the change that turned `from` into `to`, or
// none if that's stale. `originals` is whichever of those the gesture began with.
fn changed(page: [Line], from: [Line], to: [Line], originals: [Line]) -> List<Line>? {
  rows = originals.map(original => {
    (
      from.filter(at => row_of(at) == row_of(original)),
      to.filter(at => row_of(at) == row_of(original)),
    )
  })

  ids = rows
    .filter(((gone, new)) => not are_same(gone, new))
    .map(((gone, new)) => (gone + new)[0].id)
  if page.size != from.size { return none }
  if not are_same(page.filter(at => ids.has(at.id)), from.filter(at => ids.has(at.id))) {
    return none
  }

  var outcome = List<Line>(), place = 0
  for (gone, new) in rows {
    found = page[place..place + gone.size]
    if are_same(gone, new) {
      outcome.extend(found)
    } else {
      if not are_same(found, gone) { return none }
      for side in [place - 1, place] {
        if gone.is_empty() and from.get(side) is some(neighbor) {
          if page[side].id != neighbor.id { return none }
          if ids.has(neighbor.id) and not are_same([page[side]], [neighbor]) { return none }
        }
      }

      outcome.extend(new)
    }

    place += gone.size
  }

  outcome
}

test "an undo or a redo is refused just if it's stale, and keeps every other edit" (seed: Int) {
  var rng = random.new(seed)
  originals = drawn_page(edit rng)
  Erasure { strokes: survivors, change, .. } = gesture(edit rng, originals)
  for (step, from, to) in [
    (change, originals, survivors),
    (change.reversed(), survivors, originals),
  ] {
    for edits in [0, 1, 1, 1, 1, 2, 2, 2, 3] {
      var page = copy from
      for _ in 0..edits { edit_page(edit rng, edit page, to) }
      before = copy page
      if changed(before, from, to, originals) is some(outcome) {
        step.apply(edit page)
        expect are_same(page, outcome)
      } else {
        expect edits > 0
        expect step.apply(edit page) fails StaleChange {}
        expect are_same(page, before)
      }
    }
  }
}
