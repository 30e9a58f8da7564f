// Checks undos and redos on random pages, after random edits and in any order. Each stroke that's
// drawn has a row to itself, which tells it from the others that have its id.
import eraser { Change, Eraser, Erasure, Mode, NoData, Point, StaleChange, erase }
import random { Rng }
import ./drawing { Line, described, line }

fn bar(id: Int, row: Int) -> Line {
  line("{id}", [(0.0, 20.0 * F64(row)), (100.0, 20.0 * F64(row))])
}

fn row_of(stroke: Line) -> F64 { stroke.points()[0].y }

// With few ids to choose from, many strokes share one, as the pieces of a stroke do.
fn drawn_page(edit rng: Rng) -> List<Line> {
  ids = 1 + rng.below(12)
  List.filled_by(1 + rng.below(7), row => bar(rng.below(ids), row))
}

// Taps some of the rows, and goes around the others.
fn gesture(edit rng: Rng, page: [Line]) -> Erasure<Text, NoData> {
  var path = List<(F64, F64)>()
  for _ in 0..1 + rng.below(3) {
    (x, y) = (20.0 * F64(rng.below(6)), 20.0 * F64(rng.below(7)))
    path.extend([(-50.0, y + 10.0), (x, y + 10.0), (x, y), (x, y + 10.0), (-50.0, y + 10.0)])
  }

  mode: Mode = if rng.chance(0.6) { :whole } else { :cut }
  erase(page, Eraser { mode, radius: 2.0 }, path)
}

fn are_same(a: [Line], b: [Line]) -> Bool {
  described(a) == described(b) and a.map(at => at.is_locked) == b.map(at => at.is_locked)
}

test "no order of gestures, undos and redos doubles ink" (seed: Int) {
  var rng = random.new(seed), changes = List<Change<Text, NoData>>()
  var page = drawn_page(edit rng)
  for _ in 0..40 {
    if changes.is_empty() or rng.chance(0.15) {
      change = gesture(edit rng, page).change
      change.apply(edit page)
      changes.extend([change, change.reversed()])
    } else {
      changes[rng.below(changes.size)].apply(edit page) catch _ { continue }
    }

    for index, a in page {
      for b in page[..index].filter(other => row_of(other) == row_of(a)) {
        expect not a.bounds().overlaps(b.bounds())
      }
    }
  }
}

type Edit = reload | lock | shift | swap | restack | replace | restore | delete

// Makes one edit. The strokes that it restores come from another version of the page.
fn edit_page(edit rng: Rng, edit page: List<Line>, other_version: [Line]) {
  if page.is_empty() { return }
  (at, to) = (rng.below(page.size), rng.below(page.size))
  stroke = page[at]
  match Edit.all[rng.below(Edit.all.size)] {
    :reload => page = page.map(saved => Line.new(saved.id, saved.points(), saved.is_locked))
    :lock => page[at].is_locked = true
    :shift => page[at] =
      Line.new(stroke.id, stroke.points().map(point => Point { ..point, x: point.x + 1.0 }))
    :swap => page.swap(at, to)
    :restack => page.insert(to, page.remove(at))
    :replace => {
      _ = page.remove(at)
      page.insert(to, bar(rng.below(12), 7 + rng.below(99)))
    }
    :restore => page[at] = rng.choice(other_version) else stroke
    :delete => _ = page.remove(at)
  }
}

// The slow model. Returns what a page becomes under the change that turned `from` into `to`, or
// none if that's stale. `originals` is whichever of those the gesture began with.
fn changed(page: [Line], from: [Line], to: [Line], originals: [Line]) -> List<Line>? {
  rows = originals.map(original => {
    (
      from.filter(at => row_of(at) == row_of(original)),
      to.filter(at => row_of(at) == row_of(original)),
    )
  })

  ids = rows
    .filter(((gone, new)) => not are_same(gone, new))
    .map(((gone, new)) => (gone + new)[0].id)
  if page.size != from.size { return none }
  if not are_same(page.filter(at => ids.has(at.id)), from.filter(at => ids.has(at.id))) {
    return none
  }

  var outcome = List<Line>(), place = 0
  for (gone, new) in rows {
    found = page[place..place + gone.size]
    if are_same(gone, new) {
      outcome.extend(found)
    } else {
      if not are_same(found, gone) { return none }
      for side in [place - 1, place] {
        if gone.is_empty() and from.get(side) is some(neighbor) {
          if page[side].id != neighbor.id { return none }
          if ids.has(neighbor.id) and not are_same([page[side]], [neighbor]) { return none }
        }
      }

      outcome.extend(new)
    }

    place += gone.size
  }

  outcome
}

test "an undo or a redo is refused just if it's stale, and keeps every other edit" (seed: Int) {
  var rng = random.new(seed)
  originals = drawn_page(edit rng)
  Erasure { strokes: survivors, change, .. } = gesture(edit rng, originals)
  for (step, from, to) in [
    (change, originals, survivors),
    (change.reversed(), survivors, originals),
  ] {
    for edits in [0, 1, 1, 1, 1, 2, 2, 2, 3] {
      var page = copy from
      for _ in 0..edits { edit_page(edit rng, edit page, to) }
      before = copy page
      if changed(before, from, to, originals) is some(outcome) {
        step.apply(edit page)
        expect are_same(page, outcome)
      } else {
        expect edits > 0
        expect step.apply(edit page) fails StaleChange {}
        expect are_same(page, before)
      }
    }
  }
}
