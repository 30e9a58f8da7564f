// Compares fits with a slow model of the rules, on random pages after random edits.
import eraser { Change, NoData, SkipReason, erase }
import random { Rng }
import ./drawing { Line, are_same, described, line, reloaded }
import ./erasers { cut }
import ./rows { bar, drawn_page, edit_page, expect_no_doubled_ink, gesture }

type Edits = Change<Text, NoData>

data Outcome { page: List<Line>, skipped: List<(Text, SkipReason)> }

// One replacement, and its index on the page that its change expects.
data Swap { id: Text, at: Int, removed: List<Line>, added: List<Line> }

fn swaps_of(change: Edits) -> List<Swap> {
  var swaps = List<Swap>(), at = 0
  for replacement in change.replacements {
    at += replacement.kept_before
    id = (replacement.removed + replacement.added)[0].id
    swaps.push(Swap { id, at, removed: replacement.removed, added: replacement.added })
    at += replacement.removed.size
  }

  swaps
}

fn indexes_of(id: Str, page: [Line]) -> List<Int> {
  List.filled_by(page.size, index => index).filter(index => page[index].id == id)
}

// Where one very stroke of the expected page is now, if its id is unedited.
fn followed(index: Int, expected: [Line], page: [Line]) -> Int {
  id = expected[index].id
  indexes_of(id, page)[indexes_of(id, expected[..index]).size]
}

fn neighbor(swap: Swap, index: Int, expected: [Line], page: [Line]) -> List<Int> {
  stroke = expected.get(index) else return []
  if stroke.id == swap.id { [followed(index, expected, page)] } else { indexes_of(stroke.id, page) }
}

// The index at which a swap is made, or none if it's been reordered.
fn place_of(swap: Swap, expected: [Line], page: [Line]) -> Int? {
  if not swap.removed.is_empty() {
    first = followed(swap.at, expected, page)
    last = followed(swap.at + swap.removed.size - 1, expected, page)
    return if last - first + 1 == swap.removed.size { first } else { none }
  }

  lower = neighbor(swap, swap.at - 1, expected, page)
  upper = neighbor(swap, swap.at, expected, page)
  if not lower.all(low => upper.all(high => low < high)) { return none }
  if expected.get(swap.at - 1)?.id == swap.id { return lower[0] + 1 }
  if expected.get(swap.at)?.id == swap.id { return upper[0] }
  if swap.at == 0 { return 0 }
  if lower.max() is some(index) { return index + 1 }
  upper.min() else page.size
}

fn under_new_strokes(change: Edits, page: [Line]) -> List<Line>? {
  for size in 0..=page.size {
    taken = swaps_of(change).map(swap => swap.id) + page[..size].map(stroke => stroke.id)
    if page[size..].any(stroke => taken.has(stroke.id)) { continue }
    var beneath = copy page[..size]
    change.apply(edit beneath) catch _ { continue }
    return beneath + page[size..]
  }

  none
}

// The model is given all of the page that the change expects, and doesn't read its landmarks.
fn modeled(change: Edits, expected: [Line], page: [Line]) -> Outcome {
  if under_new_strokes(change, page) is some(made) { return Outcome { page: made, skipped: [] } }

  swaps = swaps_of(change)
  var skipped = List<(Text, SkipReason)>()
  for id in swaps.map(swap => swap.id) {
    if not are_same(page.filter(at => at.id == id), expected.filter(at => at.id == id)) {
      skipped.push_unique((id, :edited))
    } else if swaps.any(swap => swap.id == id and place_of(swap, expected, page) is none) {
      skipped.push_unique((id, :reordered))
    }
  }

  going = swaps.filter(swap => not skipped.any(((id, _)) => id == swap.id))
  var made = List<Line>(), to_drop = 0
  for index in 0..=page.size {
    here = going.filter(swap => place_of(swap, expected, page) == index)
    for swap in here.filter(swap => swap.removed.is_empty()) { made.extend(swap.added) }
    for swap in here.filter(swap => not swap.removed.is_empty()) {
      made.extend(swap.added)
      to_drop = swap.removed.size
    }

    if to_drop > 0 { to_drop -= 1 } else { made.extend(page[index..].first_items(1)) }
  }

  Outcome { page: made, skipped }
}

// Draws a stroke, erases, or makes some other edit.
fn move_on(edit rng: Rng, edit page: List<Line>, other_version: [Line]) {
  match rng.below(5) {
    0 => page.push(bar(rng.below(30), 7 + rng.below(99)))
    1 => page.insert(rng.below(page.size + 1), bar(rng.below(30), 7 + rng.below(99)))
    2 => page = gesture(edit rng, page).strokes
    else => edit_page(edit rng, edit page, other_version)
  }
}

fn saved_and_loaded(take change: Edits) -> Edits {
  change.before.kin = reloaded(change.before.kin)
  change.after.kin = reloaded(change.after.kin)
  for edit replacement in change.replacements {
    replacement.removed = reloaded(replacement.removed)
    replacement.added = reloaded(replacement.added)
  }

  change
}

// Fits a change after some edits, and then does the same with the fitted change or its reverse.
fn expect_fits_as_modeled(edit rng: Rng, originals: [Line], made: Edits) {
  for _ in 0..6 {
    var change = copy made, from = copy originals, to = copy originals
    change.apply(edit to)
    for _ in 0..3 {
      if rng.chance(0.7) {
        change = change.reversed()
        swap(edit from, edit to)
      }

      var page = copy from
      for _ in 0..rng.below(4) { move_on(edit rng, edit page, to) }
      fit = saved_and_loaded(change).fit_to(page)
      outcome = modeled(change, from, page)
      expect fit.skipped.map(skip => (skip.id, skip.reason)) == outcome.skipped
      expect fit.change.redraw == if are_same(page, outcome.page) { none } else { change.redraw }

      from = copy page
      fit.change.apply(edit page)
      expect described(page) == described(outcome.page) and are_same(page, outcome.page)
      to = copy page
      fit.change.undo(edit page)
      expect are_same(page, from)
      change = fit.change
    }
  }
}

test "a fit agrees with the model, and so does a fit of a fitted change" (seed: Int) {
  var rng = random.new(seed)
  var originals = drawn_page(edit rng)
  if rng.chance(0.5) { originals = gesture(edit rng, originals).strokes }
  change = gesture(edit rng, originals).change
  expect_fits_as_modeled(edit rng, originals, change)
}

test "a fit agrees with the model where strokes and pieces are just like others" (seed: Int) {
  var rng = random.new(seed)
  path = [(50.0, 20.0)]
  touched = [
    bar(1, 1),
    line("1", [(0.0, 20.0), (100.0, 20.0), (0.0, 20.0), (100.0, 20.0)]),
    line("1", [(50.0, 20.0)]),
  ]
  kinds = touched + erase(touched, cut, path).strokes + [bar(2, 2), bar(3, 3)]
  originals = List.filled_by(1 + rng.below(7), _ => kinds[rng.below(kinds.size)])
  expect_fits_as_modeled(edit rng, originals, erase(originals, cut, path).change)
}

test "no order of fitted gestures, undos and redos doubles ink or alters other ids" (seed: Int) {
  var rng = random.new(seed), changes = List<Edits>()
  var page = drawn_page(edit rng)
  for turn in 0..40 {
    if changes.is_empty() or rng.chance(0.15) {
      made = gesture(edit rng, page).change
      changes.extend([made, made.reversed()])
    }

    if rng.chance(0.1) {
      page.insert(rng.below(page.size + 1), bar(rng.below(30), 7 + turn))
    }

    if not page.is_empty() and rng.chance(0.2) {
      page.swap(rng.below(page.size), rng.below(page.size))
    }

    change = changes[rng.below(changes.size)]
    fit = change.fit_to(page)
    going = swaps_of(change).map(swap => swap.id).filter(id => fit.skipped.all(at => at.id != id))
    others = page.filter(stroke => not going.has(stroke.id))
    fit.change.apply(edit page)
    expect are_same(page.filter(stroke => not going.has(stroke.id)), others)
    expect_no_doubled_ink(page)
    if not fit.change.is_empty() { changes.extend([fit.change, fit.change.reversed()]) }
  }
}

test "if strokes were only drawn on top, an undo brings all back where it was" (seed: Int) {
  var rng = random.new(seed)
  first_page = drawn_page(edit rng)
  var page = copy first_page, drawn = List<Line>(), undos = List<Edits>()
  for turn in 0..4 {
    // Each gesture is made on the page as it was before the latest stroke arrived.
    made = gesture(edit rng, page).change
    drawn.push(bar(100 + turn, 7 + turn))
    page.push(drawn[turn])
    fitted = made.fit_to(page).change
    fitted.apply(edit page)
    undos.push(fitted.reversed())
  }

  for undo in reverse undos {
    fit = undo.fit_to(page)
    expect fit.skipped.is_empty()
    fit.change.apply(edit page)
  }

  expect are_same(page, first_page + drawn)
}

// Spoils one part of a change, as a faulty save or load might.
fn damage(edit rng: Rng, edit change: Edits) {
  stray = bar(rng.below(4), rng.below(7))
  edit replacement = change.replacements[rng.below(change.replacements.size)]
  match rng.below(9) {
    0 => replacement.kept_before = rng.below(4)
    1 => replacement.removed.push(stray)
    2 => replacement.added.push(stray)
    3 => _ = replacement.removed.pop()
    4 => _ = replacement.added.pop()
    5 => rng.shuffle(edit change.replacements)
    6 => rng.shuffle(edit change.before.gaps)
    7 => edit_page(edit rng, edit change.before.kin, [stray])
    else => edit_page(edit rng, edit change.after.kin, [stray])
  }
}

test "even a damaged change is fitted, to one that the page accepts and undoes" (seed: Int) {
  var rng = random.new(seed)
  originals = drawn_page(edit rng)
  erasure = gesture(edit rng, originals)
  if erasure.change.is_empty() { return }
  for (made, from) in [(erasure.change, originals), (erasure.change.reversed(), erasure.strokes)] {
    var change = copy made, page = copy from
    for _ in 0..3 {
      damage(edit rng, edit change)
      fitted = change.fit_to(page).change
      var strokes = copy page
      fitted.apply(edit strokes)
      fitted.undo(edit strokes)
      expect are_same(strokes, page)
      move_on(edit rng, edit page, originals)
    }
  }
}
