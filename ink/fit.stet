// Fits a change to a page that has moved on since the change was made.
part of change

// Why a fit left the strokes with some id alone.
pub type SkipReason =
  | edited     // They aren't just those that the change expects, unedited and in order.
  | reordered  // Other strokes have moved, so one that would come back has no place.

pub data Skipped<Id: Key + Copy + Owned> { id: Id, reason: SkipReason }

pub data Fit<Id: Key + Copy + Owned, Data: PointData> {
  // An ordinary change, which the page accepts.
  change: Change<Id, Data>,
  // These are in the order in which the original change first lists them.
  skipped: List<Skipped<Id>>,
}

// One of a change's replacements, located by its id and not by counting along a page.
data Step<Id: Key + Copy + Owned, Data: PointData> {
  replacement: Replacement<Id, Data>,
  id: Id,
  // How many strokes with that id are below it, on the page that the change expects.
  rank: Int,
  gap: Gap<Id>?,
}

// A replacement, and the index at which it's to be made on the page as it is now.
data Splice<Id: Key + Copy + Owned, Data: PointData> {
  replacement: Replacement<Id, Data>,
  start: Int,
}

// The indexes of the strokes that have each id, from the bottom up.
type Places<Id: Key + Copy + Owned> = Map<Id, List<Int>>

// Returns as much of this change as can still be made on a page, and the ids that it had to skip.
// To fit an undo, fit the change's reverse.
pub fn Change.fit_to(self, page: [Stroke<Id, Data>]) -> Fit<Id, Data> {
  claim result.change.is_made_for(page)
  claim identical(result.change.redraw, if result.change.is_empty() { none } else { @redraw })
  claim result.is_part_of(self)
  claim result.is_whole_for_each_id(self, page)
  claim every size in 0..=page.size {
    if @fits_under_new_strokes(page, size) {
      result.skipped.is_empty() and are_made_alike(result.change.replacements, @replacements)
    }
  }

  splices = @splices_under_new_strokes(page) else return @fit_by_id(page)
  proof old_places_gain_as_listed(self, splices, page)
  Fit { change: spliced(page, splices, @redraw), skipped: [] }
}

// Returns just what this change does, if a page would accept it but for new strokes at its top.
fn Change.splices_under_new_strokes(self, page: [Stroke<Id, Data>]) -> List<Splice<Id, Data>>? {
  claim every size in 0..=page.size {
    if @fits_under_new_strokes(page, size) { result is not none }
  }

  claim if result is some(found) {
    are_in_old_places(found, @replacements)
      and (every splice in found { splice.is_found(page) })
      and are_alike(kin_in(page, @replacements), @before.kin)
  }

  var splices = List<Splice<Id, Data>>(), at = 0
  for index, replacement in @replacements {
    invariant at == size_before(@replacements[..index])
    invariant are_in_old_places(splices, @replacements[..index])

    start = at + replacement.kept_before
    at = start + replacement.removed.size
    if at > page.size { return none }
    splices.push(Splice { replacement, start })
  }

  size = at + @kept_after
  if size > page.size { return none }
  top_ids = Set.of(page[size..].map(stroke => stroke.id))
  if ids_in(@replacements).any(id => top_ids.has(id)) { return none }
  if page[..size].any(stroke => top_ids.has(stroke.id)) { return none }

  var beneath = copy page[..size]
  @apply(edit beneath) catch _ { return none }
  prove kin_in(page[size..], @replacements).size == 0
  prove identical(page, page[..size] + page[size..])
  prove identical(kin_in(page, @replacements), kin_in(page[..size], @replacements))
  splices
}

fn Change.fit_by_id(self, page: [Stroke<Id, Data>]) -> Fit<Id, Data> {
  claim result.change.is_made_for(page)
  claim identical(result.change.redraw, if result.change.is_empty() { none } else { @redraw })
  claim result.is_part_of(self)
  claim result.is_whole_for_each_id(self, page)

  ids = ids_in(@replacements)
  places = places_in(page)
  var reasons = Map<Id, SkipReason>(), splices = List<Splice<Id, Data>>()
  if @steps() is some(steps) {
    expected = @before.kin.group_by(stroke => stroke.id)
    for id in ids {
      invariant every done: Id {
        if ids.has(done) and not _rest.has(done) and not reasons.has(done) {
          count_of(done, page) == count_of(done, @before.kin)
        }
      }

      found = (places.get(id) else []).map(index => page[index])
      prove found.size == count_of(id, page)
      if not are_same(found, expected.get(id) else []) { reasons[id] = :edited }
    }

    splices = placed(steps, page, places, edit reasons)
    proof steps_gain_as_listed(steps, @replacements)
  } else {
    for id in ids { reasons[id] = :edited }
  }

  prove every splice in splices {
    any listed in @replacements { identical(splice.replacement, listed) }
  }

  prove every id: Id {
    if ids.has(id) and not reasons.has(id) { count_of(id, page) == count_of(id, @before.kin) }
  }

  prove every id: Id {
    if ids.has(id) and not reasons.has(id) {
      splices.sum(splice => splice.replacement.gain(id)) == gain(id, @replacements)
    }
  }

  change = spliced(page, splices, @redraw)
  skipped = ids.filter_map(id => reasons.get(id).map(reason => Skipped { id, reason }))
  prove every id: Id {
    if ids.has(id) and reasons.has(id) {
      any skip in skipped { skip.id == id }
    }
  }

  prove every id: Id {
    if reasons.has(id) { not is_listed(id, change.replacements) }
  }

  Fit { change, skipped }
}

fn places_in<Id: Key + Copy + Owned, Data: PointData>(page: [Stroke<Id, Data>]) -> Places<Id> {
  claim every id: Id { (result.get(id) else []).size == count_of(id, page) }

  var places = Map<Id, List<Int>>()
  for index, stroke in page {
    invariant every id: Id { (places.get(id) else []).size == count_of(id, page[..index]) }

    places.get_or_insert(stroke.id, []).push(index)
  }

  places
}

// Finds a place for each step whose id has no reason to be skipped, and returns them in the page's
// order. If one has no place, its id gets a reason, and all of that id's steps are left out.
fn placed<Id: Key + Copy + Owned, Data: PointData>(
  steps: [Step<Id, Data>],
  page: [Stroke<Id, Data>],
  places: Places<Id>,
  edit reasons: Map<Id, SkipReason>,
) -> List<Splice<Id, Data>> {
  proved require every step in steps { step.replacement.has_only(step.id) }

  claim every id, _ in old reasons { reasons.has(id) }
  claim every splice in result { splice.is_found(page) }
  claim every splice in result {
    any step in steps {
      identical(splice.replacement, step.replacement) and not reasons.has(step.id)
    }
  }

  claim every id: Id {
    if not reasons.has(id) {
      result.sum(splice => splice.replacement.gain(id))
        == steps.sum(step => step.replacement.gain(id))
    }
  }

  var found = List<(Id, Splice<Id, Data>)>()
  for index, step in steps {
    invariant every id, _ in old reasons { reasons.has(id) }
    invariant every item in found {
      item.1.is_found(page) and item.1.replacement.has_only(item.0) and any done in steps {
        done.id == item.0 and identical(item.1.replacement, done.replacement)
      }
    }

    invariant every id: Id {
      if not reasons.has(id) {
        found.sum(item => item.1.replacement.gain(id))
          == steps[..index].sum(done => done.replacement.gain(id))
      }
    }

    if reasons.has(step.id) { continue }
    if step.splice_in(page, places) is some(splice) {
      found.push((step.id, splice))
    } else {
      reasons[step.id] = :reordered
    }
  }

  var splices = List<Splice<Id, Data>>()
  for index, (own_id, splice) in found {
    invariant every kept in splices {
      any step in steps {
        identical(kept.replacement, step.replacement) and not reasons.has(step.id)
      }
    }

    invariant every id: Id {
      if not reasons.has(id) {
        splices.sum(kept => kept.replacement.gain(id))
          == found[..index].sum(item => item.1.replacement.gain(id))
      }
    }

    prove every id: Id { id == own_id or splice.replacement.gain(id) == 0 }
    if not reasons.has(own_id) { splices.push(splice) }
  }

  // The sort is stable, so strokes that come back to the same place keep their old order.
  splices.sort_by(splice => (splice.start, splice.replacement.removed.size))
  splices
}

// Finds each replacement among the change's kin. Returns none if its parts contradict each other,
// as they can if it was damaged while it was saved.
fn Change.steps(self) -> List<Step<Id, Data>>? {
  claim if result is some(found) { are_steps_of(found, @replacements) }

  var steps = List<Step<Id, Data>>(), ranks = Map<Id, Int>(), in_before = 0, in_after = 0
  for index, replacement in @replacements {
    invariant are_steps_of(steps, @replacements[..index])

    // A piece can be just like a stroke that was kept, but the stroke that it was cut from can't,
    // or the eraser would have touched both. Either list may hold the pieces, so both have to
    // match.
    while not (begins_at(@before.kin, in_before, replacement.removed)
        and begins_at(@after.kin, in_after, replacement.added)) {
      ranks.increment((try @before.kin.get(in_before)).id)
      in_before += 1
      in_after += 1
    }

    id = try only_id(replacement.removed + replacement.added)
    rank = ranks.get(id) else 0
    steps.push(Step { replacement, id, rank, gap: try @before.gaps.get(index) })
    ranks[id] = rank + replacement.removed.size
    in_before += replacement.removed.size
    in_after += replacement.added.size
  }

  steps
}

// Whether a run's first stroke, if it has one, is at an index of a list.
fn begins_at<Id: Key + Copy + Owned, Data: PointData>(
  strokes: [Stroke<Id, Data>],
  index: Int,
  run: [Stroke<Id, Data>],
) -> Bool {
  claim result == (run.is_empty() or (strokes.get(index) is some(found) and found.is_like(run[0])))

  first = run.first() else return true
  strokes.get(index) is some(stroke) and stroke.is_same_as(first)
}

fn only_id<Id: Key + Copy + Owned, Data: PointData>(strokes: [Stroke<Id, Data>]) -> Id? {
  id = (try strokes.first()).id
  if strokes.all(stroke => stroke.id == id) { id } else { none }
}

// Returns where to take this step on a page, or none if that's been reordered. The strokes with the
// step's id have to be unedited.
fn Step.splice_in(self, page: [Stroke<Id, Data>], places: Places<Id>) -> Splice<Id, Data>? {
  claim if result is some(splice) {
    identical(splice.replacement, @replacement) and splice.is_found(page)
  }

  removed = @replacement.removed
  start = try if removed.is_empty() {
    @place_between(try @gap, places, page.size)
  } else {
    places.get(@id)?.get(@rank)
  }

  if not are_same(page[start..].first_items(removed.size), removed) { return none }
  Splice { replacement: @replacement, start }
}

// Returns the index at which a stroke that left no pieces comes back, or none if its neighbors are
// out of order.
fn Step.place_between(self, gap: Gap<Id>, places: Places<Id>, top: Int) -> Int? {
  // A neighbor with the stroke's own id is that very piece. Any other may have been cut since.
  (is_lower_own, is_upper_own) = (gap.below == @id, gap.above == @id)
  lower = if gap.below is some(id) and places.get(id) is some(pieces) {
    if is_lower_own { pieces.get(@rank - 1) } else { pieces.last() }
  } else {
    none
  }

  upper = if gap.above is some(id) and places.get(id) is some(pieces) {
    if is_upper_own { pieces.get(@rank) } else { pieces.first() }
  } else {
    none
  }

  if lower is some(low) and upper is some(high) and low >= high { return none }
  above_lower = lower.map(index => index + 1)
  if is_lower_own { return above_lower }
  if is_upper_own { return upper }
  if gap.below is none { return 0 }
  above_lower else upper else top
}

// Returns the change that makes some splices in a page. They have to be in order.
fn spliced<Id: Key + Copy + Owned, Data: PointData>(
  page: [Stroke<Id, Data>],
  splices: [Splice<Id, Data>],
  redraw: Rect?,
) -> Change<Id, Data> {
  proved require every splice in splices { splice.is_found(page) }

  claim result.is_made_for(page)
  claim are_made_from(result.replacements, splices)
  claim every id: Id {
    gain(id, result.replacements) == splices.sum(splice => splice.replacement.gain(id))
  } by {
    made_gain_alike(result.replacements, splices, id)
  }

  claim identical(result.redraw, if result.is_empty() { none } else { redraw })

  var changed = List<Stroke<Id, Data>>(), replacements = List<Replacement<Id, Data>>(), at = 0
  for index, splice in splices {
    invariant are_made_from(replacements, splices[..index])
    invariant at == size_before(replacements) and changed.size == size_after(replacements)

    // So far, the replacements are exactly the difference between the two lists.
    invariant all_match(replacements, page, changed)

    (start, added) = (splice.start, splice.replacement.added)
    end = start + splice.replacement.removed.size
    changed.extend(page[at..start])
    changed.extend(added)

    // These are the page's own strokes, so that an undo gives back exactly those.
    replacements.push(Replacement { kept_before: start - at, removed: page[start..end], added })
    at = end
  }

  changed.extend(page[at..])
  area = if splices.is_empty() { none } else { redraw }
  change = Change<Id, Data>.between(page, changed, replacements, page.size - at, area)
  prove change.turns(page, changed)
  change
}

// The claims above are written in terms of these definitions, which are never compiled.

// Whether this change is exactly the difference between a page and some other.
pub spec fn Change.is_made_for(self, page: [Stroke<Id, Data>]) -> Bool {
  any after: List<Stroke<Id, Data>> { @turns(page, after) }
}

pub spec fn Fit.skips(self, id: Id) -> Bool {
  any skip in @skipped { skip.id == id }
}

// Whether a change lists an id, and its fit doesn't skip that.
pub spec fn goes_ahead<Id: Key + Copy + Owned, Data: PointData>(
  id: Id,
  change: Change<Id, Data>,
  fit: Fit<Id, Data>,
) -> Bool {
  is_listed(id, change.replacements) and not fit.skips(id)
}

// The strokes that a fit has to leave alone.
pub spec fn rest_of<Id: Key + Copy + Owned, Data: PointData>(
  strokes: [Stroke<Id, Data>],
  change: Change<Id, Data>,
  fit: Fit<Id, Data>,
) -> [Stroke<Id, Data>] {
  strokes.filter(stroke => not goes_ahead(stroke.id, change, fit))
}

// Whether a fit makes no replacement but a change's own, and none for an id that it skips.
pub spec fn Fit.is_part_of(self, change: Change<Id, Data>) -> Bool {
  (every made in @change.replacements {
    any listed in change.replacements { made.is_like(listed) }
  })
    and every skip in @skipped {
      is_listed(skip.id, change.replacements) and not is_listed(skip.id, @change.replacements)
    }
}

// Whether each id that a change lists and a fit doesn't skip has as many strokes as the change
// expects, and gains as many as it would by that change.
pub spec fn Fit.is_whole_for_each_id(
  self,
  change: Change<Id, Data>,
  page: [Stroke<Id, Data>],
) -> Bool {
  every id: Id {
    if is_listed(id, change.replacements) and not @skips(id) {
      count_of(id, page) == count_of(id, change.before.kin)
        and gain(id, @change.replacements) == gain(id, change.replacements)
    }
  }
}

// Whether the bottom of a page accepts this change plainly, as `fits` says, and the strokes above
// that have new ids.
pub spec fn Change.fits_under_new_strokes(self, page: [Stroke<Id, Data>], size: Int) -> Bool {
  0 <= size <= page.size and @fits(page[..size]) and every top in page[size..] {
    not is_listed(top.id, @replacements) and every stroke in page[..size] { stroke.id != top.id }
  }
}

pub spec fn Replacement.is_like(self, other: Replacement<Id, Data>) -> Bool {
  are_alike(@removed, other.removed) and identical(@added, other.added)
}

// Whether two lists of replacements do the same, in the same places.
pub spec fn are_made_alike<Id: Key + Copy + Owned, Data: PointData>(
  made: [Replacement<Id, Data>],
  listed: [Replacement<Id, Data>],
) -> Bool {
  made.size == listed.size and every index, one in made {
    one.is_like(listed[index]) and one.kept_before == listed[index].kept_before
  }
}

pub spec fn count_of<Id: Key + Copy + Owned, Data: PointData>(
  id: Id,
  strokes: [Stroke<Id, Data>],
) -> Int {
  strokes.count(stroke => stroke.id == id)
}

// How many more strokes have an id once some replacements are made.
pub spec fn gain<Id: Key + Copy + Owned, Data: PointData>(
  id: Id,
  replacements: [Replacement<Id, Data>],
) -> Int {
  claim is_listed(id, replacements) or result == 0

  replacements.sum(replacement => replacement.gain(id))
}

pub spec fn Replacement.gain(self, id: Id) -> Int { count_of(id, @added) - count_of(id, @removed) }

spec fn Replacement.has_only(self, id: Id) -> Bool {
  @removed.size + @added.size > 0
    and (every stroke in @removed { stroke.id == id })
    and every stroke in @added { stroke.id == id }
}

spec fn are_steps_of<Id: Key + Copy + Owned, Data: PointData>(
  steps: [Step<Id, Data>],
  replacements: [Replacement<Id, Data>],
) -> Bool {
  steps.size == replacements.size and every index, step in steps {
    identical(step.replacement, replacements[index]) and step.replacement.has_only(step.id)
  }
}

spec fn Splice.end(self) -> Int { @start + @replacement.removed.size }

spec fn Splice.is_found(self, page: [Stroke<Id, Data>]) -> Bool {
  0 <= @start and @end() <= page.size and are_alike(page[@start..@end()], @replacement.removed)
}

// How many strokes lie between a splice and the one before it.
spec fn kept_before<Id: Key + Copy + Owned, Data: PointData>(
  splices: [Splice<Id, Data>],
  index: Int,
) -> Int {
  require 0 <= index < splices.size

  splices[index].start - if index == 0 { 0 } else { splices[index - 1].end() }
}

spec fn are_in_old_places<Id: Key + Copy + Owned, Data: PointData>(
  splices: [Splice<Id, Data>],
  replacements: [Replacement<Id, Data>],
) -> Bool {
  splices.size == replacements.size and every index, splice in splices {
    identical(splice.replacement, replacements[index])
      and splice.start == size_before(replacements[..index]) + splice.replacement.kept_before
      and splice.replacement.kept_before == kept_before(splices, index)
  }
}

spec fn are_made_from<Id: Key + Copy + Owned, Data: PointData>(
  made: [Replacement<Id, Data>],
  splices: [Splice<Id, Data>],
) -> Bool {
  made.size == splices.size and every index, one in made {
    one.is_like(splices[index].replacement) and one.kept_before == kept_before(splices, index)
  }
}
