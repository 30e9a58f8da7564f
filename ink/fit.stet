// Fits a change to a page that has moved on since the change was made.
part of change

// Why a fit left the strokes with some id alone.
pub type SkipReason =
  | edited     // They aren't just those that the change expects, unedited and in order.
  | reordered  // Other strokes have moved, so one that would come back has no place.

pub data Skipped<Id: Key + Copy + Owned> { id: Id, reason: SkipReason }

pub data Fit<Id: Key + Copy + Owned, Data: PointData> {
  // An ordinary change, which the page accepts.
  change: Change<Id, Data>,
  // These are in the order in which the original change first lists them.
  skipped: List<Skipped<Id>>,
}

// One of a change's replacements, located by its id and not by counting along a page.
data Step<Id: Key + Copy + Owned, Data: PointData> {
  replacement: Replacement<Id, Data>,
  id: Id,
  // How many strokes with that id are below it, on the page that the change expects.
  rank: Int,
  gap: Gap<Id>?,
}

// Swaps a page's strokes from `start` up to `end` for others.
data Splice<Id: Key + Copy + Owned, Data: PointData> {
  start: Int,
  end: Int,
  added: List<Stroke<Id, Data>>,
}

// The indexes of the strokes that have each id, from the bottom up.
type Places<Id: Key + Copy + Owned> = Map<Id, List<Int>>

// Returns as much of this change as can still be made on a page, and the ids that it had to skip.
// To fit an undo, fit the change's reverse.
pub fn Change.fit_to(self, page: [Stroke<Id, Data>]) -> Fit<Id, Data> {
  splices = @splices_under_new_strokes(page) else return @fit_by_id(page)
  Fit { change: spliced(page, splices, @redraw), skipped: [] }
}

// Returns just what this change does, if a page would accept it but for new strokes at its top.
fn Change.splices_under_new_strokes(self, page: [Stroke<Id, Data>]) -> List<Splice<Id, Data>>? {
  var splices = List<Splice<Id, Data>>(), at = 0
  for replacement in @replacements {
    start = at + replacement.kept_before
    at = start + replacement.removed.size
    if at > page.size { return none }
    splices.push(Splice { start, end: at, added: replacement.added })
  }

  size = at + @kept_after
  if size > page.size { return none }
  top_ids = Set.of(page[size..].map(stroke => stroke.id))
  if ids_in(@replacements).any(id => top_ids.has(id)) { return none }
  if page[..size].any(stroke => top_ids.has(stroke.id)) { return none }

  var beneath = copy page[..size]
  @apply(edit beneath) catch _ { return none }
  splices
}

fn Change.fit_by_id(self, page: [Stroke<Id, Data>]) -> Fit<Id, Data> {
  ids = ids_in(@replacements)
  var reasons = Map<Id, SkipReason>(), placed = List<(Id, Splice<Id, Data>)>()
  places = places_in(page)
  expected = @before.kin.group_by(stroke => stroke.id)
  steps = @steps()
  for id in ids {
    found = (places.get(id) else []).map(index => page[index])
    if steps is none or not are_same(found, expected.get(id) else []) { reasons[id] = :edited }
  }

  for step in steps else [] {
    if reasons.has(step.id) { continue }
    if step.splice_in(page, places) is some(splice) {
      placed.push((step.id, splice))
    } else {
      reasons[step.id] = :reordered
    }
  }

  // The sort is stable, so strokes that come back to the same place keep their old order.
  var splices = placed.filter(((id, _)) => not reasons.has(id)).map(((_, splice)) => splice)
  splices.sort_by(splice => (splice.start, splice.end))
  Fit {
    change: spliced(page, splices, @redraw),
    skipped: ids.filter_map(id => reasons.get(id).map(reason => Skipped { id, reason })),
  }
}

fn places_in<Id: Key + Copy + Owned, Data: PointData>(page: [Stroke<Id, Data>]) -> Places<Id> {
  var places = Map<Id, List<Int>>()
  for index, stroke in page { places.get_or_insert(stroke.id, []).push(index) }
  places
}

// Finds each replacement among the change's kin. Returns none if its parts contradict each other,
// as they can if it was damaged while it was saved.
fn Change.steps(self) -> List<Step<Id, Data>>? {
  var steps = List<Step<Id, Data>>(), ranks = Map<Id, Int>(), in_before = 0, in_after = 0
  for index, replacement in @replacements {
    // A piece can be just like a stroke that was kept, but the stroke that it was cut from can't,
    // or the eraser would have touched both. Either list may hold the pieces, so both have to
    // match.
    while not (begins_at(@before.kin, in_before, replacement.removed)
        and begins_at(@after.kin, in_after, replacement.added)) {
      ranks.increment((try @before.kin.get(in_before)).id)
      in_before += 1
      in_after += 1
    }

    id = try only_id(replacement.removed + replacement.added)
    rank = ranks.get(id) else 0
    steps.push(Step { replacement, id, rank, gap: try @before.gaps.get(index) })
    ranks[id] = rank + replacement.removed.size
    in_before += replacement.removed.size
    in_after += replacement.added.size
  }

  steps
}

// Whether a run's first stroke, if it has one, is at an index of a list.
fn begins_at<Id: Key + Copy + Owned, Data: PointData>(
  strokes: [Stroke<Id, Data>],
  index: Int,
  run: [Stroke<Id, Data>],
) -> Bool {
  first = run.first() else return true
  strokes.get(index) is some(stroke) and stroke.is_same_as(first)
}

fn only_id<Id: Key + Copy + Owned, Data: PointData>(strokes: [Stroke<Id, Data>]) -> Id? {
  id = (try strokes.first()).id
  if strokes.all(stroke => stroke.id == id) { id } else { none }
}

// Returns where to take this step on a page, or none if that's been reordered. The strokes with the
// step's id have to be unedited.
fn Step.splice_in(self, page: [Stroke<Id, Data>], places: Places<Id>) -> Splice<Id, Data>? {
  Replacement { removed, added, .. } = @replacement
  start = try if removed.is_empty() {
    @place_between(try @gap, places, page.size)
  } else {
    places.get(@id)?.get(@rank)
  }

  if not are_same(page[start..].first_items(removed.size), removed) { return none }
  Splice { start, end: start + removed.size, added }
}

// Returns the index at which a stroke that left no pieces comes back, or none if its neighbors are
// out of order.
fn Step.place_between(self, gap: Gap<Id>, places: Places<Id>, top: Int) -> Int? {
  // A neighbor with the stroke's own id is that very piece. Any other may have been cut since.
  (is_lower_own, is_upper_own) = (gap.below == @id, gap.above == @id)
  lower = if gap.below is some(id) and places.get(id) is some(pieces) {
    if is_lower_own { pieces.get(@rank - 1) } else { pieces.last() }
  } else {
    none
  }

  upper = if gap.above is some(id) and places.get(id) is some(pieces) {
    if is_upper_own { pieces.get(@rank) } else { pieces.first() }
  } else {
    none
  }

  if lower is some(low) and upper is some(high) and low >= high { return none }
  above_lower = lower.map(index => index + 1)
  if is_lower_own { return above_lower }
  if is_upper_own { return upper }
  if gap.below is none { return 0 }
  above_lower else upper else top
}

// Returns the change that makes some splices in a page. They have to be in order.
fn spliced<Id: Key + Copy + Owned, Data: PointData>(
  page: [Stroke<Id, Data>],
  splices: [Splice<Id, Data>],
  redraw: Rect?,
) -> Change<Id, Data> {
  var changed = List<Stroke<Id, Data>>(), replacements = List<Replacement<Id, Data>>(), at = 0
  for splice in splices {
    changed.extend(page[at..splice.start])
    changed.extend(splice.added)

    // These are the page's own strokes, so that an undo gives back exactly those.
    removed = page[splice.start..splice.end]
    replacements.push(Replacement { kept_before: splice.start - at, removed, added: splice.added })
    at = splice.end
  }

  changed.extend(page[at..])
  area = if splices.is_empty() { none } else { redraw }
  Change<Id, Data>.between(page, changed, replacements, page.size - at, area)
}
