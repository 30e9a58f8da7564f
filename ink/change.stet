// What one gesture did to a list of strokes, in a form that can be undone and done again.
part fit, fit_lemmas

import ./rect { Rect }
import ./stroke { PointData, Stroke }

// Passes over some strokes, and then swaps the next few for others. Counting from the end of the
// last replacement gives the same number before the change as after it.
pub data Replacement<Id: Key + Copy + Owned, Data: PointData> {
  kept_before: Size,
  removed: List<Stroke<Id, Data>>,
  added: List<Stroke<Id, Data>>,
}

// A place where a stroke is to come back, with none to replace there.
pub data Gap<Id: Key + Copy + Owned> {
  // The ids of its neighbors, or none at an end of the list.
  below: Id?,
  above: Id?,
  // How many kin are below it. This is only given if a neighbor is kin, to tell it from the others
  // that have its id.
  kin_below: Size?,
}

// What a change needs to know of a list, to be sure that it's still in turn there.
pub data Landmarks<Id: Key + Copy + Owned, Data: PointData> {
  // The change's *kin* are the strokes that have the id of one that it removes or adds.
  kin: List<Stroke<Id, Data>>,
  // There's an item for each replacement, which is none unless that removes nothing.
  gaps: List<Gap<Id>?>,
}

pub data Change<Id: Key + Copy + Owned, Data: PointData> {
  // These are in drawing order.
  replacements: List<Replacement<Id, Data>>,
  // How many strokes follow the last replacement.
  kept_after: Size,
  // The landmarks of the list that this was made from, and of the one that it made.
  before: Landmarks<Id, Data>,
  after: Landmarks<Id, Data>,
  // The area to redraw after applying or undoing this.
  redraw: Rect?,
}

// The strokes aren't those that a change expects, so going on could lose or repeat someone's ink.
pub data StaleChange {}

pub StaleChange is Shown {
  fn text(self) -> Text { "the strokes aren't the ones that this change was made for" }
}

// Returns the change that has turned one list into another by these replacements.
internal fn Change.between(
  before: [Stroke<Id, Data>],
  after: [Stroke<Id, Data>],
  take replacements: List<Replacement<Id, Data>>,
  kept_after: Size,
  redraw: Rect?,
) -> Change<Id, Data> {
  claim identical(result.replacements, old replacements)
  claim result.kept_after == kept_after and identical(result.redraw, redraw)
  claim result.before.are_taken_from(before, result.replacements)
  claim result.after.are_taken_from(after, swapped(result.replacements))

  Change {
    before: Landmarks<Id, Data>.of(before, replacements),
    after: Landmarks<Id, Data>.of(after, swapped(replacements)),
    replacements,
    kept_after,
    redraw,
  }
}

pub fn Change.is_empty(self) -> Bool { @replacements.is_empty() }

// Makes the change, for the first time or as a redo. If it fails, the strokes are left alone.
pub fn Change.apply(self, edit strokes: List<Stroke<Id, Data>>) fails StaleChange {
  claim succeeds == @fits(old strokes)
  claim if succeeds { @rewrites(old strokes, strokes) }
  claim if fails { identical(strokes, old strokes) }
  claim every after: List<Stroke<Id, Data>> {
    if @turns(old strokes, after) { succeeds and identical(strokes, after) }
  }

  // Whatever the list has become, no stroke is lost but one that the change lists.
  claim every stroke in old strokes { is_among(stroke, strokes) or @removes(stroke) }

  var changed = List<Stroke<Id, Data>>(), at = 0
  for index, replacement in @replacements {
    invariant at == size_before(@replacements[..index]) and 0 <= at <= strokes.size
    invariant changed.size == size_after(@replacements[..index])
    invariant all_found(@replacements[..index], strokes)
    invariant all_written(@replacements[..index], strokes, changed)
    invariant every after: List<Stroke<Id, Data>> {
      if @turns(strokes, after) {
        changed.size <= after.size and identical(changed, after[..changed.size])
      }
    }

    start = at + replacement.kept_before
    end = start + replacement.removed.size
    if end > strokes.size or not are_same(strokes[start..end], replacement.removed) {
      fail StaleChange {}
    }

    changed.extend(strokes[at..start])
    changed.extend(replacement.added)
    at = end
  }

  if strokes.size - at != @kept_after { fail StaleChange {} }

  found = Landmarks<Id, Data>.of(strokes, @replacements)
  if found.gaps != @before.gaps or not are_same(found.kin, @before.kin) { fail StaleChange {} }

  changed.extend(strokes[at..])
  strokes = changed
}

// Takes the change back. If it fails, the strokes are left alone.
pub fn Change.undo(self, edit strokes: List<Stroke<Id, Data>>) fails StaleChange {
  claim succeeds == @reversed().fits(old strokes)
  claim if succeeds { @reversed().rewrites(old strokes, strokes) }
  claim if fails { identical(strokes, old strokes) }
  claim every before: List<Stroke<Id, Data>> {
    if @turns(before, old strokes) { succeeds and identical(strokes, before) }
  }

  // Later work is never lost: only the strokes that the change added can go.
  claim every stroke in old strokes { is_among(stroke, strokes) or @adds(stroke) }

  @reversed().apply(edit strokes)
}

// Returns the change that undoes this one.
pub fn Change.reversed(self) -> Change<Id, Data> {
  claim identical(result.redraw, @redraw)
  claim result.kept_after == @kept_after and result.replacements.size == @replacements.size
  claim every index, backward in result.replacements {
    backward.kept_before == @replacements[index].kept_before
      and identical(backward.removed, @replacements[index].added)
      and identical(backward.added, @replacements[index].removed)
  }

  claim every before: List<Stroke<Id, Data>> {
    every after: List<Stroke<Id, Data>> {
      if @turns(before, after) { result.turns(after, before) }
    }
  }

  Change {
    replacements: swapped(@replacements),
    kept_after: @kept_after,
    before: @after,
    after: @before,
    redraw: @redraw,
  }
}

fn swapped<Id: Key + Copy + Owned, Data: PointData>(
  replacements: [Replacement<Id, Data>],
) -> List<Replacement<Id, Data>> {
  replacements.map(forward => Replacement {
    kept_before: forward.kept_before,
    removed: forward.added,
    added: forward.removed,
  })
}

// Finds a list's landmarks, for replacements that are about to be made in it.
fn Landmarks.of(
  strokes: [Stroke<Id, Data>],
  replacements: [Replacement<Id, Data>],
) -> Landmarks<Id, Data> {
  claim result.are_taken_from(strokes, replacements)

  ids = ids_in(replacements)
  var kin = List<Stroke<Id, Data>>(), gaps = List<Gap<Id>?>(), at = 0
  for index, replacement in replacements {
    invariant at == size_before(replacements[..index]) and 0 <= at <= strokes.size
    invariant identical(kin, kin_in(strokes[..at], replacements))
    invariant gaps.size == index
    invariant every done, gap in gaps { is_gap_of(gap, done, strokes, replacements) }

    start = at + replacement.kept_before
    end = start + replacement.removed.size
    kin.append(strokes[at..end].filter(stroke => ids.has(stroke.id)))
    gaps.push(if start == end { Gap<Id>.at(strokes, start, ids, kin.size) } else { none })
    at = end
  }

  kin.append(strokes[at..].filter(stroke => ids.has(stroke.id)))
  Landmarks { kin, gaps }
}

fn Gap.at<Id: Key + Copy + Owned, Data: PointData>(
  strokes: [Stroke<Id, Data>],
  index: Int,
  kin_ids: Set<Id>,
  kin_below: Size,
) -> Gap<Id> {
  (below, above) = (strokes.get(index - 1)?.id, strokes.get(index)?.id)
  is_beside_kin = [below, above].any(side => side is some(id) and kin_ids.has(id))
  Gap { below, above, kin_below: if is_beside_kin { kin_below } else { none } }
}

fn ids_in<Id: Key + Copy + Owned, Data: PointData>(
  replacements: [Replacement<Id, Data>],
) -> Set<Id> {
  claim every id: Id { result.has(id) == is_listed(id, replacements) }

  var ids = Set<Id>()
  for index, replacement in replacements {
    invariant every id: Id { ids.has(id) == is_listed(id, replacements[..index]) }

    ids.extend(replacement.removed.map(stroke => stroke.id))
    ids.extend(replacement.added.map(stroke => stroke.id))
  }

  ids
}

fn are_same<Id: Key + Copy + Owned, Data: PointData>(
  found: [Stroke<Id, Data>],
  expected: [Stroke<Id, Data>],
) -> Bool {
  claim result == are_alike(found, expected)
  claim if identical(found, expected) { result }

  if found.size != expected.size { return false }
  for index, stroke in found {
    if not stroke.is_same_as(expected[index]) { return false }
  }

  true
}

// The claims above are written in terms of these definitions, which are never compiled.

// Whether this change is exactly the difference between two lists. It accounts for every stroke in
// both, those that it passes over are identical, and it has the landmarks of each.
pub spec fn Change.turns(self, before: [Stroke<Id, Data>], after: [Stroke<Id, Data>]) -> Bool {
  all_match(@replacements, before, after)
    and @before.are_taken_from(before, @replacements)
    and @after.are_taken_from(after, swapped(@replacements))
    and before.size == size_before(@replacements) + @kept_after
    and after.size == size_after(@replacements) + @kept_after
    and identical(before[before.size - @kept_after..], after[after.size - @kept_after..])
}

// Whether a list has the length and the landmarks that this change expects, and each stroke that it
// would remove is like the one that it lists.
pub spec fn Change.fits(self, before: [Stroke<Id, Data>]) -> Bool {
  before.size == size_before(@replacements) + @kept_after
    and all_found(@replacements, before)
    and are_alike(kin_in(before, @replacements), @before.kin)
    and are_gaps_of(@before.gaps, before, @replacements)
}

pub spec fn Landmarks.are_taken_from(
  self,
  strokes: [Stroke<Id, Data>],
  replacements: [Replacement<Id, Data>],
) -> Bool {
  identical(@kin, kin_in(strokes, replacements)) and are_gaps_of(@gaps, strokes, replacements)
}

pub spec fn kin_in<Id: Key + Copy + Owned, Data: PointData>(
  strokes: [Stroke<Id, Data>],
  replacements: [Replacement<Id, Data>],
) -> [Stroke<Id, Data>] {
  strokes.filter(stroke => is_listed(stroke.id, replacements))
}

pub spec fn is_listed<Id: Key + Copy + Owned, Data: PointData>(
  id: Id,
  replacements: [Replacement<Id, Data>],
) -> Bool {
  any replacement in replacements {
    (any stroke in replacement.removed { stroke.id == id })
      or (any stroke in replacement.added { stroke.id == id })
  }
}

pub spec fn are_gaps_of<Id: Key + Copy + Owned, Data: PointData>(
  gaps: [Gap<Id>?],
  strokes: [Stroke<Id, Data>],
  replacements: [Replacement<Id, Data>],
) -> Bool {
  gaps.size == replacements.size
    and every index, gap in gaps { is_gap_of(gap, index, strokes, replacements) }
}

// Whether a gap describes the place where one of the replacements is made.
pub spec fn is_gap_of<Id: Key + Copy + Owned, Data: PointData>(
  item: Gap<Id>?,
  index: Int,
  strokes: [Stroke<Id, Data>],
  replacements: [Replacement<Id, Data>],
) -> Bool {
  replacement = replacements.get(index) else return false
  gap = item else return not replacement.removed.is_empty()
  place = size_before(replacements[..index]) + replacement.kept_before
  is_beside_kin = (gap.below is some(id) and is_listed(id, replacements))
    or (gap.above is some(id) and is_listed(id, replacements))
  replacement.removed.is_empty()
    and 0 <= place <= strokes.size
    and gap.below == strokes.get(place - 1)?.id
    and gap.above == strokes.get(place)?.id
    and if gap.kin_below is some(count) {
      is_beside_kin and count == kin_in(strokes[..place], replacements).size
    } else {
      not is_beside_kin
    }
}

// Whether a list is what this change makes of another: the strokes that it passes over, identical
// even if they've been edited since, and the ones that it adds.
pub spec fn Change.rewrites(self, before: [Stroke<Id, Data>], after: [Stroke<Id, Data>]) -> Bool {
  all_written(@replacements, before, after)
    and before.size == size_before(@replacements) + @kept_after
    and after.size == size_after(@replacements) + @kept_after
    and identical(before[before.size - @kept_after..], after[after.size - @kept_after..])
}

pub spec fn all_found<Id: Key + Copy + Owned, Data: PointData>(
  replacements: [Replacement<Id, Data>],
  before: [Stroke<Id, Data>],
) -> Bool {
  every index, replacement in replacements {
    replacement.is_found(before, size_before(replacements[..index]))
  }
}

pub spec fn Replacement.is_found(self, before: [Stroke<Id, Data>], in_before: Int) -> Bool {
  removed_at = in_before + @kept_before
  0 <= in_before
    and removed_at + @removed.size <= before.size
    and are_alike(before[removed_at..removed_at + @removed.size], @removed)
}

pub spec fn are_alike<Id: Key + Copy + Owned, Data: PointData>(
  found: [Stroke<Id, Data>],
  expected: [Stroke<Id, Data>],
) -> Bool {
  found.size == expected.size and every index, stroke in found { stroke.is_like(expected[index]) }
}

pub spec fn all_written<Id: Key + Copy + Owned, Data: PointData>(
  replacements: [Replacement<Id, Data>],
  before: [Stroke<Id, Data>],
  after: [Stroke<Id, Data>],
) -> Bool {
  every index, replacement in replacements {
    replacement.is_written(
      before,
      size_before(replacements[..index]),
      after,
      size_after(replacements[..index]),
    )
  }
}

// Like `matches`, but says nothing of the strokes that are removed.
pub spec fn Replacement.is_written(
  self,
  before: [Stroke<Id, Data>],
  in_before: Int,
  after: [Stroke<Id, Data>],
  in_after: Int,
) -> Bool {
  (removed_at, added_at) = (in_before + @kept_before, in_after + @kept_before)
  0 <= in_before
    and removed_at <= before.size
    and 0 <= in_after
    and added_at + @added.size <= after.size
    and identical(before[in_before..removed_at], after[in_after..added_at])
    and identical(after[added_at..added_at + @added.size], @added)
}

pub spec fn Change.removes(self, stroke: Stroke<Id, Data>) -> Bool {
  any replacement in @replacements {
    any listed in replacement.removed { stroke.is_like(listed) }
  }
}

pub spec fn Change.adds(self, stroke: Stroke<Id, Data>) -> Bool {
  any replacement in @replacements {
    any listed in replacement.added { stroke.is_like(listed) }
  }
}

pub spec fn is_among<Id: Key + Copy + Owned, Data: PointData>(
  stroke: Stroke<Id, Data>,
  strokes: [Stroke<Id, Data>],
) -> Bool {
  any other in strokes { identical(other, stroke) }
}

// Whether it swaps one unlocked stroke for pieces of it, which have its id.
pub spec fn Replacement.is_erasure(self) -> Bool {
  @removed.size == 1
    and not @removed[0].is_locked
    and every piece in @added { identical(piece.id, @removed[0].id) and not piece.is_locked }
    and every piece in @added { piece.is_piece_of(@removed[0]) }
}

pub spec fn all_match<Id: Key + Copy + Owned, Data: PointData>(
  replacements: [Replacement<Id, Data>],
  before: [Stroke<Id, Data>],
  after: [Stroke<Id, Data>],
) -> Bool {
  every index, replacement in replacements {
    replacement.matches(
      before,
      size_before(replacements[..index]),
      after,
      size_after(replacements[..index]),
    )
  }
}

// Whether a replacement describes the two lists, from a starting index in each.
pub spec fn Replacement.matches(
  self,
  before: [Stroke<Id, Data>],
  in_before: Int,
  after: [Stroke<Id, Data>],
  in_after: Int,
) -> Bool {
  removed_at = in_before + @kept_before
  @is_written(before, in_before, after, in_after)
    and removed_at + @removed.size <= before.size
    and identical(before[removed_at..removed_at + @removed.size], @removed)
}

// How many strokes some replacements account for, before they're made.
pub spec fn size_before<Id: Key + Copy + Owned, Data: PointData>(
  replacements: [Replacement<Id, Data>],
) -> Int {
  replacements.sum(replacement => replacement.kept_before + replacement.removed.size)
}

pub spec fn size_after<Id: Key + Copy + Owned, Data: PointData>(
  replacements: [Replacement<Id, Data>],
) -> Int {
  replacements.sum(replacement => replacement.kept_before + replacement.added.size)
}
