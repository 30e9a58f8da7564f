// What one gesture did to a list of strokes, in a form that can be undone and done again. The terms
// in its claims are defined in ink/change_terms.stet.
part change_terms, fit, lemmas

import ./rect { Rect }
import ./stroke { PointData, Stroke }

// Passes over some strokes, and then swaps the next few for others. Counting from the end of the
// last replacement gives the same number before the change as after it.
pub data Replacement<Id: Key + Copy + Owned, Data: PointData> {
  kept_before: Size,
  removed: List<Stroke<Id, Data>>,
  added: List<Stroke<Id, Data>>,
}

// A place where a stroke is to come back, with none to replace there.
pub data Gap<Id: Key + Copy + Owned> {
  // The ids of its neighbors, or none at an end of the list.
  below: Id?,
  above: Id?,
  // How many kin are below it. This is only given if a neighbor is kin, to tell it from the others
  // that have its id.
  kin_below: Size?,
}

// What a change needs to know of a list, to be sure that it's still in turn there.
pub data Landmarks<Id: Key + Copy + Owned, Data: PointData> {
  // The change's *kin* are the strokes that have the id of one that it removes or adds.
  kin: List<Stroke<Id, Data>>,
  // There's an item for each replacement, which is none unless that removes nothing.
  gaps: List<Gap<Id>?>,
}

pub data Change<Id: Key + Copy + Owned, Data: PointData> {
  // These are in drawing order.
  replacements: List<Replacement<Id, Data>>,
  // How many strokes follow the last replacement.
  kept_after: Size,
  // The landmarks of the list that this was made from, and of the one that it made.
  before: Landmarks<Id, Data>,
  after: Landmarks<Id, Data>,
  // The area to redraw after applying or undoing this.
  redraw: Rect?,
}

// The strokes aren't those that a change expects, so going on could lose or repeat someone's ink.
pub data StaleChange {}

pub StaleChange is Shown {
  fn text(self) -> Text { "the strokes aren't the ones that this change was made for" }
}

// Returns the change that has turned one list into another by these replacements.
internal fn Change.between(
  before: [Stroke<Id, Data>],
  after: [Stroke<Id, Data>],
  take replacements: List<Replacement<Id, Data>>,
  kept_after: Size,
  redraw: Rect?,
) -> Change<Id, Data> {
  claim identical(result.replacements, old replacements)
  claim result.kept_after == kept_after and identical(result.redraw, redraw)
  claim result.before.are_taken_from(before, result.replacements)
  claim result.after.are_taken_from(after, swapped(result.replacements))

  Change {
    before: Landmarks<Id, Data>.of(before, replacements),
    after: Landmarks<Id, Data>.of(after, swapped(replacements)),
    replacements,
    kept_after,
    redraw,
  }
}

pub fn Change.is_empty(self) -> Bool { @replacements.is_empty() }

// Makes the change, for the first time or as a redo. If it fails, the strokes are left alone.
pub fn Change.apply(self, edit strokes: List<Stroke<Id, Data>>) fails StaleChange {
  claim succeeds == @fits(old strokes)
  claim if succeeds { @rewrites(old strokes, strokes) }
  claim if fails { identical(strokes, old strokes) }
  claim every after: List<Stroke<Id, Data>> {
    if @turns(old strokes, after) { succeeds and identical(strokes, after) }
  }

  // Whatever the list has become, no stroke is lost but one that the change lists.
  claim every stroke in old strokes { is_among(stroke, strokes) or @removes(stroke) }

  var changed = List<Stroke<Id, Data>>(), at = 0
  for index, replacement in @replacements {
    invariant at == size_before(@replacements[..index]) and 0 <= at <= strokes.size
    invariant changed.size == size_after(@replacements[..index])
    invariant all_found(@replacements[..index], strokes)
    invariant all_written(@replacements[..index], strokes, changed)
    invariant every after: List<Stroke<Id, Data>> {
      if @turns(strokes, after) {
        changed.size <= after.size and identical(changed, after[..changed.size])
      }
    }

    start = at + replacement.kept_before
    end = start + replacement.removed.size
    if end > strokes.size or not are_same(strokes[start..end], replacement.removed) {
      fail StaleChange {}
    }

    changed.extend(strokes[at..start])
    changed.extend(replacement.added)
    at = end
  }

  if strokes.size - at != @kept_after { fail StaleChange {} }

  found = Landmarks<Id, Data>.of(strokes, @replacements)
  if found.gaps != @before.gaps or not are_same(found.kin, @before.kin) { fail StaleChange {} }

  changed.extend(strokes[at..])
  strokes = changed
}

// Takes the change back. If it fails, the strokes are left alone.
pub fn Change.undo(self, edit strokes: List<Stroke<Id, Data>>) fails StaleChange {
  claim succeeds == @reversed().fits(old strokes)
  claim if succeeds { @reversed().rewrites(old strokes, strokes) }
  claim if fails { identical(strokes, old strokes) }
  claim every before: List<Stroke<Id, Data>> {
    if @turns(before, old strokes) { succeeds and identical(strokes, before) }
  }

  // Later work is never lost: only the strokes that the change added can go.
  claim every stroke in old strokes { is_among(stroke, strokes) or @adds(stroke) }

  @reversed().apply(edit strokes)
}

// Returns the change that undoes this one.
pub fn Change.reversed(self) -> Change<Id, Data> {
  claim identical(result.redraw, @redraw)
  claim result.kept_after == @kept_after and result.replacements.size == @replacements.size
  claim every index, backward in result.replacements {
    backward.kept_before == @replacements[index].kept_before
      and identical(backward.removed, @replacements[index].added)
      and identical(backward.added, @replacements[index].removed)
  }

  claim every before: List<Stroke<Id, Data>> {
    every after: List<Stroke<Id, Data>> {
      if @turns(before, after) { result.turns(after, before) }
    }
  }

  Change {
    replacements: swapped(@replacements),
    kept_after: @kept_after,
    before: @after,
    after: @before,
    redraw: @redraw,
  }
}

fn swapped<Id: Key + Copy + Owned, Data: PointData>(
  replacements: [Replacement<Id, Data>],
) -> List<Replacement<Id, Data>> {
  replacements.map(forward => Replacement {
    kept_before: forward.kept_before,
    removed: forward.added,
    added: forward.removed,
  })
}

// Finds a list's landmarks, for replacements that are about to be made in it.
fn Landmarks.of(
  strokes: [Stroke<Id, Data>],
  replacements: [Replacement<Id, Data>],
) -> Landmarks<Id, Data> {
  claim result.are_taken_from(strokes, replacements)

  ids = ids_in(replacements)
  var kin = List<Stroke<Id, Data>>(), gaps = List<Gap<Id>?>(), at = 0
  for index, replacement in replacements {
    invariant at == size_before(replacements[..index]) and 0 <= at <= strokes.size
    invariant identical(kin, kin_in(strokes[..at], replacements))
    invariant gaps.size == index
    invariant every done, gap in gaps { is_gap_of(gap, done, strokes, replacements) }

    start = at + replacement.kept_before
    end = start + replacement.removed.size
    kin.append(strokes[at..end].filter(stroke => ids.has(stroke.id)))
    gaps.push(if start == end { Gap<Id>.at(strokes, start, ids, kin.size) } else { none })
    at = end
  }

  kin.append(strokes[at..].filter(stroke => ids.has(stroke.id)))
  Landmarks { kin, gaps }
}

fn Gap.at<Id: Key + Copy + Owned, Data: PointData>(
  strokes: [Stroke<Id, Data>],
  index: Int,
  kin_ids: Set<Id>,
  kin_below: Size,
) -> Gap<Id> {
  (below, above) = (strokes.get(index - 1)?.id, strokes.get(index)?.id)
  is_beside_kin = [below, above].any(side => side is some(id) and kin_ids.has(id))
  Gap { below, above, kin_below: if is_beside_kin { kin_below } else { none } }
}

fn ids_in<Id: Key + Copy + Owned, Data: PointData>(
  replacements: [Replacement<Id, Data>],
) -> Set<Id> {
  claim every id: Id { result.has(id) == is_listed(id, replacements) }

  var ids = Set<Id>()
  for index, replacement in replacements {
    invariant every id: Id { ids.has(id) == is_listed(id, replacements[..index]) }

    ids.extend(replacement.removed.map(stroke => stroke.id))
    ids.extend(replacement.added.map(stroke => stroke.id))
  }

  ids
}

fn are_same<Id: Key + Copy + Owned, Data: PointData>(
  found: [Stroke<Id, Data>],
  expected: [Stroke<Id, Data>],
) -> Bool {
  claim result == are_alike(found, expected)
  claim if identical(found, expected) { result }

  if found.size != expected.size { return false }
  for index, stroke in found {
    if not stroke.is_same_as(expected[index]) { return false }
  }

  true
}
