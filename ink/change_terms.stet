// The terms in which the claims about a change are written, with the main ones first. None of them
// is ever compiled. Those that are only about a fit are at the end of ink/fit.stet.
part of change

// How a change relates to lists of strokes.

// Whether a plain undo or redo accepts a list. Despite its name, this isn't about a fit, which
// takes any list. The list has the length and the landmarks that this change expects, and each
// stroke that it would remove is like the one that it lists.
pub spec fn Change.fits(self, before: [Stroke<Id, Data>]) -> Bool {
  before.size == size_before(@replacements) + @kept_after
    and all_found(@replacements, before)
    and are_alike(kin_in(before, @replacements), @before.kin)
    and are_gaps_of(@before.gaps, before, @replacements)
}

// Whether a list is what this change makes of another: the strokes that it passes over, identical
// even if they've been edited since, and the ones that it adds.
pub spec fn Change.rewrites(self, before: [Stroke<Id, Data>], after: [Stroke<Id, Data>]) -> Bool {
  all_written(@replacements, before, after)
    and before.size == size_before(@replacements) + @kept_after
    and after.size == size_after(@replacements) + @kept_after
    and identical(before[before.size - @kept_after..], after[after.size - @kept_after..])
}

// Whether this change is exactly the difference between two lists. It accounts for every stroke in
// both, those that it passes over are identical, and it has the landmarks of each.
pub spec fn Change.turns(self, before: [Stroke<Id, Data>], after: [Stroke<Id, Data>]) -> Bool {
  all_match(@replacements, before, after)
    and @before.are_taken_from(before, @replacements)
    and @after.are_taken_from(after, swapped(@replacements))
    and before.size == size_before(@replacements) + @kept_after
    and after.size == size_after(@replacements) + @kept_after
    and identical(before[before.size - @kept_after..], after[after.size - @kept_after..])
}

// What each replacement needs for those three, in the same order.

pub spec fn all_found<Id: Key + Copy + Owned, Data: PointData>(
  replacements: [Replacement<Id, Data>],
  before: [Stroke<Id, Data>],
) -> Bool {
  every index, replacement in replacements {
    replacement.is_found(before, size_before(replacements[..index]))
  }
}

// Whether the strokes that it removes are in their place, counting from an index.
pub spec fn Replacement.is_found(self, before: [Stroke<Id, Data>], in_before: Int) -> Bool {
  removed_at = in_before + @kept_before
  0 <= in_before
    and removed_at + @removed.size <= before.size
    and are_alike(before[removed_at..removed_at + @removed.size], @removed)
}

pub spec fn all_written<Id: Key + Copy + Owned, Data: PointData>(
  replacements: [Replacement<Id, Data>],
  before: [Stroke<Id, Data>],
  after: [Stroke<Id, Data>],
) -> Bool {
  every index, replacement in replacements {
    replacement.is_written(
      before,
      size_before(replacements[..index]),
      after,
      size_after(replacements[..index]),
    )
  }
}

// Whether the strokes that it passes over are identical in both lists, and those that it adds
// follow them in the second, counting from an index in each.
pub spec fn Replacement.is_written(
  self,
  before: [Stroke<Id, Data>],
  in_before: Int,
  after: [Stroke<Id, Data>],
  in_after: Int,
) -> Bool {
  (removed_at, added_at) = (in_before + @kept_before, in_after + @kept_before)
  0 <= in_before
    and removed_at <= before.size
    and 0 <= in_after
    and added_at + @added.size <= after.size
    and identical(before[in_before..removed_at], after[in_after..added_at])
    and identical(after[added_at..added_at + @added.size], @added)
}

pub spec fn all_match<Id: Key + Copy + Owned, Data: PointData>(
  replacements: [Replacement<Id, Data>],
  before: [Stroke<Id, Data>],
  after: [Stroke<Id, Data>],
) -> Bool {
  every index, replacement in replacements {
    replacement.matches(
      before,
      size_before(replacements[..index]),
      after,
      size_after(replacements[..index]),
    )
  }
}

// Like `is_written`, and the first list also has the very strokes that it removes.
pub spec fn Replacement.matches(
  self,
  before: [Stroke<Id, Data>],
  in_before: Int,
  after: [Stroke<Id, Data>],
  in_after: Int,
) -> Bool {
  removed_at = in_before + @kept_before
  @is_written(before, in_before, after, in_after)
    and removed_at + @removed.size <= before.size
    and identical(before[removed_at..removed_at + @removed.size], @removed)
}

// How many strokes some replacements account for, before they're made.
pub spec fn size_before<Id: Key + Copy + Owned, Data: PointData>(
  replacements: [Replacement<Id, Data>],
) -> Int {
  replacements.sum(replacement => replacement.kept_before + replacement.removed.size)
}

// How many they account for once they're made.
pub spec fn size_after<Id: Key + Copy + Owned, Data: PointData>(
  replacements: [Replacement<Id, Data>],
) -> Int {
  replacements.sum(replacement => replacement.kept_before + replacement.added.size)
}

// What a change's landmarks say about a list.

pub spec fn Landmarks.are_taken_from(
  self,
  strokes: [Stroke<Id, Data>],
  replacements: [Replacement<Id, Data>],
) -> Bool {
  identical(@kin, kin_in(strokes, replacements)) and are_gaps_of(@gaps, strokes, replacements)
}

pub spec fn kin_in<Id: Key + Copy + Owned, Data: PointData>(
  strokes: [Stroke<Id, Data>],
  replacements: [Replacement<Id, Data>],
) -> [Stroke<Id, Data>] {
  strokes.filter(stroke => is_listed(stroke.id, replacements))
}

pub spec fn are_gaps_of<Id: Key + Copy + Owned, Data: PointData>(
  gaps: [Gap<Id>?],
  strokes: [Stroke<Id, Data>],
  replacements: [Replacement<Id, Data>],
) -> Bool {
  gaps.size == replacements.size
    and every index, gap in gaps { is_gap_of(gap, index, strokes, replacements) }
}

// Whether a gap describes the place where one of the replacements is made.
pub spec fn is_gap_of<Id: Key + Copy + Owned, Data: PointData>(
  item: Gap<Id>?,
  index: Int,
  strokes: [Stroke<Id, Data>],
  replacements: [Replacement<Id, Data>],
) -> Bool {
  replacement = replacements.get(index) else return false
  gap = item else return not replacement.removed.is_empty()
  place = size_before(replacements[..index]) + replacement.kept_before
  is_beside_kin = (gap.below is some(id) and is_listed(id, replacements))
    or (gap.above is some(id) and is_listed(id, replacements))
  replacement.removed.is_empty()
    and 0 <= place <= strokes.size
    and gap.below == strokes.get(place - 1)?.id
    and gap.above == strokes.get(place)?.id
    and if gap.kin_below is some(count) {
      is_beside_kin and count == kin_in(strokes[..place], replacements).size
    } else {
      not is_beside_kin
    }
}

// Which strokes a change lists.

// Whether any stroke that the replacements remove or add has an id.
pub spec fn is_listed<Id: Key + Copy + Owned, Data: PointData>(
  id: Id,
  replacements: [Replacement<Id, Data>],
) -> Bool {
  any replacement in replacements {
    (any stroke in replacement.removed { stroke.id == id })
      or (any stroke in replacement.added { stroke.id == id })
  }
}

pub spec fn Change.removes(self, stroke: Stroke<Id, Data>) -> Bool {
  any replacement in @replacements {
    any listed in replacement.removed { stroke.is_like(listed) }
  }
}

pub spec fn Change.adds(self, stroke: Stroke<Id, Data>) -> Bool {
  any replacement in @replacements {
    any listed in replacement.added { stroke.is_like(listed) }
  }
}

// Whether it swaps one unlocked stroke for pieces of it, which have its id.
pub spec fn Replacement.is_erasure(self) -> Bool {
  @removed.size == 1
    and not @removed[0].is_locked
    and every piece in @added { identical(piece.id, @removed[0].id) and not piece.is_locked }
    and every piece in @added { piece.is_piece_of(@removed[0]) }
}

// Comparing strokes.

// Whether one list can stand in for another, as after it's been saved and loaded again.
pub spec fn are_alike<Id: Key + Copy + Owned, Data: PointData>(
  found: [Stroke<Id, Data>],
  expected: [Stroke<Id, Data>],
) -> Bool {
  found.size == expected.size and every index, stroke in found { stroke.is_like(expected[index]) }
}

pub spec fn is_among<Id: Key + Copy + Owned, Data: PointData>(
  stroke: Stroke<Id, Data>,
  strokes: [Stroke<Id, Data>],
) -> Bool {
  any other in strokes { identical(other, stroke) }
}
