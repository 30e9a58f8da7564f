// What one gesture did to a list of strokes, in a form that can be undone and done again.
import ./rect { Rect }
import ./stroke { PointData, Stroke }

// Passes over some strokes, and then swaps the next few for others. Counting from the end of the
// last replacement gives the same number before the change as after it.
pub data Replacement<Id: Equal + Copy + Owned, Data: PointData> {
  kept_before: Size,
  removed: List<Stroke<Id, Data>>,
  added: List<Stroke<Id, Data>>,
}

pub data Change<Id: Equal + Copy + Owned, Data: PointData> {
  // These are in drawing order.
  replacements: List<Replacement<Id, Data>>,
  // How many strokes follow the last replacement.
  kept_after: Size,
  // The area to redraw after applying or undoing this.
  redraw: Rect?,
}

// The strokes aren't those that a change expects, so going on could lose or repeat someone's ink.
pub data StaleChange {}

pub StaleChange is Shown {
  fn text(self) -> Text { "the strokes aren't the ones that this change was made for" }
}

pub fn Change.is_empty(self) -> Bool { @replacements.is_empty() }

// Makes the change, for the first time or as a redo. If it fails, the strokes are left alone.
pub fn Change.apply(self, edit strokes: List<Stroke<Id, Data>>) fails StaleChange {
  var changed = List<Stroke<Id, Data>>(), at = 0
  for replacement in @replacements {
    start = at + replacement.kept_before
    end = start + replacement.removed.size
    if end > strokes.size or not are_same(strokes[start..end], replacement.removed) {
      fail StaleChange {}
    }

    changed.extend(strokes[at..start])
    changed.extend(replacement.added)
    at = end
  }

  if strokes.size - at != @kept_after { fail StaleChange {} }
  changed.extend(strokes[at..])
  strokes = changed
}

// Takes the change back. If it fails, the strokes are left alone.
pub fn Change.undo(self, edit strokes: List<Stroke<Id, Data>>) fails StaleChange {
  @reversed().apply(edit strokes)
}

// Returns the change that undoes this one.
pub fn Change.reversed(self) -> Change<Id, Data> {
  replacements = @replacements.map(forward => Replacement {
    kept_before: forward.kept_before,
    removed: forward.added,
    added: forward.removed,
  })

  Change { replacements, kept_after: @kept_after, redraw: @redraw }
}

fn are_same<Id: Equal + Copy + Owned, Data: PointData>(
  found: [Stroke<Id, Data>],
  expected: [Stroke<Id, Data>],
) -> Bool {
  require found.size == expected.size

  for index, stroke in found {
    if not stroke.is_same_as(expected[index]) { return false }
  }

  true
}
