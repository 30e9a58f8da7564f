// Works out what goes with a touch in a trim, by looking outward from it for crossings.
import ./box_tree { BoxTree }
import ./crossings { Pair, Segment }
import ./rounding { position_slack }
import ./search { Search, meeting_area }
import ./spans { Span, Split, locate, split }
import ./stroke { PointData, Stroke }

// Takes the touches out of the spans that are left of the stroke at an index, and with each touch
// the ink as far as the nearest crossing on each side. The tree holds the bounds of the strokes.
//
// Give it the strokes as they were when the gesture began, or a swipe's result would depend on what
// it reached first.
pub fn split_at_crossings<Id: Key + Copy + Owned, Data: PointData>(
  spans: [Span],
  touches: [Span],
  strokes: [Stroke<Id, Data>],
  tree: BoxTree,
  index: Int,
) -> Split {
  // There's a search for each stroke that has come near, by its index.
  var searches = Map<Int, Search>()
  split(spans, touches, (touch, stretch) => {
    widened(touch, stretch, segment => crossings_on(segment, strokes, tree, index, edit searches))
  })
}

// Widens a touch to the nearest crossing on each side, or to the end of its stretch if there's
// none. `crossings_on` returns the positions of the crossings on one segment.
//
// Searching outward costs no more than the ink that goes. Listing all of a stroke's crossings
// first would take quadratic time on a dense scribble.
fn widened(touch: Span, stretch: Span, crossings_on: fn(Int) -> List<F64>) -> Span {
  (first, after) = stretch.segments()
  var gone = stretch
  for index in reverse first..min(locate(touch.start).0 + 1, after) {
    nearest =
      crossings_on(index).filter(at => at <= touch.start + position_slack).max() else continue
    gone.start = nearest.clamp(stretch.start, touch.start)
    break
  }

  for index in max(touch.segments().1 - 1, first)..after {
    nearest = crossings_on(index).filter(at => at >= touch.end - position_slack).min() else continue
    gone.end = nearest.clamp(touch.end, stretch.end)
    break
  }

  gone
}

// Returns the positions at which one segment of the stroke at an index is crossed.
fn crossings_on<Id: Key + Copy + Owned, Data: PointData>(
  segment_index: Int,
  strokes: [Stroke<Id, Data>],
  tree: BoxTree,
  index: Int,
  edit searches: Map<Int, Search>,
) -> List<F64> {
  shape = strokes[index].shape
  segment = Segment.of(shape, segment_index)

  // A resting pen repeats one point many times. Those segments can't be crossed, and comparing each
  // with all the others would take quadratic time.
  if segment.start == segment.end { return [] }

  near = meeting_area(shape, segment_index)
  var positions = List<F64>()
  for other in tree.find(box => box.overlaps(near)) {
    edit search = searches.get_or_insert_by(other, () => {
      Search.new(Pair.new(shape, strokes[other].shape, other == index))
    })

    for meeting in search.crossings_on(segment, near) { positions.push(meeting.position) }
  }

  positions
}
