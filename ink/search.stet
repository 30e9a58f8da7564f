// Finds a pair's crossings without trying each segment against every other. That would take
// quadratic time, above all in a pause, where each segment meets many of the others.
//
// Everything here is for speed. It only skips what the rules in ink/crossings.stet would refuse.
import ./crossings { Meeting, Pair, Segment }
import ./passes { End, reach }
import ./rect { Rect, diagonal }
import ./shape { Shape, most_ends }
import ./spans { Span }

// A pair, and what's been learned about it on the way along the stroke that's trimmed.
pub type Search {
  pair: Pair,
  // Each of the other's `ends`, once it has come near. An End remembers where it rests.
  ends: [End?; most_ends] = [none; most_ends],
  last_twin: Twin? = none,
}

// A segment of each stroke with the same two ends, as in a copy. The step is 1 if they were drawn
// the same way, and otherwise -1.
data Twin { index: Int, other_index: Int, step: Int }

pub fn Search.new(take pair: Pair) -> Search { Search { pair } }

// Returns a rectangle that any stroke overlaps if it meets one segment of this one.
pub fn meeting_area(shape: Shape, index: Int) -> Rect {
  shape.line_bounds(index).grown(reach(shape, 0.0))
}

// Returns the meetings with the other stroke that stop a trim on one segment, given that segment's
// `meeting_area`.
pub fn Search.crossings_on(edit self, segment: Segment, near: Rect) -> List<Meeting> {
  twin = @followed_twin(segment)
  var meetings = @rests_on(segment, near)
  for index in @candidates(segment, twin) {
    other = Segment.of(@pair.other, index)
    if twin is none { @remember_if_twin(segment, other) }
    if @pair.intersection_of(segment, other) is some(meeting) { meetings.push(meeting) }
  }

  @drop_shared(edit meetings, segment, twin)
  meetings
}

// Returns the places where the other's ends rest on one segment.
fn Search.rests_on(edit self, segment: Segment, near: Rect) -> List<Meeting> {
  var meetings = List<Meeting>()
  for which, index in @pair.other.ends() {
    if not @pair.end_disc(index).bounds().overlaps(near) { continue }
    if @ends[which] is none { @ends[which] = @pair.end_at(index) }
    edit end = @ends[which] else panic("the end was just stored")
    if @pair.rest_of(segment, edit end) is some(meeting) { meetings.push(meeting) }
  }

  meetings
}

// Returns the indexes of the other's segments whose center lines may meet this one's. It skips a
// stretch that's too small to close a loop with this segment, or with its twin. A meeting there
// would be too small to count, or inside the stretch that the twin shares.
fn Search.candidates(self, segment: Segment, twin: Segment?) -> List<Int> {
  @pair.other.segments_by_center_line(@line_area(segment), (box, stretch) => {
    if diagonal(box) > @pair.pen_width { return true }
    (not @pair.is_own or @pair.outgrows_pen(stretch.union(span_of(segment))))
      and (twin is not some(copied) or @pair.outgrows_pen(stretch.union(span_of(copied))))
  })
}

fn Search.line_area(self, segment: Segment) -> Rect {
  @pair.shape.line_bounds(segment.index).grown(@pair.precision)
}

fn span_of(segment: Segment) -> Span {
  Span { start: F64(segment.index), end: F64(segment.index + 1) }
}

// Drops the meetings on one segment that are inside a shared stretch.
fn Search.drop_shared(self, edit meetings: List<Meeting>, segment: Segment, twin: Segment?) {
  // The search below would find the twin too, but it can't skip a pause. In a pause that was
  // copied, trying the twin first leaves no meeting to search for.
  if twin is some(other) {
    meetings.retain(meeting => not @pair.is_in_shared_stretch(meeting, segment, other))
  }

  if meetings.is_empty() { return }

  // Any segment that's in line with this one may share it, even one that wasn't a candidate.
  in_line = @pair.other
    .segments_by_center_line(@line_area(segment), (_, _) => true)
    .filter(index => @pair.is_in_line(segment, Segment.of(@pair.other, index)))
  meetings.retain(meeting => {
    not @part_near(meeting, in_line)
      .any(index => @pair.is_in_shared_stretch(meeting, segment, Segment.of(@pair.other, index)))
  })
}

// Given the indexes of some of the other's segments in order, returns those that are too near a
// meeting to close a loop with it. The meeting can't be in a stretch that any of the rest shares.
fn Search.part_near(self, meeting: Meeting, indexes: [Int]) -> [Int] {
  at = meeting.other_position
  first = indexes.partition_point(index => {
    F64(index + 1) < at and @pair.closes_loop(meeting, F64(index + 1))
  })

  count = indexes[first..].partition_point(index => {
    F64(index) <= at or not @pair.closes_loop(meeting, F64(index))
  })

  indexes[first..first + count]
}

fn Search.remember_if_twin(edit self, segment: Segment, other: Segment) {
  if step_between(segment, other) is some(step) and not @pair.are_adjacent(segment, other) {
    @last_twin = Twin { index: segment.index, other_index: other.index, step }
  }
}

// Goes on along the other stroke from the last twin, and returns the segment there if it's this
// one's twin, and is wholly inside a shared stretch.
fn Search.followed_twin(self, segment: Segment) -> Segment? {
  last = try @last_twin
  index = last.other_index + last.step * (segment.index - last.index)
  if not (0 <= index < @pair.other.segment_count()) { return none }
  other = Segment.of(@pair.other, index)
  if step_between(segment, other) is none { return none }
  is_shared =
    [segment.start, segment.end].all(end => @pair.contact(end, segment, other) is :sharing)
  if is_shared { other } else { none }
}

fn step_between(a: Segment, b: Segment) -> Int? {
  if a.start == b.start and a.end == b.end { return 1 }
  if a.start == b.end and a.end == b.start { -1 } else { none }
}
