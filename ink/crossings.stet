// Finds where other ink meets a stroke, which is where trimming stops.
import ./contacts { Contact, Spot, are_in_line, contact_at, fraction_at, intersection }
import ./passes { own_pass, reach, resting_places }
import ./rect { Rect, diagonal }
import ./rounding { loop_slack }
import ./shape { Shape }
import ./spans { Span }
import ./vec { Vec }

// Returns a rectangle that any stroke overlaps if it meets one segment of this one.
pub fn meeting_area(shape: Shape, index: Int) -> Rect {
  shape.line_bounds(index).grown(reach(shape, 0.0))
}

// A stroke that's being trimmed, and another that's near it, which may be itself.
pub type Pair {
  shape: Frozen<Shape>,
  other: Frozen<Shape>,
  is_own: Bool,
  precision: F64,
  // For each of the other's ends, the pass that it's a part of, and where it rests. To find those
  // again for each segment of a pause would take quadratic time.
  own_passes: [Span?; 4] = [none; 4],
  rests: [Map<Int, F64>?; 4] = [none; 4],
  last_twin: Twin? = none,
}

// A segment of each stroke with the same two ends, as in a copy. The step is 1 if they were drawn
// the same way, and otherwise -1.
data Twin { index: Int, other_index: Int, step: Int }

// A place where the two meet, as a point and as a position on each.
data Meeting {
  point: Vec,
  position: F64,
  other_position: F64,
  // If it's an end that rests here, the pass of the other stroke that the end is a part of.
  own_pass: Span? = none,
}

pub fn Pair.new(take shape: Frozen<Shape>, take other: Frozen<Shape>, is_own: Bool) -> Pair {
  precision = max(rounding.precision(shape), rounding.precision(other))
  Pair { shape, other, is_own, precision }
}

// Returns the positions at which the other stroke crosses one segment of this one, given that
// segment's `meeting_area`.
pub fn Pair.crossings_on(edit self, index: Int, near: Rect) -> List<F64> {
  twin = @twin_of(index)
  var meetings = @rests_on(index, near)
  meetings.append(@intersections_on(index, twin))
  if twin is some(other_index) {
    meetings.retain(meeting => not @is_in_shared_stretch(meeting, index, other_index))
  }

  if meetings.is_empty() { return [] }

  // Any segment that's in line with this one may share it, even one that was skipped above.
  (a, b) = @shape.line(index)
  in_line = @segments_by_center_line(index, (_, _) => true).filter(other_index => {
    (c, d) = @other.line(other_index)
    are_in_line(a, b, c, d, @precision)
  })

  meetings.retain(meeting => {
    not @part_near(meeting, in_line)
      .any(other_index => @is_in_shared_stretch(meeting, index, other_index))
  })

  meetings.map(meeting => meeting.position)
}

// Returns the places where the other's center line crosses, joins or leaves one segment's.
fn Pair.intersections_on(edit self, index: Int, twin: Int?) -> List<Meeting> {
  // Where a pen trembled, each segment meets many of the others, and to list those meetings would
  // take quadratic time. So skip any stretch that's too small to close a loop with this segment, or
  // with its twin.
  near = @segments_by_center_line(index, (box, stretch) => {
    if diagonal(box) > @pen_width() { return true }
    (not @is_own or @outgrows_pen(stretch.union(span_of(index))))
      and (twin is not some(copied) or @outgrows_pen(stretch.union(span_of(copied))))
  })

  (a, b) = @shape.line(index)
  var meetings = List<Meeting>()
  for other_index in near {
    // A stroke's segment only meets the next at their joint.
    if @is_own and (other_index - index).abs() <= 1 { continue }
    (c, d) = @other.line(other_index)
    if twin is none and step_between(a, b, c, d) is some(step) {
      @last_twin = Twin { index, other_index, step }
    }

    Spot { point, t, u } = intersection(a, b, c, d, @precision) else continue
    meeting = Meeting { point, position: F64(index) + t, other_position: F64(other_index) + u }
    if @is_too_small(meeting) { continue }
    if @contact(point, index, other_index) is :crossing | :joining { meetings.push(meeting) }
  }

  meetings
}

fn span_of(index: Int) -> Span { Span { start: F64(index), end: F64(index + 1) } }

// Goes on along the other stroke from the last twin, and returns the segment there if it's this
// one's twin, and is wholly inside a shared stretch. It only affects speed.
fn Pair.twin_of(self, index: Int) -> Int? {
  last = try @last_twin
  other_index = last.other_index + last.step * (index - last.index)
  if not (0 <= other_index < @other.segment_count()) { return none }
  ((a, b), (c, d)) = (@shape.line(index), @other.line(other_index))
  if step_between(a, b, c, d) is none { return none }
  if [a, b].all(end => @contact(end, index, other_index) is :sharing) { other_index } else { none }
}

fn step_between(a: Vec, b: Vec, c: Vec, d: Vec) -> Int? {
  if a == c and b == d { 1 } else if a == d and b == c { -1 } else { none }
}

// Returns the other's segments whose center lines may meet one of this stroke's, in order. It may
// leave out any stretch that isn't wanted.
fn Pair.segments_by_center_line(self, index: Int, is_wanted: fn(Rect, Span) -> Bool) -> List<Int> {
  @other.segments_by_center_line(@shape.line_bounds(index).grown(@precision), is_wanted)
}

// Given some of the other's segments in order, returns those that are too near a meeting to close a
// loop with it.
fn Pair.part_near(self, meeting: Meeting, segments: [Int]) -> [Int] {
  at = meeting.other_position
  first =
    segments.partition_point(index => F64(index + 1) < at and @closes_loop(meeting, F64(index + 1)))
  rest = segments[first..]
  rest[..rest.partition_point(index => F64(index) <= at or not @closes_loop(meeting, F64(index)))]
}

// Returns the places where the other stroke's ends rest on one segment of this one.
fn Pair.rests_on(edit self, index: Int, near: Rect) -> List<Meeting> {
  var meetings = List<Meeting>()
  for which in 0..@rests.size {
    other_position = @other.ends[which]
    if which > 0 and other_position == @other.ends[which - 1] { continue }

    // An end that's on the center line has to rest there, since it isn't taken to cross it.
    var end = @other.disc_at(other_position)
    end.radius += @precision
    if not end.bounds().overlaps(near) { continue }
    pass = @own_passes[which] else own_pass(@other, other_position, @shape)
    @own_passes[which] = pass
    if @is_own and pass.start <= F64(index) < pass.end { continue }
    if @rests[which] is none { @rests[which] = resting_places(@shape, end) }
    t = @rests[which]?.get(index) else continue
    (a, b) = @shape.line(index)
    meeting = Meeting {
      point: a.mix(b, t),
      position: F64(index) + t,
      other_position,
      own_pass: pass,
    }

    if not @is_too_small(meeting) { meetings.push(meeting) }
  }

  meetings
}

fn Pair.contact(self, point: Vec, index: Int, other_index: Int) -> Contact {
  contact_at(point, @shape, index, @other, other_index, @precision)
}

// Whether this is a stroke's meeting with itself that closes no real loop. A pen that jitters
// makes loops too small to see.
fn Pair.is_too_small(self, meeting: Meeting) -> Bool {
  @is_own and not @closes_loop(meeting, meeting.position)
}

// Whether a meeting is inside a stretch that one of the other's segments shares with this stroke.
// That stretch's trembles and its cap are a part of it. A later part that comes back around to
// cross it isn't.
fn Pair.is_in_shared_stretch(self, meeting: Meeting, index: Int, other_index: Int) -> Bool {
  (c, d) = @other.line(other_index)
  u = fraction_at(c, d, meeting.point, @precision) else return false
  not @closes_loop(meeting, F64(other_index) + u)
    and @contact(meeting.point, index, other_index) is :sharing
}

// Whether the other stroke makes a real loop between one of its positions and a meeting. This goes
// by the pen of the one that's trimmed, so that a thinner copy's trembles don't stop it.
fn Pair.closes_loop(self, meeting: Meeting, from: F64) -> Bool {
  if meeting.own_pass is some(pass) and pass.start <= from <= pass.end { return false }
  span = Span { start: min(from, meeting.other_position), end: max(from, meeting.other_position) }

  @other.length_of(span) > 2.0 * @pen_width() and @outgrows_pen(span)
}

// Whether the size of a span of the other stroke is more than this one's greatest width.
fn Pair.outgrows_pen(self, span: Span) -> Bool { not @other.fits_within(span, @pen_width()) }

// This is rounded up, so that a loop that's exactly at a limit is never taken to be over it.
fn Pair.pen_width(self) -> F64 {
  2.0 * @shape.greatest_radius * (1.0 + loop_slack) + @precision
}
