// The rules for where a stroke stops a trim of another, or of itself. Each judges one candidate.
// Choosing the candidates, and every trick for speed, is left to ink/search.stet.
//
// A trim stops at a *meeting*, and there are two kinds:
// - The center lines cross, join or part (`intersection_of`).
// - One of the other stroke's ends rests on this one, as in a T (`rest_of`).
//
// But it runs past a meeting that's inside a stretch which the center lines share. That's so if any
// of the other's segments passes both `is_in_line` and `is_in_shared_stretch`.
import ./contacts { Contact, Spot, are_in_line, contact_at, fraction_at, intersection }
import ./passes { End }
import ./rounding { loop_slack }
import ./shape { Disc, Shape }
import ./spans { Span }
import ./vec { Vec }

// A stroke that's being trimmed, and another that's near it, which may be itself.
pub type Pair {
  pub readonly shape: Frozen<Shape>,
  pub readonly other: Frozen<Shape>,
  pub readonly is_own: Bool,
  pub readonly precision: F64,
  // The greatest width of the stroke that's trimmed, rounded up.
  pub readonly pen_width: F64,
}

// One segment's center line. Below, `segment` is one of the stroke that's trimmed, and `other` is
// one of the other stroke.
pub data Segment { index: Int, start: Vec, end: Vec }

pub fn Segment.of(shape: Shape, index: Int) -> Segment {
  (start, end) = shape.line(index)
  Segment { index, start, end }
}

// A place where the two meet, as a point and as a position on each.
pub data Meeting {
  point: Vec,
  position: F64,
  other_position: F64,
  // If it's an end that rests here, the pass of the other stroke that the end is a part of.
  own_pass: Span? = none,
}

pub fn Pair.new(take shape: Frozen<Shape>, take other: Frozen<Shape>, is_own: Bool) -> Pair {
  precision = max(rounding.precision(shape), rounding.precision(other))
  pen_width = 2.0 * shape.greatest_radius * (1.0 + loop_slack) + precision
  Pair { shape, other, is_own, precision, pen_width }
}

// Returns where the center lines of two segments cross, join or part, if they do.
pub fn Pair.intersection_of(self, segment: Segment, other: Segment) -> Meeting? {
  if @are_adjacent(segment, other) { return none }
  Spot { point, t, u } =
    try intersection(segment.start, segment.end, other.start, other.end, @precision)
  meeting = Meeting {
    point,
    position: F64(segment.index) + t,
    other_position: F64(other.index) + u,
  }

  if @is_too_small(meeting) { return none }
  if @contact(point, segment, other) is :crossing | :joining { meeting } else { none }
}

// Whether these are one segment, or two in a row, which only meet at their joint.
pub fn Pair.are_adjacent(self, segment: Segment, other: Segment) -> Bool {
  @is_own and (other.index - segment.index).abs() <= 1
}

// Returns where one of the other's ends rests on a segment, if it does. A stroke's own end doesn't
// rest on the pass that it's a part of.
pub fn Pair.rest_of(self, segment: Segment, edit end: End) -> Meeting? {
  if @is_own and end.own_pass.start <= F64(segment.index) < end.own_pass.end { return none }
  t = try end.fraction_on(@shape, segment.index)
  meeting = Meeting {
    point: segment.start.mix(segment.end, t),
    position: F64(segment.index) + t,
    other_position: F64(end.index),
    own_pass: end.own_pass,
  }

  if @is_too_small(meeting) { none } else { meeting }
}

// Returns the other's end that has one of the indexes in its `ends`.
pub fn Pair.end_at(self, index: Int) -> End { End.new(@other, index, @end_disc(index), @shape) }

// This is a little wider than the end's ink. An end that's on the center line has to rest there,
// since it isn't taken to cross it.
pub fn Pair.end_disc(self, index: Int) -> Disc {
  disc = @other.disc(index)
  Disc { ..disc, radius: disc.radius + @precision }
}

// Whether this is a stroke's meeting with itself that closes no real loop. A pen that jitters
// makes loops too small to see.
fn Pair.is_too_small(self, meeting: Meeting) -> Bool {
  @is_own and not @closes_loop(meeting, meeting.position)
}

pub fn Pair.is_in_line(self, segment: Segment, other: Segment) -> Bool {
  are_in_line(segment.start, segment.end, other.start, other.end, @precision)
}

// Whether a meeting is inside a stretch that one of the other's segments shares with this stroke.
// That stretch's trembles and its cap are a part of it. A later part that comes back around to
// cross it, or to end on it, isn't.
pub fn Pair.is_in_shared_stretch(self, meeting: Meeting, segment: Segment, other: Segment) -> Bool {
  u = fraction_at(other.start, other.end, meeting.point, @precision) else return false
  not @closes_loop(meeting, F64(other.index) + u)
    and @contact(meeting.point, segment, other) is :sharing
}

pub fn Pair.contact(self, point: Vec, segment: Segment, other: Segment) -> Contact {
  contact_at(point, @shape, segment.index, @other, other.index, @precision)
}

// Whether the other stroke makes a real loop between one of its positions and a meeting. This goes
// by the pen of the one that's trimmed, so that a thinner copy's trembles don't stop it.
pub fn Pair.closes_loop(self, meeting: Meeting, from: F64) -> Bool {
  if meeting.own_pass is some(pass) and pass.start <= from <= pass.end { return false }
  span = Span { start: min(from, meeting.other_position), end: max(from, meeting.other_position) }
  @other.length_of(span) > 2.0 * @pen_width and @outgrows_pen(span)
}

// Whether the size of a span of the other stroke is more than this one's greatest width.
pub fn Pair.outgrows_pen(self, span: Span) -> Bool { not @other.fits_within(span, @pen_width) }
