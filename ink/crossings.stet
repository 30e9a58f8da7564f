// Finds where other ink meets a stroke, which is where trimming stops.
import ./contacts { contact_at, intersection }
import ./passes { own_pass, reach, resting_places }
import ./rect { Rect }
import ./shape { Shape, Span, locate }
import ./sweep { Sweep }

// Rounding can move a crossing by this fraction of a segment. Without an allowance, one that the
// eraser only rests against could fall just inside the touch.
const slack = 1e-9

// Widens a touch to the nearest crossing on each side, or to the end of its stretch if there's
// none. `crossings_on` returns the positions of the crossings on one segment.
//
// Searching outward costs no more than the ink that goes. Listing all of a stroke's crossings
// first would take quadratic time on a dense scribble.
pub fn trimmed(touch: Span, stretch: Span, crossings_on: fn(Int) -> List<F64>) -> Span {
  (first, after) = stretch.segments()
  var gone = stretch
  for index in reverse first..min(locate(touch.start).0 + 1, after) {
    nearest = crossings_on(index).filter(at => at <= touch.start + slack).max() else continue
    gone.start = nearest.clamp(stretch.start, touch.start)
    break
  }

  for index in max(touch.segments().1 - 1, first)..after {
    nearest = crossings_on(index).filter(at => at >= touch.end - slack).min() else continue
    gone.end = nearest.clamp(touch.end, stretch.end)
    break
  }

  gone
}

// What a search along one stroke has found out about another, or about itself. To work that out
// again for each segment of a pause would take quadratic time.
pub type Neighbor { rests: [Rest?; 4] = [none; 4] }

// Where one of a neighbor's ends rests, and the pass of its own stroke that it's a part of.
data Rest { places: Map<Int, F64>, own_pass: Span }

pub fn Neighbor.new() -> Neighbor { Neighbor {} }

// Returns the positions at which another stroke crosses one segment of this one.
pub fn Neighbor.crossings_with(edit self, shape: Shape, index: Int, other: Shape) -> List<F64> {
  @meetings(shape, index, other, _ => true).map(meeting => meeting.position)
}

// Returns the positions at which a stroke's own loops cross one of its segments.
pub fn Neighbor.loops_on(edit self, shape: Shape, index: Int) -> List<F64> {
  // Where a pen trembled, each segment meets many of the others, and to list those meetings would
  // take quadratic time. So skip any stretch that's too small to close a loop with this segment.
  segment = Span { start: F64(index), end: F64(index + 1) }
  is_large = outgrows_pen(shape, segment)
  @meetings(shape, index, shape, stretch => is_large or outgrows_pen(shape, stretch.union(segment)))
    .filter(meeting => meeting.closes_loop(shape))
    .map(meeting => meeting.position)
}

// A place where two strokes meet, as a position on each.
data Meeting {
  position: F64,
  other_position: F64,
  // If it's an end that rests here, the pass of the other stroke that the end is a part of.
  own_pass: Span? = none,
}

// Returns the places where another stroke meets one segment of this one: where their center lines
// cross, and where one of the other's ends rests on it. It may skip any stretch of the other that
// isn't wanted.
fn Neighbor.meetings(
  edit self,
  shape: Shape,
  index: Int,
  other: Shape,
  is_wanted: fn(Span) -> Bool,
) -> List<Meeting> {
  (first, second) = shape.segment(index)
  precision = max(shape.precision(), other.precision())
  line = Sweep { start: first.center, end: second.center, radius: precision }
  var found = List<Meeting>()
  for stretch in other.stretches_where((box, span) => line.may_reach(box) and is_wanted(span)) {
    (start, after) = stretch.segments()
    for other_index in start..after {
      (third, fourth) = other.segment(other_index)
      spot =
        intersection(line.start, line.end, third.center, fourth.center, precision) else continue
      if contact_at(spot.point, shape, index, other, other_index, precision) is :touching {
        continue
      }

      found.push(Meeting {
        position: F64(index) + spot.t,
        other_position: F64(other_index) + spot.u,
      })
    }
  }

  near = meeting_area(shape, index)
  for which, other_position in other.ends {
    if which > 0 and other_position == other.ends[which - 1] { continue }
    end = other.disc_at(other_position)
    if not end.bounds().overlaps(near) { continue }
    if @rests[which] is none {
      places = resting_places(shape, end)
      @rests[which] = Rest { places, own_pass: own_pass(other, other_position) }
    }

    if @rests[which] is some(rest) and rest.places.get(index) is some(t) {
      found.push(Meeting { position: F64(index) + t, other_position, own_pass: rest.own_pass })
    }
  }

  found
}

// Returns a rectangle that any stroke overlaps if it meets one segment of this one.
pub fn meeting_area(shape: Shape, index: Int) -> Rect {
  segment_bounds(shape, index).grown(reach(shape, 0.0))
}

fn segment_bounds(shape: Shape, index: Int) -> Rect {
  (first, second) = shape.segment(index)
  first.bounds().union(second.bounds())
}

// Whether a stroke's meeting with itself closes a real loop. Each segment meets its neighbors, and
// a pen that jitters makes loops too small to see.
fn Meeting.closes_loop(self, shape: Shape) -> Bool {
  if @own_pass is some(pass) and pass.start <= @position <= pass.end { return false }
  span = Span { start: min(@position, @other_position), end: max(@position, @other_position) }
  shape.length_of(span) > 4.0 * shape.greatest_radius and outgrows_pen(shape, span)
}

// Whether a span's size is more than its stroke's greatest width.
fn outgrows_pen(shape: Shape, span: Span) -> Bool {
  not shape.fits_within(span, 2.0 * shape.greatest_radius)
}
