// Checks that the search's tricks change no answer, by giving the rules every candidate instead.
import random { Rng }
import vectors { vec2 }
import ./shape { Disc }

fn coordinate(edit rng: Rng, is_on_grid: Bool) -> F64 {
  if is_on_grid { F64(2 * rng.below(5)) } else { 8.0 * rng.float() }
}

// A short walk, whose pen may pause for longer than a block of segments.
fn walk(edit rng: Rng, is_on_grid: Bool) -> List<Disc> {
  var discs = List<Disc>()
  radius = [0.0, 0.2, 1.0][rng.below(3)]
  for _ in 0..rng.between(1, 6) {
    (x, y) = (coordinate(edit rng, is_on_grid), coordinate(edit rng, is_on_grid))
    side = 2.0 * radius * rng.float()
    discs.push(Disc { center: vec2(x, y), radius })
    for _ in 0..if discs.size < 30 and rng.chance(0.2) { rng.below(80) } else { 0 } {
      (across, down) = (rng.float(), rng.float())
      offset = if is_on_grid { vec2(across.round(), down.round()) } else { vec2(across, down) }
      discs.push(Disc { center: vec2(x, y) + offset * side, radius: radius * (0.5 + across) })
    }
  }

  discs
}

fn plain_crossings_on(pair: Pair, segment: Segment) -> List<Meeting> {
  others = List.filled_by(pair.other.segment_count(), index => Segment.of(pair.other, index))
  rests = pair.other.ends().filter_map(index => {
    var end = pair.end_at(index)
    pair.rest_of(segment, edit end)
  })

  meetings = rests + others.filter_map(other => pair.intersection_of(segment, other))
  in_line = others.filter(other => pair.is_in_line(segment, other))
  meetings.filter(meeting => {
    not in_line.any(other => pair.is_in_shared_stretch(meeting, segment, other))
  })
}

type Other = itself | retracing | pasted | reversed | unrelated

test "the search finds just the meetings that the rules give" (
  seed: Int,
  is_on_grid: Bool,
  other: Other,
) {
  var rng = random.new(seed)
  out = walk(edit rng, is_on_grid)
  discs = if other is :retracing { out + out.reversed() } else { out }
  other_discs = match other {
    :itself | :retracing | :pasted => discs
    :reversed => discs.reversed()
    :unrelated => walk(edit rng, is_on_grid)
  }

  shape = Frozen.of(Shape.new(discs))
  pair = Pair.new(shape, Frozen.of(Shape.new(other_discs)), other is :itself | :retracing)
  var search = Search.new(pair)
  for index in 0..shape.segment_count() {
    // A trim never asks about a segment that has no length.
    segment = Segment.of(shape, index)
    if segment.start == segment.end { continue }
    expect search.crossings_on(segment, meeting_area(shape, index))
      == plain_crossings_on(pair, segment)
  }
}
