// The ground that a stroke's ink covers, apart from its pressure and other data.
//
// The ink is what a round nib leaves as it moves in a straight line from each point to the next,
// growing or shrinking evenly on the way. The nib's center follows the stroke's *center line*.
import vectors { vec2 }
import ./box_tree { BoxTree }
import ./rect { Rect, diagonal, edges_passed, spot }
import ./spans { Span, locate }
import ./vec { Vec }

// A *run* is this many segments, which share a box in a shape's `ink_tree`.
const run_length = 8

// A *block* is this many segments, which share a box in its `center_line_tree`.
const block_length = 32

// A stroke has two ends, and each may have a cap that counts as an end too.
pub const most_ends = 4

// The ink at one spot on a stroke.
pub data Disc { center: Vec, radius: F64 }

pub fn Disc.bounds(self) -> Rect { spot(@center).grown(@radius) }

fn Disc.hides(self, other: Disc) -> Bool {
  @radius > other.radius and (other.center - @center).length() <= @radius - other.radius
}

// Returns the disc that's the fraction t of the way to the next.
pub fn Disc.mix(self, next: Disc, t: F64) -> Disc {
  Disc { center: @center.mix(next.center, t), radius: @radius + (next.radius - @radius) * t }
}

pub type Shape {
  discs: List<Disc>,
  // The length of the center line up to each disc.
  distances: List<F64>,
  // The bounds of each run's ink, to find what an eraser or an end may touch.
  ink_tree: BoxTree,
  // The bounds of each full block's center line, to find what another center line may meet, and to
  // measure or skip a long pause quickly. A short stroke has no full block.
  center_line_tree: BoxTree,
  pub readonly bounds: Rect,
  pub readonly greatest_radius: F64,
  // Only the first `end_count` are used. A List would cost each stroke another allocation.
  end_indexes: [Int; most_ends],
  end_count: Size,
}
  claim not @discs.is_empty()

pub fn Shape.new(take discs: List<Disc>) -> Shape {
  require not discs.is_empty()

  var bounds = discs[0].bounds(), greatest_radius = 0.0
  var distances = List<F64>(), distance = 0.0, previous = discs[0].center
  for disc in discs {
    bounds = bounds.union(disc.bounds())
    greatest_radius = max(greatest_radius, disc.radius)
    distance += (disc.center - previous).length()
    distances.push(distance)
    previous = disc.center
  }

  ink_tree = BoxTree.in_order(ink_boxes(discs))
  center_line_tree = BoxTree.in_order(center_line_boxes(discs))
  (end_indexes, end_count) = find_ends(discs, greatest_radius)
  Shape {
    discs,
    distances,
    ink_tree,
    center_line_tree,
    bounds,
    greatest_radius,
    end_indexes,
    end_count,
  }
}

// Returns the indexes of the ends and their caps, and how many there are, since most ends are their
// own caps.
fn find_ends(discs: [Disc], greatest_radius: F64) -> ([Int; most_ends], Size) {
  last = discs.size - 1
  first_cap = cap_index(discs, 0, 1, greatest_radius)
  last_cap = cap_index(discs, last, -1, greatest_radius)
  var indexes = [0; most_ends], count: Size = 1
  for index in [first_cap, last_cap, last] {
    if index == indexes[count - 1] { continue }
    indexes[count] = index
    count += 1
  }

  (indexes, count)
}

// Steps inward from one end, and returns the index of the disc that shows there. A pen thins as
// it's lifted, so its last few discs are often hidden under an earlier one.
fn cap_index(discs: [Disc], end: Int, step: Int, greatest_radius: F64) -> Int {
  var cap = end, index = end + step
  while discs.get(index) is some(disc) {
    if (disc.center - discs[end].center).length() > 2.0 * greatest_radius { break }
    if disc.hides(discs[cap]) { cap = index }
    index += step
  }

  cap
}

fn ink_boxes(discs: [Disc]) -> List<Rect> {
  var boxes = List<Rect>()
  for start in 0..max(discs.size - 1, 1) by run_length {
    var box = discs[start].bounds()
    for disc in discs[start..].first_items(run_length + 1) { box = box.union(disc.bounds()) }
    boxes.push(box)
  }

  boxes
}

fn center_line_boxes(discs: [Disc]) -> List<Rect> {
  List.filled_by(max(discs.size - 1, 0) / block_length, block => {
    start = block * block_length
    with_centers(spot(discs[start].center), discs[start..=start + block_length])
  })
}

// Returns the indexes of the segments whose ink may be in some region, in order. `may_reach` has to
// be true of every rectangle that overlaps the region.
pub fn Shape.segments_by_ink(self, may_reach: fn(Rect) -> Bool) -> List<Int> {
  claim every index in result { index < @segment_count() }

  var indexes = List<Int>()
  for run in @ink_tree.find(may_reach) {
    start = run * run_length
    for index in start..min(start + run_length, @segment_count()) { indexes.push(index) }
  }

  indexes
}

// Returns the indexes of the segments whose center line's bounds overlap an area, in order. It may
// leave out any stretch that isn't wanted, given the bounds of its center line.
pub fn Shape.segments_by_center_line(
  self,
  area: Rect,
  is_wanted: fn(Rect, Span) -> Bool,
) -> List<Int> {
  blocks = @center_line_tree.find_among((box, first, last) => {
    stretch = Span { start: F64(first * block_length), end: F64((last + 1) * block_length) }
    box.overlaps(area) and is_wanted(box, stretch)
  })

  var indexes = List<Int>()
  for block in blocks {
    @add_block_by_center_line(area, block * block_length, edit indexes)
  }

  @add_block_by_center_line(area, (@discs.size - 1) / block_length * block_length, edit indexes)
  indexes
}

// Does that for one block, which may be the part that's left after the full ones.
fn Shape.add_block_by_center_line(self, area: Rect, start: Int, edit indexes: List<Int>) {
  discs = @discs[start..].first_items(block_length + 1)
  var before = edges_passed(discs[0].center, area)
  for at in 1..discs.size {
    after = edges_passed(discs[at].center, area)
    if (before & after) == 0 { indexes.push(start + at - 1) }
    before = after
  }
}

// Returns the indexes of the first and last discs, and of the cap that shows at each of those ends.
pub fn Shape.ends(self) -> [Int] { @end_indexes[..@end_count] }

// A dot counts as one segment, from its only point to itself.
pub fn Shape.segment_count(self) -> Int { max(@discs.size - 1, 1) }

pub fn Shape.segment(self, index: Int) -> (Disc, Disc) {
  (@discs[index], @discs[min(index + 1, @discs.size - 1)])
}

// Returns the ends of a segment's center line.
pub fn Shape.line(self, index: Int) -> (Vec, Vec) {
  (first, second) = @segment(index)
  (first.center, second.center)
}

pub fn Shape.line_bounds(self, index: Int) -> Rect {
  (first, second) = @segment(index)
  with_centers(spot(first.center), [second])
}

pub fn Shape.disc(self, index: Int) -> Disc { @discs[index] }

pub fn Shape.center(self, index: Int) -> Vec { @discs[index].center }

// Steps along the centers from an index, and returns that of the first which is further than a
// distance from a point.
pub fn Shape.first_beyond(self, start: Int, step: Int, point: Vec, distance: F64) -> Int? {
  var index = start
  while @discs.get(index) is some(disc) {
    if (disc.center - point).length() > distance { return index }
    index += step
  }

  none
}

// Returns the span from one end of the stroke to the other.
pub fn Shape.extent(self) -> Span { Span { start: 0.0, end: F64(@segment_count()) } }

// Returns the smallest rectangle that holds a span's ink.
pub fn Shape.bounds_of(self, span: Span) -> Rect {
  claim result.holds(@disc_at(span.start).bounds()) and result.holds(@disc_at(span.end).bounds())
  claim every index in span.inner_points().0..span.inner_points().1 {
    result.holds(@discs[index].bounds())
  }

  var bounds = @disc_at(span.start).bounds().union(@disc_at(span.end).bounds())
  (first, after) = span.inner_points()
  for index in first..after { bounds = bounds.union(@discs[index].bounds()) }
  bounds
}

// Whether a span's *size* is no more than a limit. That's the diagonal of the smallest upright
// rectangle that holds its center line, so it doesn't grow as a pen trembles on one spot.
pub fn Shape.fits_within(self, span: Span, limit: F64) -> Bool {
  var box = spot(@disc_at(span.start).center).union(spot(@disc_at(span.end).center))
  if diagonal(box) > limit { return false }

  (first, after) = span.inner_points()
  (first_block, after_block) = (first.ceil_div(block_length), (after - 1) / block_length)
  if first_block < after_block
      and @center_line_tree.bounds_of(first_block, after_block) is some(middle) {
    box = with_centers(box.union(middle), @discs[first..first_block * block_length])
    box = with_centers(box, @discs[after_block * block_length..after])
  } else if first < after {
    box = with_centers(box, @discs[first..after])
  }

  diagonal(box) <= limit
}

// Makes a box large enough to hold the centers of some discs. `union` takes much longer, since it
// has to allow for a NaN.
fn with_centers(box: Rect, discs: [Disc]) -> Rect {
  var bounds = box
  for disc in discs {
    if disc.center.x < bounds.min_x { bounds.min_x = disc.center.x }
    if disc.center.y < bounds.min_y { bounds.min_y = disc.center.y }
    if disc.center.x > bounds.max_x { bounds.max_x = disc.center.x }
    if disc.center.y > bounds.max_y { bounds.max_y = disc.center.y }
  }

  bounds
}

// Returns the length of a span's center line.
pub fn Shape.length_of(self, span: Span) -> F64 {
  @distance_at(span.end) - @distance_at(span.start)
}

fn Shape.distance_at(self, position: F64) -> F64 {
  (index, t) = locate(position)
  if index >= @distances.size - 1 { return @distances[@distances.size - 1] }
  @distances[index] + (@distances[index + 1] - @distances[index]) * t
}

pub fn Shape.disc_at(self, position: F64) -> Disc {
  (index, t) = locate(position)
  if t == 0.0 { return @discs[min(index, @discs.size - 1)] }
  (first, second) = @segment(index)
  first.mix(second, t)
}
