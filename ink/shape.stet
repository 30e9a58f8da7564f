// The ground that a stroke's ink covers, apart from its pressure and other data.
//
// The ink is what a round nib leaves as it moves in a straight line from each point to the next,
// growing or shrinking evenly on the way.
import vectors { Vec2 }
import ./rect { Rect }

pub type Vec = Vec2<F64>

// The ink at one spot on a stroke.
pub data Disc { center: Vec, radius: F64 }

pub fn Disc.bounds(self) -> Rect {
  Rect { min_x: @center.x, min_y: @center.y, max_x: @center.x, max_y: @center.y }.grown(@radius)
}

pub type Shape { discs: List<Disc>, pub readonly bounds: Rect }

pub fn Shape.new(take discs: List<Disc>) -> Shape {
  require not discs.is_empty()

  var bounds = discs[0].bounds()
  for disc in discs { bounds = bounds.union(disc.bounds()) }
  Shape { discs, bounds }
}
