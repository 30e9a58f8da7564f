// Every allowance that the geometry makes for rounding. Choose one by the question that you ask.
//
// | Question                                        | Allowance          | It's                   |
// |-------------------------------------------------|--------------------|------------------------|
// | Do two spots coincide, or two distances tie?    | `precision`        | a length               |
// | Does an end's ink touch a stroke's?             | `resting_margin`   | a length               |
// | Are two lines parallel?                         | `least_angle`      | an angle, in radians   |
// | Does the eraser touch ink, or leave a sliver?   | `least_overlap`    | a share of its radius  |
// | Is a crossing inside a touch, or at its edge?   | `position_slack`   | a share of a segment   |
// | Is a loop over its limit, or exactly at it?     | `loop_slack`       | a share of that limit  |
import ./shape { Shape }

// How far a few roundings can move a spot on a stroke. Lengths that differ by no more than this
// count as equal. For two strokes, use the larger of theirs.
pub fn precision(shape: Shape) -> F64 {
  box = shape.bounds
  8.0 * F64.epsilon() * max(max(-box.min_x, box.max_x), max(-box.min_y, box.max_y))
}

// How far from a stroke rounding can leave an end that was cut where it crossed. That grows with
// the stroke's size, and with its distance from the origin.
pub fn resting_margin(shape: Shape) -> F64 {
  box = shape.bounds
  1e-9 * max(box.max_x - box.min_x, box.max_y - box.min_y) + precision(shape)
}

// Lines that differ by less than this angle are parallel.
pub const least_angle = 1e-9

// An overlap of less than this share of the eraser's radius is only rounding. A cut end rests
// against the eraser's edge, and going over the same path again mustn't count as touching it.
pub const least_overlap = 1e-6

// Rounding can move a crossing by this share of a segment. Without an allowance, a crossing that
// the eraser only rests against could fall inside the touch.
pub const position_slack = 1e-9

// Rounding can change a loop's length or size by this share. Without an allowance, a loop that's
// exactly at a limit could be taken to be over it.
pub const loop_slack = 1e-9
