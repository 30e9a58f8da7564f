import random

const view = Rect { min_x: 10.0, min_y: 10.0, max_x: 60.0, max_y: 50.0 }

fn sweep(x1: F64, y1: F64, x2: F64, y2: F64) -> Sweep {
  Sweep { start: vec2(x1, y1), end: vec2(x2, y2), radius: 2.0 }
}

fn spot(x: F64, y: F64) -> Sweep { sweep(x, y, x, y) }

test "a sweep that's inside, or runs along an edge, is kept as it is" {
  inside = each(sweep(10.1, 49.3, 33.3, 10.7), sweep(60.0, 10.0, 60.0, 50.0), spot(10.0, 50.0))
  expect part_inside(view, inside) == inside
}

test "a sweep is cut off where it leaves, and begins where it comes in" {
  expect part_inside(view, sweep(30.0, 20.0, 90.0, 40.0)) == sweep(30.0, 20.0, 60.0, 30.0)
  expect part_inside(view, sweep(20.0, 70.0, 40.0, 30.0)) == sweep(30.0, 50.0, 40.0, 30.0)
}

test "a sweep between two samples that are outside keeps its middle" {
  expect part_inside(view, sweep(0.0, 20.0, 99.0, 20.0)) == sweep(10.0, 20.0, 60.0, 20.0)
  expect part_inside(view, sweep(10.0, 99.0, 10.0, 0.0)) == sweep(10.0, 50.0, 10.0, 10.0)
  expect part_inside(view, sweep(0.0, 5.0, 70.0, 75.0)) == sweep(10.0, 15.0, 45.0, 50.0)
}

test "a sweep that stops short, or passes by, has no part inside" {
  outside = each(
    spot(60.5, 20.0),
    sweep(0.0, 20.0, 9.0, 20.0),
    sweep(61.0, 0.0, 61.0, 99.0),
    sweep(50.0, 0.0, 70.0, 19.0),
  )

  expect part_inside(view, outside) is none
}

test "a sweep that only touches a corner or an edge is one spot" {
  expect part_inside(view, sweep(53.0, 7.0, 74.0, 16.0)) == spot(60.0, 10.0)
  expect part_inside(view, sweep(60.0, 20.0, 70.0, 33.0)) == spot(60.0, 20.0)
}

test "a view with no width, or no size at all, is met at one spot" {
  slit = Rect { ..view, min_x: 30.0, max_x: 30.0 }
  expect part_inside(slit, sweep(0.1, 20.0, 77.7, 20.0)) == spot(30.0, 20.0)
  pinhole = Rect { ..slit, min_y: 20.0, max_y: 20.0 }
  expect part_inside(pinhole, sweep(23.0, 17.0, 44.0, 26.0)) == spot(30.0, 20.0)
  expect part_inside(pinhole, sweep(23.0, 17.0, 44.0, 26.000001)) is none
}

test "samples that are very far away don't blur the view's edges" {
  expect part_inside(view, sweep(-1e12, 20.0, 1e12, 20.0)) == sweep(10.0, 20.0, 60.0, 20.0)
  expect part_inside(view, sweep(-1e12, -1e12, 1e12, 1e12)) == sweep(10.0, 10.0, 50.0, 50.0)
  expect part_inside(view, sweep(-1e12, 20.0, 9.999999, 20.0)) is none

  // Both of these head for the corner (10, 10), and the second passes it by a millionth.
  expect part_inside(view, sweep(20.0 - 1e12, 1e12, 11.0, 9.0)) == spot(10.0, 10.0)
  expect part_inside(view, sweep(20.0 - 1e12, 1e12, 11.0, 8.999999)) is none
}

// On a grid this small, a sweep can only meet an edge at some 840th of its way, since each length
// up to 8 divides that. So walking it in such steps, in whole numbers, finds the exact answer.
test "the part inside is what a walk along the sweep finds" (seed: Int) {
  var rng = random.new(seed)
  for _ in 0..20 {
    (x1, y1, x2, y2) = (rng.below(9), rng.below(9), rng.below(9), rng.below(9))
    (left, top) = (rng.below(7), rng.below(7))
    (right, bottom) = (left + rng.below(4), top + rng.below(4))
    inside = List
      .filled_by(841, step => (840 * x1 + (x2 - x1) * step, 840 * y1 + (y2 - y1) * step))
      .filter(((x, y)) => 840 * left <= x <= 840 * right and 840 * top <= y <= 840 * bottom)
      .map(((x, y)) => vec2(F64(x) / 840.0, F64(y) / 840.0))

    box = Rect { min_x: F64(left), min_y: F64(top), max_x: F64(right), max_y: F64(bottom) }
    found = part_inside(box, sweep(F64(x1), F64(y1), F64(x2), F64(y2)))
    expect (found is none) == inside.is_empty()
    if found is some(part) {
      expect (part.start - inside[0]).length() < 1e-12
      expect (part.end - inside[inside.size - 1]).length() < 1e-12
    }
  }
}
