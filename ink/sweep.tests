import vectors { vec2 }

fn disc(x: F64, y: F64, radius: F64) -> Disc { Disc { center: vec2(x, y), radius } }

fn sweep(x1: F64, y1: F64, x2: F64, y2: F64, radius: F64) -> Sweep {
  Sweep { start: vec2(x1, y1), end: vec2(x2, y2), radius }
}

fn is_near(span: Span?, start: F64, end: F64) -> Bool {
  span is some(found) and found.start.is_near(start, 1e-12) and found.end.is_near(end, 1e-12)
}

test "a sweep across a segment touches as far as both radii reach" {
  across = sweep(50.0, -1000.0, 50.0, 1000.0, radius: 4.0)
  expect is_near(across.touched_part(disc(0.0, 0.0, 1.0), disc(100.0, 0.0, 1.0)), 0.45, 0.55)
}

test "an eraser that stands still is a circle" {
  tap = sweep(50.0, 3.0, 50.0, 3.0, radius: 4.0)
  expect is_near(tap.touched_part(disc(0.0, 0.0, 1.0), disc(100.0, 0.0, 1.0)), 0.46, 0.54)
}

test "a sweep alongside a segment has round ends" {
  beside = sweep(20.0, 3.0, 60.0, 3.0, radius: 4.0)
  expect is_near(beside.touched_part(disc(0.0, 0.0, 1.0), disc(100.0, 0.0, 1.0)), 0.16, 0.64)
}

test "a taper is touched only where it's wide enough" {
  beside = sweep(-50.0, 6.0, 150.0, 6.0, radius: 1.0)
  expect is_near(beside.touched_part(disc(0.0, 0.0, 0.0), disc(100.0, 0.0, 10.0)), 0.5, 1.0)

  // This nib swells without moving.
  expect is_near(beside.touched_part(disc(0.0, 0.0, 10.0), disc(0.0, 0.0, 0.0)), 0.0, 0.5)
}

test "a segment that's far shorter than it's wide is touched just as exactly" {
  across = sweep(21.25, -1000.0, 21.25, 1000.0, radius: 1.0)
  expect is_near(across.touched_part(disc(0.0, 0.0, 20.0), disc(0.5, 0.0, 20.0)), 0.5, 1.0)
}

test "resting against the ink isn't touching it" {
  resting = each(sweep(50.0, 5.0, 50.0, 5.0, 4.0), sweep(-9.0, 5.0, 200.0, 5.0, 4.0))
  expect resting.touched_part(disc(0.0, 0.0, 1.0), disc(100.0, 0.0, 1.0)) is none
  expect resting.touched_part(disc(0.0, 0.0, 1.001), disc(100.0, 0.0, 1.001)) is not none
}

test "a dot is touched whole or not at all" {
  dot = Shape.new([disc(0.0, 0.0, 1.0)])
  expect sweep(-9.0, 1.9, 9.0, 1.9, radius: 1.0).touches(dot) == [Span { start: 0.0, end: 1.0 }]
  expect sweep(1.5, 1.5, 9.0, 1.5, radius: 1.0).touches(dot) == []
}

test "a stroke that comes back is touched twice" {
  hairpin =
    Shape.new([disc(0.0, 0.0, 0.0), disc(8.0, 0.0, 0.0), disc(8.0, 9.0, 0.0), disc(0.0, 9.0, 0.0)])
  expect sweep(2.0, -9.0, 2.0, 20.0, radius: 1.0).touches(hairpin)
    == [Span { start: 0.125, end: 0.375 }, Span { start: 2.625, end: 2.875 }]
}

test "a diagonal swipe passes over the boxes to either side of it" {
  diagonal = each(sweep(0.0, 0.0, 100.0, 100.0, 2.0), sweep(100.0, 100.0, 0.0, 0.0, 2.0))
  expect diagonal.may_reach(disc(52.0, 48.0, 1.0).bounds())
  expect not diagonal.may_reach(disc(60.0, 40.0, 1.0).bounds())
  expect not diagonal.may_reach(disc(40.0, 60.0, 1.0).bounds())
  expect not diagonal.may_reach(disc(110.0, 110.0, 1.0).bounds())
}
