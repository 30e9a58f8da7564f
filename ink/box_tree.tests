import random { Rng }

fn square(x: u8, y: u8, size: u8) -> Rect {
  Rect { min_x: F64(x), min_y: F64(y), max_x: F64(x) + F64(size), max_y: F64(y) + F64(size) }
}

test "a tree finds what a plain search does" (squares: List<(u8, u8, u8)>, x: u8, y: u8, size: u8) {
  boxes = squares.map(((left, top, side)) => square(left, top, side))
  area = square(x, y, size)
  var expected = List<Int>()
  for index, box in boxes {
    if box.overlaps(area) { expected.push(index) }
  }

  expect BoxTree.in_order(boxes).find(box => box.overlaps(area)) == expected
  expect BoxTree.by_place(boxes).find(box => box.overlaps(area)) == expected
}

test "a search of boxes that came in no useful order looks at few of them" {
  boxes = List.filled_by(10_000, n => square(u8(n * 7919 % 100), u8(n * 7919 % 10_000 / 100), 0))
  var looked_at = 0
  found = BoxTree.by_place(boxes).find(box => {
    looked_at += 1
    box.overlaps(square(50, 50, 1))
  })

  expect found.size == 4 and looked_at < 200
}

// Whole numbers make many boxes share an edge or a corner.
fn any_box(edit rng: Rng) -> Rect {
  (min_x, min_y) = (F64(rng.below(100) - 50), F64(rng.below(100) - 50))
  size = if rng.chance(0.1) { 100 } else { 4 }
  Rect { min_x, min_y, max_x: min_x + F64(rng.below(size)), max_y: min_y + F64(rng.below(size)) }
}

test "a tree of hundreds of boxes finds what a plain search does" (seed: Int) {
  var rng = random.new(seed)
  boxes = List.filled_by(rng.below(300), _ => any_box(edit rng))
  area = any_box(edit rng)
  wanted = List.filled_by(boxes.size, index => index).filter(index => boxes[index].overlaps(area))
  for tree in [BoxTree.by_place(boxes), BoxTree.in_order(boxes)] {
    expect tree.find(box => box.overlaps(area)) == wanted
  }
}

test "boxes that are all at one spot are all found" {
  spot = Rect { min_x: 1.0, min_y: 1.0, max_x: 1.0, max_y: 1.0 }
  expect BoxTree.by_place([spot, spot, spot]).find(box => box.overlaps(spot)) == [0, 1, 2]
}

test "a search looks at few boxes on a page that's far from the origin" {
  var rng = random.new(1)
  var boxes = List.filled_by(10_000, index => {
    (min_x, min_y) = (F64(index % 100) + 5000.0, F64(index / 100) - 7000.0)
    Rect { min_x, min_y, max_x: min_x + 0.5, max_y: min_y + 0.5 }
  })

  rng.shuffle(edit boxes)
  tree = BoxTree.by_place(boxes)
  for index, area in boxes[..100] {
    var looks = 0
    found = tree.find(box => {
      looks += 1
      box.overlaps(area)
    })

    expect found == [index] and looks < 200
  }
}

test "the bounds of a range of boxes are their union" (seed: Int) {
  var rng = random.new(seed), wanted: Rect? = none
  boxes = List.filled_by(rng.below(100), _ => any_box(edit rng))
  start = rng.below(boxes.size + 1)
  end = start + rng.below(boxes.size - start + 1)
  for box in boxes[start..end] { include(edit wanted, box) }
  expect BoxTree.in_order(boxes).bounds_of(start, end) == wanted
}
