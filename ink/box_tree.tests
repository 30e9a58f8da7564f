import random { Rng }

// Whole numbers make many boxes share an edge or a corner.
fn any_box(edit rng: Rng) -> Rect {
  (min_x, min_y) = (F64(rng.below(100) - 50), F64(rng.below(100) - 50))
  size = if rng.chance(0.1) { 100 } else { 4 }
  Rect { min_x, min_y, max_x: min_x + F64(rng.below(size)), max_y: min_y + F64(rng.below(size)) }
}

test "a tree finds the same boxes as a look at each one" (seed: Int) {
  var rng = random.new(seed)
  boxes = List.filled_by(rng.below(300), _ => any_box(edit rng))
  area = any_box(edit rng)
  wanted = List.filled_by(boxes.size, index => index).filter(index => boxes[index].overlaps(area))
  for tree in [BoxTree.by_place(boxes), BoxTree.in_order(boxes)] {
    expect tree.find(box => box.overlaps(area)) == wanted
  }
}

test "boxes that are all at one spot are all found" {
  spot = Rect { min_x: 1.0, min_y: 1.0, max_x: 1.0, max_y: 1.0 }
  expect BoxTree.by_place([spot, spot, spot]).find(box => box.overlaps(spot)) == [0, 1, 2]
}

test "a search of a shuffled page looks at few of its boxes" {
  var rng = random.new(1)
  var boxes = List.filled_by(10_000, index => {
    (min_x, min_y) = (F64(index % 100) + 5000.0, F64(index / 100) - 7000.0)
    Rect { min_x, min_y, max_x: min_x + 0.5, max_y: min_y + 0.5 }
  })

  rng.shuffle(edit boxes)
  tree = BoxTree.by_place(boxes)
  for index, area in boxes[..100] {
    var looks = 0
    found = tree.find(box => {
      looks += 1
      box.overlaps(area)
    })

    expect found == [index] and looks < 200
  }
}
