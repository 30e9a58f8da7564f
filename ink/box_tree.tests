fn square(x: u8, y: u8, size: u8) -> Rect {
  Rect { min_x: F64(x), min_y: F64(y), max_x: F64(x) + F64(size), max_y: F64(y) + F64(size) }
}

test "a tree finds what a plain search does" (squares: List<(u8, u8, u8)>, x: u8, y: u8, size: u8) {
  boxes = squares.map(((left, top, side)) => square(left, top, side))
  area = square(x, y, size)
  var expected = List<Int>()
  for index, box in boxes {
    if box.overlaps(area) { expected.push(index) }
  }

  expect BoxTree.in_order(boxes).find(box => box.overlaps(area)) == expected
  expect BoxTree.by_place(boxes).find(box => box.overlaps(area)) == expected
}

test "a search of boxes that came in no useful order looks at few of them" {
  boxes = List.filled_by(10_000, n => square(u8(n * 7919 % 100), u8(n * 7919 % 10_000 / 100), 0))
  var looked_at = 0
  found = BoxTree.by_place(boxes).find(box => {
    looked_at += 1
    box.overlaps(square(50, 50, 1))
  })

  expect found.size == 4 and looked_at < 200
}
