fn square(x: u8, y: u8, size: u8) -> Rect {
  Rect { min_x: F64(x), min_y: F64(y), max_x: F64(x) + F64(size), max_y: F64(y) + F64(size) }
}

test "a tree finds what a plain search does" (squares: List<(u8, u8, u8)>, x: u8, y: u8, size: u8) {
  boxes = squares.map(((left, top, side)) => square(left, top, side))
  area = square(x, y, size)
  var expected = List<Int>()
  for index, box in boxes {
    if box.overlaps(area) { expected.push(index) }
  }

  expect BoxTree.new(boxes).find(box => box.overlaps(area)) == expected
}
