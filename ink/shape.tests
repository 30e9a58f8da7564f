test "a span's size takes in just the points inside it, wherever they are on a long stroke" {
  for stray in 0..130 {
    shape = Shape.new(List.filled_by(130, index => {
      Disc { center: if index == stray { vec2(3.0, 4.0) } else { vec2(0.0, 0.0) }, radius: 9.0 }
    }))

    for start in [0, 1, 30, 31, 32, 33, 64] {
      for end in start..130 {
        span = Span { start: F64(start), end: F64(end) }
        expect shape.fits_within(span, 5.0)
        expect shape.fits_within(span, 4.99) == (start == end or not (start <= stray <= end))
      }
    }
  }
}
