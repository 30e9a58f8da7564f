const square = Rect { min_x: 0.0, min_y: 0.0, max_x: 2.0, max_y: 2.0 }
const to_the_right = Rect { min_x: 3.0, min_y: -1.0, max_x: 4.0, max_y: 1.0 }

expect square.union(to_the_right) == Rect { min_x: 0.0, min_y: -1.0, max_x: 4.0, max_y: 2.0 }
expect not square.overlaps(to_the_right) and not to_the_right.overlaps(square)
expect square.grown(1.0).overlaps(to_the_right) and to_the_right.overlaps(square.grown(1.0))
