// The erasers that most tests use, and short ways to see what a trim leaves.
import eraser { Eraser, erase }
import ./drawing { Line, described }

pub const whole = Eraser { mode: :whole, radius: 2.0 }
pub const cut = Eraser { mode: :cut, radius: 2.0 }
pub const trim = Eraser { mode: :trim, radius: 2.0 }
pub const wide_cut = Eraser { mode: :cut, radius: 4.0 }

// Describes what's left of a page after a trim by a tap.
pub fn tapped(page: [Line], x: F64, y: F64) -> Text {
  described(erase(page, trim, [(x, y)]).strokes)
}

// Describes what's left of the first stroke after a trim along a path.
pub fn left(page: [Line], path: [(F64, F64)], tool: Eraser = trim) -> Text {
  described(erase(page, tool, path).strokes.filter(piece => piece.id == page[0].id))
}
