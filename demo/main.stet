// Prints an SVG picture of one swipe across a small drawing, in each mode and then undone.
import eraser { Eraser, Gesture, Mode, NoData, Point, Rect, Stroke }
import markup
import math { tau }

// A stroke's id can be anything. Here it's a color, so each piece shows where it came from.
type Ink = Stroke<Text, NoData>

const swipe: List<(F64, F64)> = [(105.0, 45.0), (150.0, 195.0)]
const radius = 8.0

// Samples a curve as a pen would, pressing hardest in the middle.
fn pen_stroke(color: Str, curve: fn(F64) -> (F64, F64)) -> Ink {
  Ink.new(color, List.filled_by(121, step => {
    t = F64(step) / 120.0
    (x, y) = curve(t)
    pressure = 0.3 + 2.8 * t * (1.0 - t)
    Point { x, y, width: 5.0 * pressure, pressure, data: NoData {} }
  }))
}

fn drawing() -> List<Ink> {
  var ruled_line = pen_stroke("#b8b8b8", t => (20.0 + 260.0 * t, 180.0))
  ruled_line.is_locked = true
  [
    ruled_line,
    pen_stroke("#2a9d8f", t => (60.0 - 15.0 * t, 110.0 + 90.0 * t)),
    pen_stroke("#2a9d8f", t => (215.0 + 20.0 * t, 110.0 + 90.0 * t)),
    pen_stroke("#e76f51", t => (20.0 + 260.0 * t, 140.0 + 12.0 * (2.0 * tau * t).sin())),
    pen_stroke("#264653", t => {
      angle = 4.0 * tau * t
      (25.0 + 250.0 * t + 26.0 * angle.sin(), 75.0 + 24.0 * angle.cos())
    }),
  ]
}

fn main() {
  var strokes = drawing(), panels = List<Html>()
  for index, mode in Mode.all {
    var gesture = Gesture<Text, NoData>.new(strokes, Eraser { mode, radius })

    // An app would redraw the area that each move returns, from `gesture.strokes_in(area)`.
    for (x, y) in swipe { _ = gesture.move_to(x, y) }

    change = gesture.finish().change
    change.apply(edit strokes)
    panels.push(panel(index, mode.name, strokes, change.redraw))
    change.undo(edit strokes)
  }

  panels.push(panel(Mode.all.size, "undone", strokes, none))
  picture: Html = """
    <svg xmlns="http://www.w3.org/2000/svg" width="900" height="660" viewBox="0 0 600 440">
    <rect width="600" height="440" fill="white"/>{panels}
    </svg>
    """

  Console.print(picture.text())
}

// Draws the swipe, the strokes, and a dashed outline of the area to redraw.
fn panel(index: Int, title: Str, strokes: [Ink], redraw: Rect?) -> Html {
  var parts: List<Html> = [line("#fde2e4", swipe[0], swipe[1], 2.0 * radius)]
  for stroke in strokes {
    points = stroke.points()
    for at, point in points {
      previous = points[max(at - 1, 0)]
      parts.push(line(stroke.id, (previous.x, previous.y), (point.x, point.y), point.width))
    }
  }

  if redraw is some(area) {
    parts.push("""
      <rect x="{area.min_x}" y="{area.min_y}" width="{area.max_x - area.min_x}"
        height="{area.max_y - area.min_y}" fill="none" stroke="gray" stroke-dasharray="3 3"/>
      """)
  }

  """
    <g transform="translate({index % 2 * 300} {index / 2 * 220})">
    <text x="20" y="28" font-family="sans-serif" font-size="14">{title}</text>{parts}
    </g>
    """
}

fn line(color: Str, start: (F64, F64), end: (F64, F64), width: F64) -> Html {
  """
    <path d="M {start.0} {start.1} L {end.0} {end.1}" stroke="{color}" stroke-width="{width}"
      stroke-linecap="round"/>
    """
}
