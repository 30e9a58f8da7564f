// Random pages, gestures and edits. Each stroke that's drawn has a row to itself, which tells it
// from the others that have its id.
import eraser { Eraser, Erasure, Mode, NoData, Point, erase }
import random { Rng }
import ./drawing { Line, line, reloaded }

pub fn bar(id: Int, row: Int) -> Line {
  line("{id}", [(0.0, 20.0 * F64(row)), (100.0, 20.0 * F64(row))])
}

pub fn row_of(stroke: Line) -> F64 { stroke.points()[0].y }

// With few ids to choose from, many strokes share one, as the pieces of a stroke do.
pub fn drawn_page(edit rng: Rng) -> List<Line> {
  ids = 1 + rng.below(12)
  List.filled_by(1 + rng.below(7), row => bar(rng.below(ids), row))
}

// Taps some of the rows, and goes around the others.
pub fn gesture(edit rng: Rng, page: [Line]) -> Erasure<Text, NoData> {
  var path = List<(F64, F64)>()
  for _ in 0..1 + rng.below(3) {
    (x, y) = (20.0 * F64(rng.below(6)), 20.0 * F64(rng.below(7)))
    path.extend([(-50.0, y + 10.0), (x, y + 10.0), (x, y), (x, y + 10.0), (-50.0, y + 10.0)])
  }

  mode: Mode = if rng.chance(0.6) { :whole } else { :cut }
  erase(page, Eraser { mode, radius: 2.0 }, path)
}

type Edit = reload | lock | shift | swap | restack | replace | restore | delete

// Makes one edit. The strokes that it restores come from another version of the page.
pub fn edit_page(edit rng: Rng, edit page: List<Line>, other_version: [Line]) {
  if page.is_empty() { return }
  (at, to) = (rng.below(page.size), rng.below(page.size))
  stroke = page[at]
  match Edit.all[rng.below(Edit.all.size)] {
    :reload => page = reloaded(page)
    :lock => page[at].is_locked = true
    :shift => page[at] =
      Line.new(stroke.id, stroke.points().map(point => Point { ..point, x: point.x + 1.0 }))
    :swap => page.swap(at, to)
    :restack => page.insert(to, page.remove(at))
    :replace => {
      _ = page.remove(at)
      page.insert(to, bar(rng.below(12), 7 + rng.below(99)))
    }
    :restore => page[at] = rng.choice(other_version) else stroke
    :delete => _ = page.remove(at)
  }
}

pub fn expect_no_doubled_ink(page: [Line]) {
  for index, a in page {
    for b in page[..index].filter(other => row_of(other) == row_of(a)) {
      expect not a.bounds().overlaps(b.bounds())
    }
  }
}
