// Compares trims with a model that needs no geometry. Thin strokes walk on a small lattice, in
// eight directions, so they often touch, share stretches and retrace themselves.
import eraser { Eraser, Point, erase }
import random { Rng }
import ../scenes { Place, Traced, stretches }

// The directions go around in order, so the opposite of each is four further on.
const steps = [(1, 0), (1, 1), (0, 1), (-1, 1), (-1, 0), (-1, -1), (0, -1), (1, -1)]

// A stroke's visit to a node, and the directions that it leads in. At an end, those are the same.
data Visit { x: Int, y: Int, back: Int, ahead: Int, is_end: Bool = false }

// It only turns at even nodes, so that diagonals meet at nodes too.
fn walk(edit rng: Rng) -> List<Visit> {
  var x = 2 * rng.below(4), y = 2 * rng.below(4), way = rng.below(8)
  var visits: List<Visit> = [Visit { x, y, back: way, ahead: way, is_end: true }]
  length = 2 * rng.between(1, 14)
  for count in 1..=length {
    x += steps[way].0
    y += steps[way].1
    back = (way + 4) % 8
    if count % 2 == 0 {
      if rng.chance(0.5) { way = rng.below(8) }
      if not (0 <= x <= 6 and 0 <= y <= 6) { way = back }
    }

    is_end = count == length
    visits.push(Visit { x, y, back, ahead: if is_end { back } else { way }, is_end })
  }

  visits
}

fn Visit.leads(self, way: Int) -> Bool { @back == way or @ahead == way }

fn Visit.is_stopped_by(self, other: Visit) -> Bool {
  if @x != other.x or @y != other.y { return false }
  shared = [other.back, other.ahead].count(way => @leads(way))
  if shared == 2 and other.leads(@back) and other.leads(@ahead) { return false }
  if other.is_end { return true }

  // To turn back along a straight line isn't to part from it.
  if shared > 0 {
    return [@ahead, other.back, other.ahead].any(way => way % 4 != @back % 4)
  }

  [other.back, other.ahead].count(way => min(@back, @ahead) < way < max(@back, @ahead)) == 1
}

// Returns the stretches that a tap at the middle of an edge leaves, as counts of steps.
fn left_of(visits: [Visit], page: [List<Visit>], twice_tap: (Int, Int)) -> List<(F64, F64)> {
  var left = List<(F64, F64)>(), start = 0, is_tapped = false, was_kept = false
  for at in 1..visits.size {
    (before, visit) = (visits[at - 1], visits[at])
    if (before.x + visit.x, before.y + visit.y) == twice_tap { is_tapped = true }
    if visit.is_end or page.any(others => others.any(other => visit.is_stopped_by(other))) {
      if not is_tapped {
        if was_kept and edit left.last() is some(last) {
          last.1 = F64(at)
        } else {
          left.push((F64(start), F64(at)))
        }
      }

      (start, was_kept, is_tapped) = (at, not is_tapped, false)
    }
  }

  left
}

// Turns the lattice, and moves it from the origin.
fn placed(x: F64, y: F64, tilt: F64, shift: F64) -> (F64, F64) {
  (shift + x * tilt.cos() - y * tilt.sin(), x * tilt.sin() + y * tilt.cos())
}

// A node may get no point if the stroke goes straight through it, and any may get two.
fn drawn(edit rng: Rng, id: Int, visits: [Visit], tilt: F64, shift: F64) -> Traced {
  var points = List<Point<Place>>()
  for at, visit in visits {
    (x, y) = placed(F64(visit.x), F64(visit.y), tilt, shift)
    is_straight = visit.ahead == (visit.back + 4) % 8
    count = if rng.chance(0.2) { rng.between(1, 2) } else { Int(not is_straight) }
    points.grow_by(count, Point { x, y, width: 0.1, data: Place { position: F64(at) } })
  }

  Traced.new(id, points)
}

test "a trim on a lattice stops just where strokes cross, end, join or part" (seed: Int) {
  var rng = random.new(seed)
  (tilt, shift) = each((0.0, 0.0), (rng.float(), 0.0), (rng.float(), 1e6))
  walks = List.filled_by(rng.between(1, 4), _ => walk(edit rng))
  page = List.filled_by(walks.size, id => drawn(edit rng, id, walks[id], tilt, shift))
  for at in 1..walks[0].size {
    (x, y) = (walks[0][at - 1].x + walks[0][at].x, walks[0][at - 1].y + walks[0][at].y)
    tap = placed(F64(x) / 2.0, F64(y) / 2.0, tilt, shift)
    pieces = erase(page, Eraser { mode: :trim, radius: 0.1 }, [tap]).strokes
    for id, visits in walks {
      found = stretches(pieces, id).map(((start, end)) => (start.round_to(6), end.round_to(6)))
      expect found == left_of(visits, walks, (x, y))
    }
  }
}
