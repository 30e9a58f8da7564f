// Stretches of a stroke, and which of them are left after more of it is touched.

// A stretch of a stroke, between two positions. A position counts points, so 2.5 is halfway from
// the point with index 2 to the next.
pub data Span { start: F64, end: F64 }

pub spec fn Span.has(self, position: F64) -> Bool { @start <= position < @end }

// Returns the shortest span that holds both.
pub fn Span.union(self, other: Span) -> Span {
  Span { start: min(@start, other.start), end: max(@end, other.end) }
}

// Splits a position into the index of a point, and the fraction of the way from it to the next.
pub fn locate(position: F64) -> (Int, F64) {
  whole = position.floor()
  (whole.to_int() else panic("a position lies on its stroke"), position - whole)
}

// Returns the range of indexes of the segments that the span lies on.
pub fn Span.segments(self) -> (Int, Int) { (locate(@start).0, locate(@end.ceil()).0) }

// Returns the range of indexes of the points that lie strictly inside the span.
pub fn Span.inner_points(self) -> (Int, Int) {
  (first, after) = @segments()
  (first + 1, after)
}

pub data Split { kept: List<Span>, lost: List<Span> }

// Joins each span to the one before it, if the gap between them passes a test.
pub fn joined(spans: [Span], is_bridged: fn(Span) -> Bool) -> List<Span> {
  var runs = List<Span>()
  for span in spans {
    if edit runs.last() is some(run) and is_bridged(Span { start: run.end, end: span.start }) {
      run.end = span.end
    } else {
      runs.push(span)
    }
  }

  runs
}

// Takes the touches out of the spans. Both lists are in order, with no overlaps.
//
// `widen` is given a touch and the unbroken stretch that it lies in, and returns the part of that
// stretch to remove, which has to include the touch.
pub fn split(spans: [Span], touches: [Span], widen: fn(Span, Span) -> Span) -> Split {
  // No ink goes without being reported, and none appears.
  claim every at: F64 {
    has_ink(spans, at) == (has_ink(result.kept, at) or has_ink(result.lost, at))
  }

  var kept = List<Span>(), lost = List<Span>(), next = 0
  for index, span in spans {
    invariant every at: F64 {
      has_ink(spans[..index], at) == (has_ink(kept, at) or has_ink(lost, at))
    }

    var rest = span
    while rest.start < rest.end and touches.get(next) is some(touch) and touch.start < rest.end {
      invariant every at: F64 {
        has_ink(spans[..index + 1], at) == (has_ink(kept, at) or has_ink(lost, at) or rest.has(at))
      }

      if touch.end > rest.start {
        inside = Span { start: max(touch.start, rest.start), end: min(touch.end, rest.end) }
        gone = widen(inside, rest)
        if rest.start < gone.start { kept.push(Span { start: rest.start, end: gone.start }) }
        lost.push(gone)
        rest.start = gone.end
      }

      // A touch that runs past this span may reach the next one too.
      if touch.end <= span.end { next += 1 } else { break }
    }

    if rest.start < rest.end { kept.push(rest) }
  }

  Split { kept, lost }
}

// Moves some of the spans that were kept to those that were lost.
pub fn Split.drop_where(edit self, is_dropped: fn(Span) -> Bool) {
  claim every at: F64 {
    (has_ink(@kept, at) or has_ink(@lost, at)) == (has_ink(old @kept, at) or has_ink(old @lost, at))
  }

  @lost.append(@kept.filter(is_dropped))
  @kept.retain(span => not is_dropped(span))
}

pub spec fn has_ink(spans: [Span], position: F64) -> Bool {
  any span in spans { span.has(position) }
}
