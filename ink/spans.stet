// Works out which stretches of a stroke are left after more of it is touched.
import ./shape { Span }

pub data Split { kept: List<Span>, lost: List<Span> }

// Takes the touches out of the spans. Both lists are in order, with no overlaps.
//
// `widen` is given a touch and the unbroken stretch that it lies in, and returns the part of that
// stretch to remove, which has to include the touch.
pub fn split(spans: [Span], touches: [Span], widen: fn(Span, Span) -> Span) -> Split {
  var kept = List<Span>(), lost = List<Span>(), next = 0
  for span in spans {
    var rest = span
    while rest.start < rest.end and touches.get(next) is some(touch) and touch.start < rest.end {
      if touch.end > rest.start {
        inside = Span { start: max(touch.start, rest.start), end: min(touch.end, rest.end) }
        gone = widen(inside, rest)
        if rest.start < gone.start { kept.push(Span { start: rest.start, end: gone.start }) }
        lost.push(gone)
        rest.start = gone.end
      }

      // A touch that runs past this span may reach the next one too.
      if touch.end <= span.end { next += 1 } else { break }
    }

    if rest.start < rest.end { kept.push(rest) }
  }

  Split { kept, lost }
}

// Moves some of the spans that were kept to those that were lost.
pub fn Split.drop_where(edit self, is_dropped: fn(Span) -> Bool) {
  @lost.append(@kept.filter(is_dropped))
  @kept.retain(span => not is_dropped(span))
}
