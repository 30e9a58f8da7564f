fn spans(ends: [(F64, F64)]) -> List<Span> { ends.map(((start, end)) => Span { start, end }) }

test "touches that meet leave nothing between them" {
  touches = spans([(1.5, 2.0), (2.0, 2.5), (8.0, 9.0)])
  parts = split(spans([(0.0, 9.0)]), touches, (touch, _) => touch)
  expect parts == Split { kept: spans([(0.0, 1.5), (2.5, 8.0)]), lost: touches }
}

test "one touch can reach several spans" {
  parts =
    split(spans([(0.0, 2.0), (3.0, 4.0), (5.0, 7.0)]), spans([(1.0, 6.0)]), (touch, _) => touch)
  expect parts.kept == spans([(0.0, 1.0), (6.0, 7.0)])
  expect parts.lost == spans([(1.0, 2.0), (3.0, 4.0), (5.0, 6.0)])
}

test "touching what's already gone changes nothing" {
  left = spans([(0.0, 2.0), (5.0, 7.0)])
  expect split(left, spans([(2.0, 5.0)]), (_, all) => all) == Split { kept: left, lost: [] }
}

test "a widened touch is lost only once" {
  parts = split(spans([(0.0, 9.0)]), spans([(1.0, 2.0), (4.0, 5.0)]), (_, all) => all)
  expect parts == Split { kept: [], lost: spans([(0.0, 9.0)]) }
}

test "spans are joined across just the gaps that pass the test" {
  apart = spans([(0.0, 1.0), (1.0, 2.0), (2.5, 3.0), (5.0, 6.0), (6.5, 7.0)])
  expect joined(apart, gap => gap.end - gap.start <= 0.5) == spans([(0.0, 3.0), (5.0, 7.0)])
  expect joined(apart, _ => false) == apart and joined([], _ => true) == []
}
