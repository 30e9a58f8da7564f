// Point data that holds a NaN isn't equal to itself, and still has to be told from other data.
import eraser { Point, PointData, Same, StaleChange, Stroke, erase }
import half { BF16, F16 }
import sorted { SortedMap, SortedSet }
import time
import ./erasers { wide_cut }

type Grip = loose | firm(F64, Int)

data Reading {
  tilt: F64 = F64.nan(),
  ms: Int = 0,
  tool: Text = "nib",
  twist: F32? = F32.nan(),
  grip: Grip = :firm(F64.nan(), 1),
  history: List<F64> = [F64.nan(), 1.0],
  axes: [F64; 2] = [F64.nan(), 1.0],
  extra: Frozen<(F64, Int)> = Frozen.of((F64.nan(), 1)),
  tags: Map<Text, Int> = Map(),
}

Reading is PointData {
  fn blend(self, _next: Reading, _t: F64) -> Reading { self }
}

fn with_data<Data: PointData>(stroke: Stroke<Int, Data>, data: Data) -> Stroke<Int, Data> {
  Stroke<Int, Data>.new(stroke.id, stroke.points().map(point => Point { ..point, data }))
}

// Cuts a stroke, rebuilds its first piece with other data, and undoes the cut.
fn undo_after_edit<Data: PointData>(data: Data, edited: Data) {
  points = [0.0, 100.0].map(x => Point { x, y: 0.0, width: 2.0, data })
  erasure = erase([Stroke<Int, Data>.new(1, points)], wide_cut, [(50.0, 0.0)])
  var strokes = erasure.strokes
  strokes[0] = with_data(strokes[0], edited)
  erasure.change.undo(edit strokes)
}

test "data that's full of NaNs can be undone" {
  expect undo_after_edit(Reading {}, Reading {}) succeeds
}

test "a NaN in a point's data doesn't hide a later edit to the rest of it" {
  edited = each(
    Reading { tilt: 0.0 },
    Reading { ms: 1 },
    Reading { tool: "tip" },
    Reading { twist: none },
    Reading { twist: 0.0 },
    Reading { grip: :loose },
    Reading { grip: :firm(F64.nan(), 2) },
    Reading { history: [F64.nan()] },
    Reading { history: [F64.nan(), 2.0] },
    Reading { axes: [F64.nan(), 2.0] },
    Reading { extra: Frozen.of((F64.nan(), 2)) },
    Reading { tags: Map.of_pairs([("layer", 1)]) },
  )

  expect undo_after_edit(Reading {}, edited) fails StaleChange {}
  expect undo_after_edit(edited, Reading {}) fails StaleChange {}
}

data Tagged<T: Same + Copy + Owned> { tilt: F64, tag: T }

Tagged<T> is PointData {
  fn blend(self, _next: Self, _t: F64) -> Self { self }
}

test "generic data is compared by its fields too" {
  data = Tagged { tilt: F64.nan(), tag: 1 }
  expect undo_after_edit(data, data) succeeds
  expect undo_after_edit(data, Tagged { ..data, tag: 2 }) fails StaleChange {}
}

type Lent { tilt: F64, ms: Int }

Lent is PointData {
  fn blend(self, _next: Lent, _t: F64) -> Lent { self }
}

Lent is Same { may read }

test "data can lend its private fields to be compared" {
  data = Lent { tilt: F64.nan(), ms: 1 }
  expect undo_after_edit(data, data) succeeds
  expect undo_after_edit(data, Lent { ..data, ms: 2 }) fails StaleChange {}

  plain = Lent { tilt: 1.0, ms: 1 }
  expect undo_after_edit(plain, plain) succeeds
  expect undo_after_edit(plain, data) fails StaleChange {}
  expect undo_after_edit(plain, Lent { ..plain, ms: 2 }) fails StaleChange {}
  expect_compared(data, Lent { ..data, ms: 2 })
}

type Careful { tilt: F64, ms: Int }

Careful is PointData {
  fn blend(self, _next: Careful, _t: F64) -> Careful { self }
}

Careful is Same {
  fn is_same(self, other: Careful) -> Bool { Same.is_same((@tilt, @ms), (other.tilt, other.ms)) }
}

test "data with private fields can say how it's compared" {
  data = Careful { tilt: F64.nan(), ms: 1 }
  expect undo_after_edit(data, data) succeeds
  expect undo_after_edit(data, Careful { ..data, ms: 2 }) fails StaleChange {}
}

test "a NaN in a Map doesn't hide a later edit to another entry" {
  data = Tagged { tilt: 0.0, tag: Map<Text, F64>.of_pairs([("twist", F64.nan()), ("ms", 1.0)]) }
  var edited = copy data
  edited.tag["ms"] = 2.0
  expect undo_after_edit(data, data) succeeds
  expect undo_after_edit(data, edited) fails StaleChange {}
}

// Puts two lists of readings in some container, and expects an undo to tell just if they differ.
fn expect_told_apart<T: Same + Copy + Owned>(a: [u8], b: [u8], holding: fn(List<F64>) -> T) {
  (data, edited) = (holding(readings(a)), holding(readings(b)))
  (before, after) = (Tagged { tilt: 0.0, tag: data }, Tagged { tilt: 0.0, tag: edited })
  if a == b {
    expect undo_after_edit(before, after) succeeds
  } else {
    expect undo_after_edit(before, after) fails StaleChange {}
  }
}

fn readings(picks: [u8]) -> List<F64> {
  picks.map(pick => if pick == 0 { F64.nan() } else { F64(pick) })
}

fn by_position(values: List<F64>) -> Map<Int, F64> {
  Map.of_pairs(List.filled_by(values.size, index => (index, values[index])))
}

fn sorted_by_position(values: List<F64>) -> SortedMap<Int, F64> {
  var map = SortedMap<Int, F64>.new()
  for index, value in values { _ = map.put(index, value) }
  map
}

test "an undo is refused just if a reading was edited, whatever holds it" (
  first: List<u8>,
  second: List<u8>,
  is_edited: Bool,
) {
  // Both have a reading that wasn't reported.
  a = first + [0]
  b = if is_edited { second + [0] } else { a }
  expect_told_apart(a, b, values => values)
  expect_told_apart(a, b, values => Box.of(values))
  expect_told_apart(a, b, values => Frozen.of(values))
  expect_told_apart(a, b, values => Deque.of(values))
  expect_told_apart(a, b, values => by_position(values))
  expect_told_apart(a, b, values => sorted_by_position(values))
  expect_told_apart(a, b, values => Map.of_pairs([(values.size, Deque.of(values))]))
}

test "a Map's keys matter to an undo, and their order doesn't" {
  twist = ("twist", F64.nan())
  ms = ("ms", 1.0)
  data = Tagged { tilt: 0.0, tag: Map<Text, F64>.of_pairs([twist, ms]) }
  reordered = Tagged { ..data, tag: Map<Text, F64>.of_pairs([ms, twist]) }
  renamed = Tagged { ..data, tag: Map<Text, F64>.of_pairs([twist, ("age", 1.0)]) }
  expect undo_after_edit(data, reordered) succeeds
  expect undo_after_edit(data, renamed) fails StaleChange {}
}

// Expects an undo to tell two values of one type apart.
fn expect_compared<T: Same + Copy + Owned>(value: T, other: T) {
  data = Tagged { tilt: F64.nan(), tag: value }
  expect undo_after_edit(data, data) succeeds
  expect undo_after_edit(data, Tagged { ..data, tag: other }) fails StaleChange {}
}

type Percent = Int where 0 <= it <= 100
type Degrees = distinct F64
type Price = Decimal(2)
type Name = Text where it.size > 0
type Label = distinct Text
type Palette { colors: List<Text> }
type ColorId = index of Palette.colors
type Open { pub tilt: F64, pub readonly ms: Int }

test "numbers need no line to say how they're compared" {
  expect_compared(u8(1), u8(2))
  expect_compared(u16(1), u16(2))
  expect_compared(u32(1), u32(2))
  expect_compared(u64(1), u64(2))
  expect_compared(i8(1), i8(2))
  expect_compared(i16(1), i16(2))
  expect_compared(i32(1), i32(2))
  expect_compared(Int(1), Int(2))
  expect_compared(i128(1), i128(2))
  expect_compared(F32.nan(), F32(2.0))
  expect_compared(F64.nan(), F64(2.0))
  expect_compared(F16.from_f64(F64.nan()), F16.from_f64(2.0))
  expect_compared(BF16.from_f64(F64.nan()), BF16.from_f64(2.0))
  expect_compared<Percent>(1, 2)
  expect_compared(Degrees(F64.nan()), Degrees(2.0))
  expect_compared(Price(1), Price(2))
  expect_compared(ColorId(1), ColorId(2))
}

test "texts, times, Sets and records with public fields need no line either" {
  expect_compared<Text>("nib", "tip")
  expect_compared(Label("nib"), Label("tip"))
  expect_compared<Name>("nib", "tip")
  expect_compared<Char>('a', 'b')
  expect_compared((true, ()), (false, ()))
  expect_compared(1s, 2s)
  expect_compared<time.Milliseconds>(1s, 2s)
  expect_compared(time.UnixSeconds(1), time.UnixSeconds(2))
  expect_compared(Moment.epoch(), Moment.epoch() + 1us)
  now = Clock.monotonic()
  expect_compared(now, now + 1us)
  expect_compared(time.Timestamp.from_nanos(1), time.Timestamp.from_nanos(2))
  expect_compared(
    time.Date { year: 2027, month: 1, day: 8 },
    time.Date { year: 2027, month: 1, day: 9 },
  )
  expect_compared(Set.of([1, 2]), Set.of([1, 3]))
  expect_compared(SortedSet.of([1, 2]), SortedSet.of([1, 3]))
  expect_compared(Open { tilt: F64.nan(), ms: 1 }, Open { tilt: F64.nan(), ms: 2 })
}
