// What the programs that check a deadline share.
import eraser { NoData, Point, Stroke }

pub type Line = Stroke<Int, NoData>

pub fn point(x: F64, y: F64) -> Point<NoData> { Point { x, y, width: 2.0, data: NoData {} } }

pub data MissedDeadline { deadline: Duration }

// Prints how long a job says that it took, and fails unless that's under its deadline.
pub fn check_deadline<E>(title: Str, deadline: Duration, job: fn() -> Duration fails E) {
  // A busy machine gives some of its time to other work, so a slow run is tried again. A short job
  // is spoiled more easily, and gets more tries. No such delay explains a run of 10 s.
  retries = if deadline < 1s { 4 } else { 1 }
  var taken = job()
  for _ in 0..retries {
    if deadline <= taken < 10s { taken = job() }
  }

  Console.print("{title}: {taken}")
  if taken >= deadline { fail MissedDeadline { deadline } }
}
