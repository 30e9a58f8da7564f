// Pages of level bars. Bar n has the id n, and runs from (0, 20n) to (100, 20n).
import eraser { Change, Eraser, NoData, erase }
import ./drawing { Line, line }

pub fn part_of_bar(n: Int, from: F64, to: F64) -> Line {
  line("{n}", [(from, 20.0 * F64(n)), (to, 20.0 * F64(n))])
}

pub fn bars(numbers: [Int]) -> List<Line> { numbers.map(n => part_of_bar(n, 0.0, 100.0)) }

// Taps bar n, and returns the change that this made to the page.
pub fn tap(edit page: List<Line>, tool: Eraser, n: Int, x: F64 = 50.0) -> Change<Text, NoData> {
  change = erase(page, tool, [(x, 20.0 * F64(n))]).change
  change.apply(edit page)
  change
}
