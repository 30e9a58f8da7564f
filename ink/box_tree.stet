// Finds the rectangles near some place without looking at them all.
import ./rect { Rect, include }

// The nodes are in depth-first order, and `after` is the index of the first that isn't below this
// one. `first` and `last` are the indexes of its first and last boxes, which are the same in a
// leaf.
data Node { bounds: Rect, after: Int, first: Int, last: Int }

pub type BoxTree { nodes: List<Node> }

// Groups boxes with their neighbors in the list, which suits the parts of a line.
pub fn BoxTree.in_order(boxes: [Rect]) -> BoxTree {
  BoxTree.of(boxes, List.filled_by(boxes.size, index => index))
}

// Groups boxes with their neighbors on the page, whatever their order in the list.
pub fn BoxTree.by_place(boxes: [Rect]) -> BoxTree {
  var page = boxes.first() else return BoxTree { nodes: [] }
  for box in boxes { page = page.union(box) }
  size = max(page.max_x - page.min_x, page.max_y - page.min_y)
  keys = boxes.map(box => z_order((box.min_x - page.min_x) / size, (box.min_y - page.min_y) / size))
  var order = List.filled_by(boxes.size, index => index)
  order.sort_by_int(index => keys[index])
  BoxTree.of(boxes, order)
}

// Numbers the cells of a fine grid over the unit square, so that close numbers are close cells.
// It only affects speed.
fn z_order(x: F64, y: F64) -> Int {
  last_cell = (1 << 30) - 1
  column = (x * F64(last_cell)).to_int_clamped(0, last_cell)
  row = (y * F64(last_cell)).to_int_clamped(0, last_cell)
  spread_bits(column) | (spread_bits(row) << 1)
}

// Moves bit n to bit 2n.
fn spread_bits(number: Int) -> Int {
  var bits = (number | (number << 16)) & 0x0000_ffff_0000_ffff
  bits = (bits | (bits << 8)) & 0x00ff_00ff_00ff_00ff
  bits = (bits | (bits << 4)) & 0x0f0f_0f0f_0f0f_0f0f
  bits = (bits | (bits << 2)) & 0x3333_3333_3333_3333
  (bits | (bits << 1)) & 0x5555_5555_5555_5555
}

fn BoxTree.of(boxes: [Rect], order: [Int]) -> BoxTree {
  var tree = BoxTree { nodes: [] }
  if not order.is_empty() { _ = tree.add(boxes, order) }
  tree
}

// Adds the subtree for some of the boxes, and returns its bounds.
fn BoxTree.add(edit self, boxes: [Rect], items: [Int]) -> Rect {
  require not items.is_empty()
  decreases items.size

  at = @nodes.size
  (first, last) = (items[0], items[items.size - 1])
  @nodes.push(Node { bounds: boxes[first], after: at + 1, first, last })
  if items.size == 1 { return boxes[first] }
  left = @add(boxes, items[..items.size / 2])
  bounds = left.union(@add(boxes, items[items.size / 2..]))
  @nodes[at] = Node { bounds, after: @nodes.size, first, last }
  bounds
}

// Returns the indexes of the boxes that pass a test, in order. If the test refuses a rectangle, the
// boxes inside it are skipped.
pub fn BoxTree.find(self, is_wanted: fn(Rect) -> Bool) -> List<Int> {
  @find_among((bounds, _, _) => is_wanted(bounds))
}

// Like `find`, but the test is also given the indexes of the first and last boxes that a rectangle
// stands for. In a tree that was made `in_order`, the others are those between.
pub fn BoxTree.find_among(self, is_wanted: fn(Rect, Int, Int) -> Bool) -> List<Int> {
  var found = List<Int>(), at = 0
  while at < @nodes.size {
    node = @nodes[at]
    if is_wanted(node.bounds, node.first, node.last) {
      if node.first == node.last { found.push(node.first) }
      at += 1
    } else {
      at = node.after
    }
  }

  found.sort()
  found
}

// Returns the bounds of a range of the boxes in a tree that was made `in_order`, if it has any.
pub fn BoxTree.bounds_of(self, start: Int, end: Int) -> Rect? {
  var bounds: Rect? = none
  _ = @find_among((box, first, last) => {
    is_inside = start <= first and last < end
    if is_inside { include(edit bounds, box) }
    not is_inside and start <= last and first < end
  })

  bounds
}
