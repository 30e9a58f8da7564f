// Finds the rectangles near some place without looking at them all.
import ./rect { Rect }

// The nodes are in depth-first order. `after` is the index of the first that isn't below this one,
// and only a leaf has an item.
data Node { bounds: Rect, after: Int, item: Int? }

pub type BoxTree { nodes: List<Node> }

// Groups boxes with their neighbors in the list, which suits the parts of a line.
pub fn BoxTree.new(boxes: [Rect]) -> BoxTree {
  var tree = BoxTree { nodes: [] }
  if not boxes.is_empty() { _ = tree.add(boxes, 0, boxes.size) }
  tree
}

// Adds the subtree for a range of the boxes, and returns its bounds.
fn BoxTree.add(edit self, boxes: [Rect], start: Int, end: Int) -> Rect {
  require 0 <= start < end <= boxes.size
  decreases end - start

  at = @nodes.size
  @nodes.push(Node { bounds: boxes[start], after: at + 1, item: start })
  if end - start == 1 { return boxes[start] }
  middle = start + (end - start) / 2
  left = @add(boxes, start, middle)
  bounds = left.union(@add(boxes, middle, end))
  @nodes[at] = Node { bounds, after: @nodes.size, item: none }
  bounds
}

// Returns the indexes of the boxes that pass a test, in order. If the test refuses a rectangle, the
// boxes inside it are skipped.
pub fn BoxTree.find(self, is_wanted: fn(Rect) -> Bool) -> List<Int> {
  var found = List<Int>(), at = 0
  while at < @nodes.size {
    node = @nodes[at]
    if is_wanted(node.bounds) {
      if node.item is some(item) { found.push(item) }
      at += 1
    } else {
      at = node.after
    }
  }

  found
}
