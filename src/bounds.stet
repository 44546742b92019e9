// Bounding boxes, and an index that finds the ones that touch.
//
// Boxes only rule out pairs of shapes that can't meet, so they can be floats: rounding to the
// nearest float never reverses the order of two numbers, so shapes that touch have boxes that
// touch.
import ./point { Point }

pub data Bounds { low_x: F64, low_y: F64, high_x: F64, high_y: F64 }

pub fn Bounds.at(point: Point) -> Bounds {
  (x, y) = (point.exact_x().to_float(), point.exact_y().to_float())
  Bounds { low_x: x, low_y: y, high_x: x, high_y: y }
}

pub fn Bounds.joined(self, other: Bounds) -> Bounds {
  Bounds {
    low_x: min(@low_x, other.low_x),
    low_y: min(@low_y, other.low_y),
    high_x: max(@high_x, other.high_x),
    high_y: max(@high_y, other.high_y),
  }
}

pub fn Bounds.around(boxes: [Bounds]) -> Bounds {
  require not boxes.is_empty()

  var whole = boxes[0]
  for box in boxes { whole = whole.joined(box) }
  whole
}

pub fn Bounds.touches(self, other: Bounds) -> Bool {
  @low_x <= other.high_x
    and other.low_x <= @high_x
    and @low_y <= other.high_y
    and other.low_y <= @high_y
}

const max_leaf_size = 8

data Entry { bounds: Bounds, position: Size }

// A tree of boxes, in which each branch is split across its longer side.
pub type Index { root: Node }

type Node = leaf(List<Entry>) | branch(Bounds, Box<Node>, Box<Node>)

pub fn Index.new(boxes: [Bounds]) -> Index {
  var entries = List.filled_by(boxes.size, position => Entry { bounds: boxes[position], position })
  Index { root: build(edit entries) }
}

fn build(edit entries: [Entry]) -> Node {
  if entries.size <= max_leaf_size { return :leaf(copy entries) }

  whole = Bounds.around(entries.map(entry => entry.bounds))
  is_wide = whole.high_x - whole.low_x >= whole.high_y - whole.low_y
  entries.sort_by(entry => if is_wide { entry.bounds.low_x } else { entry.bounds.low_y })
  middle = entries.size / 2
  :branch(whole, Box.of(build(edit entries[..middle])), Box.of(build(edit entries[middle..])))
}

// Returns the positions of the boxes that touch the given one, in no particular order.
pub fn Index.touching(self, wanted: Bounds) -> List<Size> {
  var found = List<Size>()
  @root.collect(wanted, edit found)
  found
}

fn Node.collect(self, wanted: Bounds, edit found: List<Size>) {
  match self {
    :leaf(entries) => for entry in entries {
      if entry.bounds.touches(wanted) { found.push(entry.position) }
    }
    :branch(whole, first, second) => if whole.touches(wanted) {
      first.collect(wanted, edit found)
      second.collect(wanted, edit found)
    }
  }
}
