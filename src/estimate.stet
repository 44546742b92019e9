// Narrow bounds on the area that polygons cover, which cost little however long their numbers are.
//
// Each link of a chain can make a corner's fractions longer. So long corners are moved to a very
// fine grid, whose cells are 2^-bits pixels wide, and the bounds allow for all that this can
// change.
import big { Integer }
import ./area { covered_area, exposed_areas }
import ./fraction { Fraction, Range }
import ./point { Point }
import ./polygon { Polygon }

// A decimal place takes 3.33 bits, which is rounded up.
const bits_per_place = 4

// A range is a few cells wide for each cell along the polygons' edges, so long edges use up bits.
// This is a generous margin and not a limit: even a billion pixels of edges leave about 64 bits to
// spare at one unit to a pixel, so only a figure that's all but at a tie is left unsettled.
const spare_bits = 96

// A grid this fine nearly always settles a figure of that many places. If it doesn't, that costs
// only time.
pub fn bits_for(places: u8) -> Size { spare_bits + bits_per_place * Int(places) }

// Whether moving it to the grid would make its numbers shorter.
pub fn has_long_corners(polygon: Polygon, bits: Size) -> Bool {
  polygon.corners.any(corner => corner.denominator.magnitude.bit_length() > bits)
}

// The column and the row of the cell that holds a point.
data Cell { x: Integer, y: Integer }

fn Cell.at(point: Point, bits: Size) -> Cell {
  Cell { x: point.exact_x().floor_in_bits(bits), y: point.exact_y().floor_in_bits(bits) }
}

fn Cell.lowest_corner(self, bits: Size) -> Point {
  Point(Fraction.from_bits(@x, bits), Fraction.from_bits(@y, bits))
}

// Returns the polygon on the grid, and the most area, in cells, that it can have gained or lost.
fn snapped(polygon: Polygon, bits: Size) -> (Polygon, Integer) {
  var swept = Integer.from_int(0)
  if not has_long_corners(polygon, bits) { return (polygon, swept) }

  // A polygon that's thinner than a cell may cross itself on the grid, and then stays as it is.
  cells = polygon.corners.map(corner => Cell.at(corner, bits))
  moved = Polygon(cells.map(cell => cell.lowest_corner(bits))) catch _ { return (polygon, swept) }

  // A spot changes sides only if an edge passes over it, and as an edge moves, it stays within what
  // one cell would sweep by sliding along it.
  for at, from in cells {
    to = cells[(at + 1) % cells.size]
    swept = swept.add(to.x.sub(from.x).abs()).add(to.y.sub(from.y).abs()).add_int(1)
  }

  (moved, swept)
}

// Returns a range that holds the area that `covered_area` would give.
pub fn area_range(polygons: [Polygon], bits: Size) -> Range {
  var on_grid = List<Polygon>(), swept = Integer.from_int(0)
  for polygon in polygons {
    (moved, cell_count) = snapped(polygon, bits)
    on_grid.push(moved)
    swept = swept.add(cell_count)
  }

  (near, doubt) = (exposed_areas(on_grid).range(2 * bits), Fraction.from_bits(swept, 2 * bits))
  Range { low: near.low.sub(doubt), high: near.high.add(doubt) }
}

// Returns true only if none of the polygons overlaps the edge's inside. A range can't show that,
// since it would hold a speck of overlap as well as none.
pub fn are_clear_of(polygons: [Polygon], edge: Polygon, bits: Size) -> Bool {
  var boxes = polygons.map(polygon => box_around(polygon, bits))
  moved = snapped(edge, bits).0
  apart = covered_area(boxes).add(covered_area([moved]))
  boxes.push(moved)
  covered_area(boxes).equals(apart)
}

// The box has a cell to spare on the sides toward which the grid moves an edge.
fn box_around(polygon: Polygon, bits: Size) -> Polygon {
  cells = polygon.corners.map(corner => Cell.at(corner, bits))
  (left, right) = just_beyond(cells.map(cell => copy cell.x))
  (bottom, top) = just_beyond(cells.map(cell => copy cell.y))
  corners = [(left, bottom), (right, bottom), (right, top), (left, top)]
  Polygon(corners.map(((x, y)) => Cell { x, y }.lowest_corner(bits))) catch _ {
    panic("a box doesn't cross itself")
  }
}

// Returns one less than the least of the numbers, and one more than the greatest.
fn just_beyond(take numbers: List<Integer>) -> (Integer, Integer) {
  numbers.sort_with((a, b) => a.compare(b) < 0)
  (numbers[0].sub_int(1), numbers[numbers.size - 1].add_int(1))
}
