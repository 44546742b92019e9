// Outlines that are known not to cross or touch themselves.
import ./bounds { Bounds, Index }
import ./point { Point, coincide, turn }
import ./transform { Transform }

// Only this module can make one, so an outline can't be measured without having been checked.
pub type Polygon { pub readonly corners: List<Point> } where corners.size >= 3

// An edge, as the positions of its ends among the points that were given.
pub data Edge { from: Size, to: Size }

pub type Flaw = too_few_corners | crossing(Edge, Edge)

spec fn is_corner(points: [Point], at: Int) -> Bool {
  0 <= at < points.size and not coincide(points[at], points[(at + 1) % points.size])
}

// The points in order, without those that the next one repeats.
pub spec fn corners_of(points: [Point]) -> [Point] {
  range_list(0, points.size).filter_map(at => if is_corner(points, at) { points[at] } else { none })
}

// The last point is joined to the first. A point that repeats the one before it is ignored, and so
// is a last point that repeats the first.
pub fn Polygon.new(points: [Point]) -> Polygon {
  claim if succeeds { result.corners == corners_of(points) }

  var edges = List<Edge>()
  for from, point in points {
    invariant every edge in edges { edge.from < points.size }
    invariant edges.map(edge => points[edge.from])
      == range_list(0, from).filter_map(at => if is_corner(points, at) { points[at] } else { none })

    to = (from + 1) % points.size
    if not point.equals(points[to]) { edges.push(Edge { from, to }) }
  }

  if edges.size < 3 { fail Flaw.too_few_corners }
  corners = edges.map(edge => copy points[edge.from])
  if first_crossing(corners) is some((first, second)) {
    fail Flaw.crossing(edges[first], edges[second])
  }

  Polygon { corners }
}

// A transform that isn't singular can't make an outline cross itself.
pub fn Polygon.transformed(self, transform: Transform) -> Polygon {
  require not transform.is_singular()
  claim result.corners.size == @corners.size
  claim every at, corner in @corners {
    result.corners[at].place() == transform.moved(corner.place())
  }

  Polygon { corners: @corners.map(corner => transform.apply(corner)) }
}

// Whether the corners run the way that the x axis turns toward the y axis.
pub fn Polygon.is_counterclockwise(self) -> Bool {
  // The outline is convex at its leftmost corner, so the turn there is the turn of the whole.
  var leftmost = 0
  for at, corner in @corners {
    if corner.compare(@corners[leftmost]) < 0 { leftmost = at }
  }

  count = @corners.size
  turn(
    @corners[(leftmost + count - 1) % count],
    @corners[leftmost],
    @corners[(leftmost + 1) % count],
  ) > 0
}

// Returns the box around each edge. An edge is numbered by the corner where it starts.
pub fn edge_bounds(corners: [Point]) -> List<Bounds> {
  spots = corners.map(corner => Bounds.at(corner))
  List.filled_by(spots.size, at => spots[at].joined(spots[(at + 1) % spots.size]))
}

// Returns the first two edges that meet anywhere but at the corner where one leads to the other.
fn first_crossing(corners: [Point]) -> (Size, Size)? {
  boxes = edge_bounds(corners)
  index = Index(boxes)
  for first, box in boxes {
    for second in index.touching(box).sorted() {
      if first < second and edges_cross(corners, first, second) { return (first, second) }
    }
  }

  none
}

fn edges_cross(corners: [Point], first: Size, second: Size) -> Bool {
  require first < second < corners.size

  (a, b) = (corners[first], corners[first + 1])
  (c, d) = (corners[second], corners[(second + 1) % corners.size])
  if second == first + 1 { return doubles_back(a, b, d) }
  if first == 0 and second == corners.size - 1 { return doubles_back(c, a, b) }
  segments_meet(a, b, c, d)
}

fn doubles_back(before: Point, corner: Point, after: Point) -> Bool {
  before.compare(corner) == after.compare(corner) and turn(before, corner, after) == 0
}

fn segments_meet(a: Point, b: Point, c: Point, d: Point) -> Bool {
  (c_side, d_side) = (turn(a, b, c), turn(a, b, d))
  if c_side == 0 and d_side == 0 {
    return is_between(a, c, d) or is_between(b, c, d) or is_between(c, a, b)
  }

  c_side != d_side and turn(c, d, a) != turn(c, d, b)
}

// The three points are in a line.
fn is_between(point: Point, from: Point, to: Point) -> Bool {
  point.compare(from) * point.compare(to) <= 0
}
