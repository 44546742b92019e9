// The exact area that a set of polygons covers, with overlaps counted once.
//
// Take y to point up. A polygon's area is the area under its top edges, less the area under its
// bottom edges. The same holds for a union, if each edge only counts where no other polygon covers
// it. A polygon covers a spot if it has more top edges than bottom edges straight above that spot.
// Where edges lie along each other, the later polygon's counts as the higher one.
import ./bounds { Bounds, Index }
import ./fraction { Fraction, Sum }
import ./point { Point }
import ./polygon { Polygon, edge_bounds }

// The line y = slope * x + intercept, between two values of x.
data Edge {
  left: Fraction,
  right: Fraction,
  slope: Fraction,
  intercept: Fraction,
  is_top: Bool,
  bounds: Bounds,
}

// A polygon's edges in clockwise order, without the vertical ones, which have no area under them.
data Shape { edges: List<Edge>, whole: Stretch }

// The edges of a shape from `first` to `last`. A long stretch is split in two.
data Stretch { first: Size, last: Size, bounds: Bounds, halves: Box<(Stretch, Stretch)>? }

const max_unsplit_edges = 8

// A place along an edge where the number of polygons that cover it changes.
data Step { x: Fraction, change: Int }

// Returns none if the edge is vertical.
fn Edge.between(from: Point, to: Point, bounds: Bounds) -> Edge? {
  run = to.x.mul(from.denominator).sub(from.x.mul(to.denominator))
  rise = to.y.mul(from.denominator).sub(from.y.mul(to.denominator))
  slope = try Fraction.ratio(rise, run)
  intercept = try Fraction.ratio(from.y.mul(to.x).sub(to.y.mul(from.x)), run)
  runs_left = run.negative
  (left, right) = if runs_left {
    (to.exact_x(), from.exact_x())
  } else {
    (from.exact_x(), to.exact_x())
  }

  Edge { left, right, slope, intercept, is_top: not runs_left, bounds }
}

// The values of x where the outline enters and leaves the edge.
fn Edge.start(self) -> Fraction {
  if @is_top { @left } else { @right }
}

fn Edge.end(self) -> Fraction {
  if @is_top { @right } else { @left }
}

fn Shape.new(polygon: Polygon) -> Shape {
  var corners = copy polygon.corners
  if polygon.is_counterclockwise() { corners.reverse() }
  var edges = List<Edge>()
  for at, box in edge_bounds(corners) {
    next = corners[(at + 1) % corners.size]
    if Edge.between(corners[at], next, box) is some(edge) { edges.push(edge) }
  }

  whole = Stretch(edges, 0, edges.size - 1)
  Shape { edges, whole }
}

fn Stretch.new(edges: [Edge], first: Size, last: Size) -> Stretch {
  bounds = Bounds.around(edges[first..=last].map(edge => edge.bounds))
  if last - first < max_unsplit_edges { return Stretch { first, last, bounds, halves: none } }

  middle = (first + last) / 2
  halves = (Stretch(edges, first, middle), Stretch(edges, middle + 1, last))
  Stretch { first, last, bounds, halves: Box.of(halves) }
}

// Returns the range of x in which this edge is above the other, or none if it never is.
fn Edge.span_above(self, other: Edge, wins_ties: Bool) -> (Fraction, Fraction)? {
  var from = later(@left, other.left), to = earlier(@right, other.right)
  if @bounds.low_y <= other.bounds.high_y {
    (steeper_by, higher_by) = (@slope.sub(other.slope), @intercept.sub(other.intercept))
    match higher_by.neg().div(steeper_by) {
      some(crossing) if steeper_by.sign() > 0 => from = later(from, crossing)
      some(crossing) => to = earlier(to, crossing)
      none => if higher_by.sign() < 0 or (higher_by.sign() == 0 and not wins_ties) { return none }
    }
  }

  if from.is_below(to) { (from, to) } else { none }
}

fn earlier(a: Fraction, b: Fraction) -> Fraction {
  if a.is_below(b) { a } else { b }
}

fn later(a: Fraction, b: Fraction) -> Fraction {
  if a.is_below(b) { b } else { a }
}

fn Edge.nearest_x(self, x: Fraction) -> Fraction { later(@left, earlier(x, @right)) }

// Adds the places where this shape starts and stops covering another shape's edge.
fn Shape.add_cover(self, edge: Edge, wins_ties: Bool, edit steps: List<Step>) {
  @add_cover_from(@whole, edge, wins_ties, edit steps)
}

fn Shape.add_cover_from(
  self,
  stretch: Stretch,
  edge: Edge,
  wins_ties: Bool,
  edit steps: List<Step>,
) {
  upward = Bounds { ..edge.bounds, high_y: F64.infinity() }
  if not stretch.bounds.touches(upward) { return }

  if stretch.bounds.low_y > edge.bounds.high_y {
    // However it winds overhead, its top and bottom edges cancel out, except between its two ends.
    steps.push(Step { x: edge.nearest_x(@edges[stretch.first].start()), change: 1 })
    steps.push(Step { x: edge.nearest_x(@edges[stretch.last].end()), change: -1 })
  } else if stretch.halves is some(halves) {
    @add_cover_from(halves.0, edge, wins_ties, edit steps)
    @add_cover_from(halves.1, edge, wins_ties, edit steps)
  } else {
    for overhead in @edges[stretch.first..=stretch.last] {
      if not overhead.bounds.touches(upward) { continue }
      (from, to) = overhead.span_above(edge, wins_ties) else continue
      change = if overhead.is_top { 1 } else { -1 }
      steps.push(Step { x: from, change })
      steps.push(Step { x: to, change: -change })
    }
  }
}

const half = Fraction.parse("1/2") else panic("it's a fraction")

// Returns the area under the line from 0 to x, which is negative for a bottom edge.
fn Edge.area_to(self, x: Fraction) -> Fraction {
  area = @slope.mul(x).mul(half).add(@intercept).mul(x)
  if @is_top { area } else { area.neg() }
}

// Adds the area under the parts of the edge that nothing covers.
fn Edge.add_exposed_area(self, take steps: List<Step>, edit area: Sum) {
  steps.push(Step { x: @right, change: 0 })
  steps.sort_with((a, b) => a.x.is_below(b.x))
  var cover = 0, from = copy @left
  for step in take steps {
    if cover == 0 and from.is_below(step.x) {
      area.add(@area_to(step.x).sub(@area_to(from)).reduced())
    }

    cover += step.change
    from = step.x
  }
}

pub fn covered_area(polygons: [Polygon]) -> Fraction {
  if polygons is [only] { own_area(only) } else { exposed_areas(polygons).total() }
}

// The shoelace formula. Its terms share a denominator if the corners do, which keeps the total
// short. That matters for a surface, since every share is divided by its area.
fn own_area(polygon: Polygon) -> Fraction {
  var doubled = Sum()
  for at, from in polygon.corners {
    to = polygon.corners[(at + 1) % polygon.corners.size]
    doubled.add(from.exact_x().mul(to.exact_y()).sub(to.exact_x().mul(from.exact_y())))
  }

  doubled.total().abs().mul(half)
}

// Returns the terms that add up to the covered area.
pub fn exposed_areas(polygons: [Polygon]) -> Sum {
  shapes = polygons.map(polygon => Shape(polygon))
  index = Index(shapes.map(shape => shape.whole.bounds))
  var area = Sum()
  for own, shape in shapes {
    for edge in shape.edges {
      var steps = List<Step>()
      for other in index.touching(edge.bounds) {
        if other != own { shapes[other].add_cover(edge, other > own, edit steps) }
      }

      edge.add_exposed_area(steps, edit area)
    }
  }

  area
}
