import random
import ./samples { number, points }
import ./transform { Transform }

fn area_of(outlines: [Str]) -> Text {
  "{covered_area(outlines.map(outline => Polygon(points(outline))))}"
}

const square = "0,0 4,0 4,4 0,4"

test "measures one outline, whichever way it runs" {
  expect area_of([]) == "0"
  expect area_of(["0,0 1,0 0,1/3"]) == "1/6"
  expect area_of(["0,1/3 1,0 0,0"]) == "1/6"
  expect area_of(["-2,-2 2,-2 2,2 0,-1 -2,2"]) == "10"
}

test "counts an overlap once" {
  expect area_of([square, "2,2 6,2 6,6 2,6"]) == "28"
  expect area_of([square, "1,1 2,1 1,2"]) == "16"
  expect area_of([square, square, "0,4 4,4 4,0 0,0"]) == "16"
  expect area_of(["0,0 6,0 3,6", "0,4 6,4 3,-2"]) == "24"
}

test "outlines that only touch add up, and a gap that they enclose isn't counted" {
  expect area_of([square, "0,4 4,4 4,8 0,8", "4,0 8,0 8,4 4,4"]) == "48"
  expect area_of(["0,0 3,0 3,1 1,1 1,3 0,3", "3,3 0,3 0,2 2,2 2,0 3,0"]) == "8"
}

test "sees a sliver too thin for a float" {
  zeros = "0".repeat(30)
  expect area_of([square, "0,0 4,0 4,4 0,4.{zeros}5"]) == "16{zeros[1..]}1/1{zeros}"
}

// The model cuts the plane into vertical strips in which no edges cross, and merges the intervals
// that the outlines cover on each strip's middle line. It shares only fractions with the code.
fn model_area(polygons: [Polygon]) -> Fraction {
  outlines = polygons.map(polygon => {
    count = polygon.corners.size
    List.filled_by(count, at => Segment.of(polygon.corners[at], polygon.corners[(at + 1) % count]))
  })

  segments = outlines.flat_map(outline => copy outline)
  var cuts = segments.map(segment => copy segment.x)
  for at, a in segments {
    for b in segments[..at] {
      along = b.x.sub(a.x)
          .mul(b.dy)
          .sub(b.y.sub(a.y).mul(b.dx))
          .div(a.dx.mul(b.dy).sub(a.dy.mul(b.dx)))
        else continue
      if is_inside_unit(along) { cuts.push(a.x.add(a.dx.mul(along)).reduced()) }
    }
  }

  cuts.sort_with((a, b) => a.is_below(b))
  var area = number("0")
  for at in 1..cuts.size {
    width = cuts[at].sub(cuts[at - 1])
    if width.sign() == 0 { continue }
    middle = cuts[at - 1].add(width.mul(number("0.5")))
    area = area.add(width.mul(covered_length(outlines, middle))).reduced()
  }

  area
}

data Segment { x: Fraction, y: Fraction, dx: Fraction, dy: Fraction }

fn Segment.of(from: Point, to: Point) -> Segment {
  (x, y) = (from.exact_x(), from.exact_y())
  Segment { x, y, dx: to.exact_x().sub(x), dy: to.exact_y().sub(y) }
}

fn is_inside_unit(along: Fraction) -> Bool {
  along.sign() > 0 and along.is_below(Fraction.whole(1))
}

fn covered_length(outlines: [List<Segment>], x: Fraction) -> Fraction {
  var intervals = List<(Fraction, Fraction)>()
  for outline in outlines {
    var heights = List<Fraction>()
    for segment in outline {
      along = x.sub(segment.x).div(segment.dx) else continue
      if is_inside_unit(along) { heights.push(segment.y.add(segment.dy.mul(along))) }
    }

    heights.sort_with((a, b) => a.is_below(b))
    for pair in heights.chunks(2) { intervals.push((pair[0], pair[1])) }
  }

  intervals.sort_with((a, b) => a.0.is_below(b.0))
  var length = number("0"), reached: Fraction? = none
  for (low, high) in intervals {
    start = if reached is some(top) and low.is_below(top) { copy top } else { copy low }
    if start.is_below(high) {
      length = length.add(high.sub(start))
      reached = high
    }
  }

  length
}

// On so small a grid, outlines often share corners and parts of edges.
fn random_polygons(seed: u64) -> List<Polygon> {
  var rng = random.new(seed), polygons = List<Polygon>()
  (count, side) = (1 + rng.below(5), 3 + rng.below(6))
  while polygons.size < count {
    corners =
      List.filled_by(3 + rng.below(5), _ => Point.whole(rng.below(side) - 2, rng.below(side) - 2))
    polygons.push(Polygon(corners) catch _ { continue })
  }

  polygons
}

test "matches a model that cuts the plane into strips" (seed: u64) {
  polygons = random_polygons(seed)
  expect "{covered_area(polygons)}" == "{model_area(polygons)}"
}

test "a transform scales an area by exactly its determinant" (seed: u64, parts: [i8; 6]) {
  sevenths = parts.map(part => number("{part}/7"))
  transform =
    Transform.matrix(sevenths[0], sevenths[1], sevenths[2], sevenths[3], sevenths[4], sevenths[5])
  if transform.is_singular() { return }

  factor = number("{(Int(parts[0]) * parts[4] - Int(parts[1]) * parts[3]).abs()}/49")
  polygons = random_polygons(seed)
  moved = polygons.map(polygon => polygon.transformed(transform))
  expect "{covered_area(moved)}" == "{covered_area(polygons).mul(factor)}"
}

test "one outline's area is no longer than its corners' numbers call for" (seed: u64) {
  var rng = random.new(seed)
  factor = number("1." + "142857".repeat(5))
  crack = random_crack(edit rng, 20).transformed(Transform.shear(factor, factor.neg()))
  area = covered_area([crack])
  expect area.equals(exposed_areas([crack]).total())
  corner_bits = crack.corners[0].denominator.magnitude.bit_length()
  expect area.denominator.magnitude.bit_length() <= 2 * corner_bits + 1
}

// A band with a jagged top and bottom, whose corners have different denominators.
fn random_band(edit rng: random.Rng) -> Polygon {
  var top = List<Point>(), bottom = List<Point>()
  for column in 0..5 {
    x = number("{column * 6 + rng.below(6)}/6").reduced()
    bottom.push(Point(x, number("-{rng.below(4)}/{1 + rng.below(3)}")))
    top.push(Point(x, number("{1 + rng.below(4)}/{1 + rng.below(3)}")))
  }

  corners = bottom + top.reversed()
  is_upright = rng.below(2) == 0
  band = corners.map(corner => if is_upright {
    Point(corner.exact_y(), corner.exact_x())
  } else {
    copy corner
  })

  Polygon(band) catch _ { panic("the top is above the bottom") }
}

test "longer outlines with fractional corners match the model too" (seed: u64) {
  var rng = random.new(seed)
  bands = List.filled_by(3, _ => random_band(edit rng))
  expect "{covered_area(bands)}" == "{model_area(bands)}"
}

// There are enough outlines for the index to branch. Far away, floats blur or overflow.
test "many outlines match the model, however far away they lie" (seed: u64) {
  var rng = random.new(seed), polygons = List<Polygon>()
  while polygons.size < 10 {
    shift = Transform.shift(number("{rng.below(24)}/2"), number("{rng.below(24)}/3"))
    polygons.push(random_polygons(u64(rng.below(1 << 32)))[0].transformed(shift))
  }

  expected = "{model_area(polygons)}"
  for zeros in [0, 16, 400] {
    far = number("1" + "0".repeat(zeros))
    moved = polygons.map(polygon => polygon.transformed(Transform.shift(far, far.neg())))
    expect "{covered_area(moved)}" == expected
  }
}

// A thin crack with jagged sides, which runs along the x axis and then turns to run along y.
fn random_crack(edit rng: random.Rng, length: Int) -> Polygon {
  var sides: [List<Point>; 2] = [[], []]
  for side in 0..2 {
    for x in reverse 10..length { sides[side].push(Point.whole(x, 4 * side + rng.below(4))) }
    for y in 10..length { sides[side].push(Point.whole(4 * side + rng.below(4), y)) }
  }

  Polygon(sides[0] + sides[1].reversed()) catch _ { panic("the sides keep apart") }
}

// Each step costs exact arithmetic, so this counts work without a clock.
test "the work for an edge doesn't grow with a crack's length, whichever way it runs" (seed: u64) {
  var rng = random.new(seed)
  (cosine, sine) =
    [("1", "0"), ("0", "1"), ("-3/5", "4/5"), ("9999/10001", "-200/10001")][rng.below(4)]
  turn = Transform.rotation(number(cosine), number(sine)) else panic("it's exact")
  shapes = List.filled_by(2, _ => Shape(random_crack(edit rng, 250).transformed(turn)))
  for edge in shapes[0].edges {
    var steps = List<Step>()
    shapes[1].add_cover(edge, true, edit steps)
    expect steps.size <= 100
  }
}

// Here whole stretches of one outline pass over the other's edges.
test "long cracks match the model" (seed: u64) {
  var rng = random.new(seed)
  shear = Transform.shear(number("{rng.below(5) - 2}/3"), number("{rng.below(5) - 2}/3"))
  cracks = List.filled_by(2, _ => random_crack(edit rng, 20).transformed(shear))
  expect "{covered_area(cracks)}" == "{model_area(cracks)}"
}
