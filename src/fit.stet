// Fits a transform to landmarks by least squares, in whole numbers.
import big { Integer }
import ./fraction { Ratio, divide_exactly, order_is_kept }
import ./point { Place, Point, distance_over, turn }
import ./survey { Landmark }
import ./transform { Row, Transform, moves_together }

part proofs/fit

// A landmark's places on the two layers of a registration, and its line.
pub data Match { from: Point, to: Point, line: Int }

pub fn shared_places(landmarks: [Landmark], from: Size, to: Size) -> List<Match> {
  landmarks.filter_map(landmark => Match {
    from: (try landmark.sightings.first_where(sighting => sighting.layer == from)).point,
    to: (try landmark.sightings.first_where(sighting => sighting.layer == to)).point,
    line: landmark.line,
  })
}

// Returns the lines of the landmarks that a fit can't check, since all the others lie in one line
// on its first layer. Only a triangle's own corners can be among them: without any other landmark,
// the triangle is still there.
pub fn uncheckable_lines(matches: [Match]) -> List<Int> {
  corners = find_triangle(matches) else panic("a fit has three places that aren't in a line")
  corners
    .filter(at => find_triangle(matches[..at] + matches[at + 1..]) is none)
    .map(at => matches[at].line)
}

// Returns the positions, in order, of three places on the first layer that aren't in a line.
fn find_triangle(matches: [Match]) -> List<Size>? {
  first = (try matches.first()).from
  second = try matches.find_where(each => not each.from.equals(first))
  third = try matches.find_where(each => turn(first, matches[second].from, each.from) != 0)
  [0, second, third]
}

// The sum of the squared distances by which the transform misses, in the second layer's pixels.
spec fn squared_misses(transform: Transform, matches: [Match]) -> Ratio {
  last = matches.last() else return Ratio { top: 0, bottom: 1 }
  miss = transform.moved(last.from.place()).squared_distance(last.to.place())
  squared_misses(transform, matches[..matches.size - 1]).plus(miss)
}

spec fn is_best_fit(fit: Transform, matches: [Match]) -> Bool {
  every other: Transform {
    not squared_misses(other, matches).is_below(squared_misses(fit, matches))
  }
}

// Returns the transform with the least sum of squared misses, which may be singular. Unless three
// of the places that it starts from aren't in a line, many are as good, and it returns none.
pub fn best_fit(matches: [Match]) -> Transform? {
  claim if result is some(fit) { is_best_fit(fit, matches) }

  denominator = common_denominator(matches)
  samples = matches.map(each => Match {
    from: rewritten(each.from, denominator),
    to: rewritten(each.to, denominator),
    line: each.line,
  })

  sums = Sums(samples)
  fit = try sums.solve()
  proof solution_is_best(fit, sums, matches, samples, denominator.value())
  fit
}

fn common_denominator(matches: [Match]) -> Integer {
  var common = Integer.from_int(1)
  for each in matches {
    common = common_multiple(common_multiple(common, each.from.denominator), each.to.denominator)
  }

  common
}

fn common_multiple(a: Integer, b: Integer) -> Integer {
  a.mul(divide_exactly(b, a.magnitude.gcd(b.magnitude).to_integer()))
}

// Returns the same point, over a multiple of its denominator.
fn rewritten(point: Point, denominator: Integer) -> Point {
  claim point.place().is_at(result.place()) and result.denominator.value() == denominator.value()

  factor = divide_exactly(denominator, point.denominator)
  Point { x: point.x.mul(factor), y: point.y.mul(factor), denominator }
}

data Vector {
  x: Integer = Integer.from_int(0),
  y: Integer = Integer.from_int(0),
  w: Integer = Integer.from_int(0),
}

fn Vector.plus(self, point: Point, weight: Integer) -> Vector {
  claim result.model() == @model().plus(triple(point).times(weight.value()))

  Vector {
    x: @x.add(point.x.mul(weight)),
    y: @y.add(point.y.mul(weight)),
    w: @w.add(point.denominator.mul(weight)),
  }
}

fn Vector.dot(self, other: Vector) -> Integer {
  claim result.value() == @model().dot(other.model())

  @x.mul(other.x).add(@y.mul(other.y)).add(@w.mul(other.w))
}

fn Vector.cross(self, other: Vector) -> Vector {
  claim result.model() == @model().cross(other.model())

  Vector {
    x: @y.mul(other.w).sub(@w.mul(other.y)),
    y: @w.mul(other.x).sub(@x.mul(other.w)),
    w: @x.mul(other.y).sub(@y.mul(other.x)),
  }
}

// The normal equations. Each vector adds up the first layer's places, weighted by one of their own
// numbers or by one of the second layer's. All of the places have to have the same denominator.
data Sums {
  by_x: Vector = Vector {},
  by_y: Vector = Vector {},
  by_w: Vector = Vector {},
  by_new_x: Vector = Vector {},
  by_new_y: Vector = Vector {},
}

fn Sums.new(samples: [Match]) -> Sums {
  claim result.are_of(samples)

  var sums = Sums {}
  for done, sample in samples {
    invariant sums.are_of(samples[..done])

    sums = Sums {
      by_x: sums.by_x.plus(sample.from, sample.from.x),
      by_y: sums.by_y.plus(sample.from, sample.from.y),
      by_w: sums.by_w.plus(sample.from, sample.from.denominator),
      by_new_x: sums.by_new_x.plus(sample.from, sample.to.x),
      by_new_y: sums.by_new_y.plus(sample.from, sample.to.y),
    }
  }

  sums
}

// Uses Cramer's rule. The determinant is a sum of the squared areas of the places' triangles, times
// a constant, so it's never negative.
fn Sums.solve(self) -> Transform? {
  claim if result is some(fit) { @are_solved_by(fit) }

  determinant = @by_x.dot(@by_y.cross(@by_w))
  if determinant.is_zero() { return none }
  Transform { new_x: @row(@by_new_x), new_y: @row(@by_new_y), denominator: determinant }
}

fn Sums.row(self, goal: Vector) -> Row {
  claim @equations().applied_to(coefficients(result))
      == goal.model().times(@equations().determinant()) by {
    cramers_rule(@equations(), goal.model(), coefficients(result))
  }

  Row {
    x: goal.dot(@by_y.cross(@by_w)),
    y: goal.dot(@by_w.cross(@by_x)),
    shift: goal.dot(@by_x.cross(@by_y)),
  }
}
