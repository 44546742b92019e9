// Points with exact coordinates.
import big { Integer }
import ./fraction { Fraction, Ratio }

part proofs/point

// The point (x / denominator, y / denominator). With one denominator for both coordinates, the
// geometry needs only whole numbers. It isn't reduced, so compare points with `equals`.
pub data Point { x: Integer, y: Integer, denominator: Integer }
  where not denominator.negative and not denominator.is_zero()

pub fn Point.new(x: Fraction, y: Fraction) -> Point {
  claim x.is_ratio(result.x.value(), result.denominator.value())
  claim y.is_ratio(result.y.value(), result.denominator.value())

  if x.denominator == y.denominator {
    return Point { x: x.numerator, y: y.numerator, denominator: x.denominator }
  }

  Point {
    x: x.numerator.mul(y.denominator),
    y: y.numerator.mul(x.denominator),
    denominator: x.denominator.mul(y.denominator),
  }
}

pub fn Point.whole(x: Int, y: Int) -> Point {
  Point { x: Integer.from_int(x), y: Integer.from_int(y), denominator: Integer.from_int(1) }
}

pub fn Point.exact_x(self) -> Fraction { Fraction { numerator: @x, denominator: @denominator } }
pub fn Point.exact_y(self) -> Fraction { Fraction { numerator: @y, denominator: @denominator } }

pub spec fn coincide(p: Point, q: Point) -> Bool {
  p.x.value() * q.denominator.value() == q.x.value() * p.denominator.value()
    and p.y.value() * q.denominator.value() == q.y.value() * p.denominator.value()
}

// In claims, the point (x / w, y / w). Its numbers have no limit.
pub spec data Place { x: Int, y: Int, w: Int } where w != 0

pub spec fn Point.place(self) -> Place {
  Place { x: @x.value(), y: @y.value(), w: @denominator.value() }
}

pub spec fn Place.is_at(self, other: Place) -> Bool {
  opaque
  @x * other.w == other.x * @w and @y * other.w == other.y * @w
}

pub proof fn is_at_both_ways(p: Place, q: Place) { claim p.is_at(q) == q.is_at(p) }

pub proof fn is_at_carries_on(p: Place, q: Place, r: Place) {
  require p.is_at(q), q.is_at(r)
  claim p.is_at(r)
}

pub fn Point.equals(self, other: Point) -> Bool {
  claim result == coincide(self, other)

  @exact_x().equals(other.exact_x()) and @exact_y().equals(other.exact_y())
}

// Prints as it's written in a survey, such as 3,1/2.
pub Point is Shown {
  fn text(self) -> Text { "{@exact_x()},{@exact_y()}" }
}

// Orders points from left to right, and then by y.
pub fn Point.compare(self, other: Point) -> Int {
  by_x = @exact_x().compare(other.exact_x())
  if by_x != 0 { by_x } else { @exact_y().compare(other.exact_y()) }
}

// Returns 1 if the path through the points turns as the x axis does toward the y axis, -1 if it
// turns the other way, and 0 if they're in a line.
pub fn turn(a: Point, b: Point, c: Point) -> Int {
  (to_b_x, to_b_y) = (b.exact_x().sub(a.exact_x()), b.exact_y().sub(a.exact_y()))
  (to_c_x, to_c_y) = (c.exact_x().sub(a.exact_x()), c.exact_y().sub(a.exact_y()))
  to_b_x.mul(to_c_y).compare(to_b_y.mul(to_c_x))
}

pub spec fn Place.squared_distance(self, other: Place) -> Ratio {
  opaque
  squared_length(@x * other.w - other.x * @w, @y * other.w - other.y * @w, @w * other.w)
}

spec fn squared_length(x: Int, y: Int, w: Int) -> Ratio {
  opaque

  require w != 0

  Ratio { top: x * x + y * y, bottom: w * w }
}

pub fn squared_distance(p: Point, q: Point) -> Fraction {
  claim result.exact() == p.place().squared_distance(q.place())

  across = p.x.mul(q.denominator).sub(q.x.mul(p.denominator))
  down = p.y.mul(q.denominator).sub(q.y.mul(p.denominator))
  denominator = p.denominator.mul(q.denominator)
  Fraction {
    numerator: across.mul(across).add(down.mul(down)),
    denominator: denominator.mul(denominator),
  }
}
